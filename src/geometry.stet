// Points and boxes, in whole numbers, so that lengths add up exactly and "which side of the lace is
// this corner on?" always has one answer. x grows to the right, and y grows downward.
part proofs/geometry

// The number of units in one pixel, which is a column wide and half a row tall.
pub const pixel = 10_000

// A place, or the offset from one place to another.
pub data Point { x: Int, y: Int }

// The point that's this many pixels from the room's top left corner.
pub fn point(x: Int, y: Int) -> Point { Point { x: x * pixel, y: y * pixel } }

pub fn Point.plus(self, other: Point) -> Point { Point { x: @x + other.x, y: @y + other.y } }
pub fn Point.minus(self, other: Point) -> Point { Point { x: @x - other.x, y: @y - other.y } }
pub fn Point.dot(self, other: Point) -> Int { @x * other.x + @y * other.y }

// This is positive if `other` is clockwise from this direction, as it's seen on the screen.
pub fn Point.cross(self, other: Point) -> Int { @x * other.y - @y * other.x }

pub fn Point.scaled(self, numerator: Int, denominator: Int) -> Point {
  require denominator > 0

  Point { x: @x * numerator / denominator, y: @y * numerator / denominator }
}

// The square root, rounded down.
spec fn root(n: Int) -> Int {
  claim result >= 0
  claim if n >= 0 { result * result <= n < (result + 1) * (result + 1) }

  if n <= 0 { return 0 }
  even = 2 * root(n / 4)
  if (even + 1) * (even + 1) <= n { even + 1 } else { even }
}

// How claims measure the distance between two points. It shares nothing with the code that does.
pub spec fn span(a: Point, b: Point) -> Int {
  root((a.x - b.x) * (a.x - b.x) + (a.y - b.y) * (a.y - b.y))
}

// Rounded down.
pub fn Point.length(self) -> Size {
  claim result == root(@x * @x + @y * @y)

  @dot(self).isqrt()
}

pub fn Point.distance(self, other: Point) -> Size {
  claim result == span(self, other)
  claim result == span(other, self)

  @minus(other).length()
}

expect point(1, 1).distance(point(4, 5)) == 5 * pixel
expect point(1, 0).cross(point(0, 1)) > 0

pub data Rect { left: Int, top: Int, right: Int, bottom: Int } where left <= right and top <= bottom

// The box with these edges, in pixels.
pub fn rect(left: Int, top: Int, right: Int, bottom: Int) -> Rect {
  Rect { left: left * pixel, top: top * pixel, right: right * pixel, bottom: bottom * pixel }
}

pub fn Rect.corners(self) -> [Point; 4] {
  [
    Point { x: @left, y: @top },
    Point { x: @right, y: @top },
    Point { x: @right, y: @bottom },
    Point { x: @left, y: @bottom },
  ]
}

pub spec fn Rect.covers(self, place: Point) -> Bool {
  @left <= place.x <= @right and @top <= place.y <= @bottom
}

pub fn Rect.nearest_point(self, to: Point) -> Point {
  claim @covers(result)
  claim every place: Point {
    if @covers(place) { span(result, to) <= span(place, to) }
  } by {
    span_grows(result, place, to)
  }

  Point { x: max(@left, min(to.x, @right)), y: max(@top, min(to.y, @bottom)) }
}

spec data Fraction { part: Int, whole: Int }

// Whether the point that's this far along the way from `from` to `to` is in the box or on its edge.
spec fn is_in_box_at(box: Rect, from: Point, to: Point, along: Fraction) -> Bool {
  along.whole > 0
    and 0 <= along.part <= along.whole
    and (box.left - from.x) * along.whole
      <= (to.x - from.x) * along.part
      <= (box.right - from.x) * along.whole
    and (box.top - from.y) * along.whole
      <= (to.y - from.y) * along.part
      <= (box.bottom - from.y) * along.whole
}

// Whether any point of the straight line from `from` to `to` is in the box or on its edge.
pub spec fn touches(box: Rect, from: Point, to: Point) -> Bool {
  any along: Fraction { is_in_box_at(box, from, to, along) }
}

// Whether the straight line between two points touches this box, even just at its edge.
pub fn Rect.blocks(self, from: Point, to: Point) -> Bool {
  claim result == touches(self, from, to)

  if max(from.x, to.x) < @left or min(from.x, to.x) > @right { return false }
  if max(from.y, to.y) < @top or min(from.y, to.y) > @bottom { return false }

  line = to.minus(from)
  corners = @corners()
  proof touches_if_straddled(self, from, to)
  corners.any(corner => line.cross(corner.minus(from)) >= 0)
    and corners.any(corner => line.cross(corner.minus(from)) <= 0)
}

expect rect(2, 2, 4, 4).blocks(point(0, 3), point(9, 3))
expect rect(2, 2, 4, 4).blocks(point(0, 4), point(4, 0))
expect not rect(2, 2, 4, 4).blocks(point(0, 3), point(3, 0))
expect not rect(2, 2, 4, 4).blocks(point(0, 0), point(1, 1))

// All the points within `radius` of `center`.
pub data Disc { center: Point, radius: Size }

// Points on a rim are placed this far inside it, so that rounding can't leave them outside.
const rim_margin = 3

pub fn Disc.has(self, place: Point) -> Bool { place.distance(@center) <= @radius }

fn Disc.nearest_point(self, to: Point) -> Point {
  if @has(to) { return to }
  @center.plus(to.minus(@center).scaled(max(@radius - rim_margin, 0), to.distance(@center)))
}

// The nearest point that's in both discs, or none if they barely overlap or don't at all.
fn nearest_in_both(a: Disc, b: Disc, to: Point) -> Point? {
  if b.has(a.nearest_point(to)) { return a.nearest_point(to) }
  if a.has(b.nearest_point(to)) { return b.nearest_point(to) }

  // That leaves the two points where the rims cross, one on each side of the line between centers.
  line = b.center.minus(a.center)
  gap = line.length()
  if gap == 0 { return none }
  (a_squared, b_squared) = ((a.radius - rim_margin).pow(2), (b.radius - rim_margin).pow(2))
  along = (a_squared - b_squared + line.dot(line)) / (2 * gap)
  if along.abs() > a.radius - rim_margin { return none }

  across = (a_squared - along * along).isqrt()
  sideways = if line.cross(to.minus(a.center)) >= 0 { across } else { -across }
  perpendicular = Point { x: -line.y, y: line.x }
  a.center.plus(line.scaled(along, gap)).plus(perpendicular.scaled(sideways, gap))
}

// The nearest point that's in each of the discs that are given.
pub fn nearest_within(first: Disc?, second: Disc?, to: Point) -> Point? {
  match (first, second) {
    (some(a), some(b)) => nearest_in_both(a, b, to)
    (some(only), none) | (none, some(only)) => only.nearest_point(to)
    (none, none) => to
  }
}

test "a point below two discs is pulled to where their rims cross" {
  a = Disc { center: point(0, 0), radius: 5 * pixel }
  b = Disc { center: point(6, 0), radius: 5 * pixel }
  expect nearest_within(a, b, point(3, 9)) is some(found) and found.distance(point(3, 4)) < 10
  expect nearest_within(a, b, point(3, 1)) == point(3, 1)
  expect nearest_within(a, Disc { ..b, center: point(11, 0) }, point(3, 9)) is none
}
