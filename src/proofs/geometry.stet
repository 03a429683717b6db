// Lemmas for the claims of `Rect.blocks` and `Rect.nearest_point`.
part of geometry

// This is positive if (x, y) is clockwise from the line.
spec fn side_of(from: Point, to: Point, x: Int, y: Int) -> Int {
  (to.x - from.x) * (y - from.y) - (to.y - from.y) * (x - from.x)
}

// The line's bounds overlap the box, and the box has a corner on each side of it.
spec fn straddles(box: Rect, from: Point, to: Point) -> Bool {
  (a, b) = (side_of(from, to, box.left, box.top), side_of(from, to, box.right, box.top))
  (c, d) = (side_of(from, to, box.left, box.bottom), side_of(from, to, box.right, box.bottom))
  max(from.x, to.x) >= box.left
    and min(from.x, to.x) <= box.right
    and max(from.y, to.y) >= box.top
    and min(from.y, to.y) <= box.bottom
    and (a >= 0 or b >= 0 or c >= 0 or d >= 0)
    and (a <= 0 or b <= 0 or c <= 0 or d <= 0)
}

// Whether a line from the origin to (x, y) is within these edges, this far along.
spec fn is_within(
  x: Int,
  y: Int,
  left: Int,
  top: Int,
  right: Int,
  bottom: Int,
  along: Fraction,
) -> Bool {
  along.whole > 0
    and 0 <= along.part <= along.whole
    and left * along.whole <= x * along.part <= right * along.whole
    and top * along.whole <= y * along.part <= bottom * along.whole
}

// Where a line that runs down and to the right enters a box: at its left edge or its top,
// whichever comes later.
spec fn entry(x: Int, y: Int, left: Int, top: Int) -> Fraction {
  if left <= 0 and top <= 0 { return Fraction { part: 0, whole: 1 } }
  if left > 0 and left * y >= top * x { return Fraction { part: left, whole: x } }
  Fraction { part: top, whole: y }
}

proof fn enters(x: Int, y: Int, left: Int, top: Int, right: Int, bottom: Int) {
  require x >= 0, y >= 0, left <= right, top <= bottom, right >= 0, bottom >= 0, left <= x, top <= y
  require x * bottom >= y * left, x * top <= y * right
  claim is_within(x, y, left, top, right, bottom, entry(x, y, left, top))
}

// A line in any other direction is a mirror image of that one.
proof fn touches_if_straddled(box: Rect, from: Point, to: Point) {
  claim if straddles(box, from, to) { touches(box, from, to) }

  if straddles(box, from, to) {
    (x, left, right) = if to.x >= from.x {
      (to.x - from.x, box.left - from.x, box.right - from.x)
    } else {
      (from.x - to.x, from.x - box.right, from.x - box.left)
    }

    (y, top, bottom) = if to.y >= from.y {
      (to.y - from.y, box.top - from.y, box.bottom - from.y)
    } else {
      (from.y - to.y, from.y - box.bottom, from.y - box.top)
    }

    mul_monotonic(left, right, y)
    mul_monotonic(top, bottom, x)
    enters(x, y, left, top, right, bottom)

    // This is the point where they touch.
    prove is_in_box_at(box, from, to, entry(x, y, left, top))
  }
}

// A point that's no nearer in either direction is no nearer.
proof fn span_grows(near: Point, far: Point, to: Point) {
  require (near.x - to.x).abs() <= (far.x - to.x).abs(),
    (near.y - to.y).abs() <= (far.y - to.y).abs()
  claim span(near, to) <= span(far, to)

  square_grows(near.x - to.x, far.x - to.x)
  square_grows(near.y - to.y, far.y - to.y)
}

proof fn square_grows(a: Int, b: Int) {
  require a.abs() <= b.abs()
  claim a * a <= b * b
}
