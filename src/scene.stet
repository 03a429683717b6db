// Draws a chase: the room, the lace, the shoe and the hand.
import colors { ColorSupport }
import ./chase { Chase, PastThrow }
import ./geometry { Point, Rect, pixel, point }
import ./lace { Side }
import ./picture { Picture, Rgb }
import ./room { Room, floor }
import ./sprites
import ./throwing { ThrowPath }

// The room, and one row of floorboards.
pub const scene_rows = floor / pixel / 2 + 1

const dot = pixel / 2
const star_ticks = 45

// A miss flies at a speed that would get it to its target in `miss_flight_ticks`. It's shown for
// less time than that, so that it's seen to fall short, at about two thirds of the way.
const miss_flight_ticks = 30
const miss_shown_ticks = 20

pub table lace_color(side: Side) -> Rgb {
  :left  => 0x6cf0e0
  :right => 0xffb347
}

// A picture, and the place in the room that's at its top left corner.
type Camera { picture: Picture, corner: Point }

// The pixel of the picture that shows this place.
fn Camera.locate(self, at: Point) -> (Int, Int) {
  ((at.x - @corner.x).floor_div(pixel), (at.y - @corner.y).floor_div(pixel))
}

fn Camera.each_pixel(edit self, area: Rect, paint: fn(edit Picture, Int, Int)) {
  (left, top) = @locate(Point { x: area.left, y: area.top })
  (right, bottom) = @locate(Point { x: area.right, y: area.bottom })
  for y in top..bottom {
    for x in max(left, 0)..min(right, @picture.columns) { paint(edit @picture, x, y) }
  }
}

fn Camera.write(edit self, at: Point, text: Str, color: Rgb) {
  (x, y) = @locate(at)
  @picture.write(x, y, text, color)
}

// Draws a line that droops by `sag` at its middle, with a dot every `spacing`.
fn Camera.string(edit self, from: Point, to: Point, color: Rgb, sag: Int = 0, spacing: Int = dot) {
  steps = (from.distance(to) + sag) / spacing + 1
  for step in 0..=steps {
    at = from.plus(to.minus(from).scaled(step, steps)).minus(@corner)
    droop = 4 * sag * step * (steps - step) / (steps * steps)
    @picture.set_dot(at.x.floor_div(dot), (at.y + droop).floor_div(dot), color)
  }
}

// Goes 0, 1, 2, 1, 0, -1, -2, -1 and around again.
fn ripple(phase: Int) -> Int { ((phase + 6).floor_mod(8) - 4).abs() - 2 }

fn Camera.draw_scenery(edit self, room: Room) {
  for patch in room.look.scenery {
    @each_pixel(patch.area, (edit picture, x, y) => picture.set_background(x, y, patch.color))
  }
}

fn Camera.draw_room(edit self, room: Room, ticks: Int) {
  look = room.look
  for patch in look.surfaces {
    @each_pixel(patch.area, (edit picture, x, y) => picture.set_pixel(x, y, patch.color))
  }

  for sign in look.signs { @write(sign.at, sign.text, sign.color) }

  for x in 0..room.width / pixel {
    at = Point { x: x * pixel, y: floor }
    (column, y) = @locate(at)
    if room.puddles.any(puddle => puddle.left <= at.x < puddle.right) {
      @picture.set_background(column, y, 0x1f6fe0)
      @write(at, if ripple(x + ticks / 15) > 0 { "≈" } else { "~" }, 0xbfe4ff)
    } else {
      @picture.set_pixel(column, y, if x % 14 == 0 { look.board_shade } else { look.board_color })
      @picture.set_pixel(column, y + 1, look.board_shade)
    }
  }
}

// A sock hangs below a hook, or just outside a corner, so that it covers neither.
fn Camera.draw_sock(edit self, room: Room, at: Point) {
  (x, y) = @locate(at)
  if room.hooks.has(at) {
    sprites.draw(edit @picture, sprites.sock, x - 1, y + 1)
  } else if room.furniture.any(piece => piece.left == at.x and piece.corners().has(at)) {
    sprites.draw(edit @picture, sprites.sock, x - 1, y, direction: -1)
  } else {
    sprites.draw(edit @picture, sprites.sock, x, y)
  }
}

// Stars fly out from where a sock was picked.
fn Camera.draw_stars(edit self, chase: Chase) {
  for burst in chase.star_bursts {
    age = chase.ticks - burst.tick
    if age >= star_ticks { continue }
    for (x, y) in [(-3, 0), (3, 0), (-2, -2), (2, -2), (-2, 2), (2, 2), (0, 3)] {
      @write(burst.at.plus(point(x, y).scaled(age + 20, 25)), "*", 0xff9cf0)
    }
  }
}

// A loose end streams out behind the shoe. It's drawn at a fraction of its length, since all of it
// would hide the room.
fn Camera.draw_loose_end(edit self, chase: Chase, side: Side) {
  (shoe, ticks) = (chase.shoe, chase.ticks)
  spread = if side is :left { 700 } else { -500 }
  wind = Point { x: -1200 - shoe.velocity.x.abs() / 4, y: spread - shoe.velocity.y / 3 }
  stride = Point { ..wind, x: wind.x * facing(chase) }.scaled(pixel, wind.length())

  var at = shoe.at.plus(point(0, -2))
  for link in 0..6 + shoe.lace.end(side).free / pixel / 5 {
    next = at.plus(stride).plus(Point { x: 0, y: ripple(link - ticks / 4) * pixel / 4 })
    @string(at, next, lace_color(side))
    at = next
  }
}

// A miss shoots out and falls short. It stops sooner if it runs out of lace or into furniture.
fn Camera.draw_miss(edit self, chase: Chase, throw: PastThrow) {
  shoe = chase.shoe
  flown = shoe.at.distance(throw.toward) * (chase.ticks - throw.tick) / miss_flight_ticks
  path = ThrowPath {
    from: shoe.at,
    toward: throw.toward,
    reach: min(flown, shoe.reach(throw.side)),
  }

  @string(shoe.at, path.farthest_point(chase.room.furniture), lace_color(throw.side))
}

fn Camera.draw_end(edit self, chase: Chase, side: Side) {
  end = chase.shoe.lace.end(side)
  var from = end.hook else {
    if chase.last_throw is some(throw)
        and throw.side == side
        and throw.caught is none
        and chase.ticks - throw.tick < miss_shown_ticks {
      return @draw_miss(chase, throw)
    }

    return @draw_loose_end(chase, side)
  }

  for wrap in end.wraps {
    @string(from, wrap.at, lace_color(side))
    from = wrap.at
  }

  slack = end.free - from.distance(chase.shoe.at)
  @string(from, chase.shoe.at, lace_color(side), sag: min(slack / 2, 6 * pixel), spacing: dot / 2)
}

// Brackets mark the hook that a throw would catch. If it would miss, the target gets dim ones.
fn Camera.draw_aim(edit self, chase: Chase) {
  loose = Side.all.first_where(side => not chase.shoe.is_hooked(side))
  caught = if loose is some(side) {
    chase.shoe.would_catch(side, chase.target(), chase.room)
  } else {
    none
  }

  if caught != chase.target() { @bracket(chase.target(), "(", ")", 0x9a9ab0) }
  if caught is some(hook) {
    @bracket(hook, "[", "]", 0x7dff7a)
    @string(chase.shoe.at, hook, 0x5f9a68, spacing: 4 * pixel)
  }
}

fn Camera.bracket(edit self, around: Point, open: Str, close: Str, color: Rgb) {
  @write(around.plus(point(-1, 0)), open, color)
  @write(around.plus(point(1, 0)), close, color)
}

// By which way the target is off the screen, across and then down.
table edge_arrow(across: Int, down: Int) -> Char? {
  -1 | _  => '◄'
  1  | _  => '►'
  _  | -1 => '▲'
  _  | 1  => '▼'
  _  | _  => none
}

// A target that's off the screen gets an arrow in the nearest cell that's on it.
fn Camera.mark_edge(edit self, target: Point) {
  (x, y) = @locate(target)
  (edge_x, edge_y) = (max(min(x, @picture.columns - 1), 0), max(min(y, 2 * @picture.rows - 1), 0))
  arrow = edge_arrow((x - edge_x).sign(), (y - edge_y).sign()) else return
  @picture.stamp(edge_x, edge_y, arrow, ink: 0xffffff, background: 0x101018)
}

// 1 if the shoe faces the door, and -1 if it doesn't.
fn facing(chase: Chase) -> Int {
  if chase.shoe.velocity.x < -800 { -1 } else { 1 }
}

fn Camera.draw_shoe(edit self, chase: Chase) {
  // The sole is drawn on the floor from the moment that the shoe is nearly there.
  (x, y) = @locate(chase.shoe.at.plus(Point { x: 0, y: pixel / 2 }))
  sprite = sprites.shoe[chase.ticks / 12 % sprites.shoe.size]
  sprites.draw(edit @picture, sprite, x - 5 * facing(chase), y - 4, facing(chase))
  if chase.status is :soaked { sprites.draw(edit @picture, sprites.splash, x - 8, y - 7) }
}

fn Camera.draw_hand(edit self, chase: Chase) {
  hand = chase.hand else return
  is_closed = chase.status is :grabbed or chase.ticks / 30 % 3 == 2
  sprite = if is_closed { sprites.closed_hand } else { sprites.open_hand }
  (fingertips, y) = @locate(hand)

  // While it's far behind, its fingers still poke in at the edge.
  wrist = max(fingertips, 1) + 3 - sprite[0].size
  for x in 0..wrist { sprites.draw(edit @picture, sprites.sleeve, x, y - 6) }
  sprites.draw(edit @picture, sprite, wrist, y - 6)
}

// The picture follows the shoe, and shows more of what's ahead than of what's behind.
pub fn draw_scene(
  chase: Chase,
  max_columns: Size,
  max_rows: Size,
  palette: ColorSupport = :true_color,
) -> Picture {
  (room, at) = (chase.room, chase.shoe.at)
  (columns, rows) = (Size(min(max_columns, room.width / pixel)), min(max_rows, scene_rows))
  left = (at.x / pixel - columns * 2 / 5).clamp(0, room.width / pixel - columns)
  top = (at.y / pixel / 2 - rows * 2 / 3).clamp(0, scene_rows - rows)

  // Of 16 colors, the things that matter use all but black. So the wall is plain black.
  has_backdrop = palette is not :ansi16
  var camera = Camera {
    picture: Picture.new(columns, rows, if has_backdrop { room.look.wall } else { 0x000000 }),
    corner: point(left, 2 * top),
  }

  if has_backdrop { camera.draw_scenery(room) }

  // The stars go first, so that hooks and signs are written over them.
  if not chase.is_over() { camera.draw_stars(chase) }
  camera.draw_room(room, chase.ticks)
  for place in room.socks {
    if not chase.has_sock(place) { camera.draw_sock(room, place) }
  }

  if not chase.is_over() { camera.draw_aim(chase) }
  for side in Side.all { camera.draw_end(chase, side) }
  camera.draw_shoe(chase)
  camera.draw_hand(chase)
  if not chase.is_over() { camera.mark_edge(chase.target()) }
  camera.picture
}
