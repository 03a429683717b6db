// Things to put in a room. Every measurement here is in pixels. A terminal's row is two pixels
// tall, so tops and bottoms are even.
import ./geometry { pixel, point, rect }
import ./picture { Rgb }
import ./records { socks_per_room }
import ./room { Look, Patch, Puddle, Room, Sign, floor_in_pixels }

pub const oak = 0xb9834a
pub const walnut = 0x8a5a34
pub const porcelain = 0xdde6ea
const shadowed_wood = 0x5a3d26
const brass = 0xffd24a
const chalk = 0xb8bccb

// Adding the same amount to red, green and blue gives another shade of the same color. Each of the
// three has to stay within 0 to 255, or it would carry into the next.
const shade_step = 0x010101

fn lighter(color: Rgb, steps: Int) -> Rgb { color + steps * shade_step }
fn darker(color: Rgb, steps: Int) -> Rgb { color - steps * shade_step }

// `hand_speed` is in pixels a second, and the shoe starts on a surface at the height `ledge`.
pub fn empty_room(name: Str, width: Int, look: Look, ledge: Int, hand_speed: Int) -> Room {
  Room {
    name,
    width: width * pixel,
    start: point(24, ledge - 2),
    hand_speed: hand_speed * pixel / 100,
    look,
  }
}

// An empty room with wallpaper, a skirting board and a door.
pub fn wallpapered_room(name: Str, width: Int, wall: Rgb, ledge: Int, hand_speed: Int) -> Room {
  var room = empty_room(name, width, Look { wall }, ledge, hand_speed)
  for x in 4..width by 12 {
    backdrop(edit room, x, 0, x + 2, floor_in_pixels, lighter(wall, 6))
  }

  backdrop(edit room, 0, floor_in_pixels - 2, width, floor_in_pixels, lighter(wall, 20))
  doorway(edit room, walnut)
  room
}

pub fn doorway(edit room: Room, frame: Rgb) {
  (door, width) = (room.door() / pixel, room.width / pixel)
  backdrop(edit room, door - 2, 0, width, floor_in_pixels, frame)
  backdrop(edit room, door, 2, width, floor_in_pixels, 0xfff0b8)
  room.look.signs.push(Sign { at: point(door + 2, 18), text: "OUT »»", color: shadowed_wood })
}

// Scenery, which the shoe and the lace pass in front of.
pub fn backdrop(edit room: Room, left: Int, top: Int, right: Int, bottom: Int, color: Rgb) {
  room.look.scenery.push(Patch { area: rect(left, top, right, bottom), color })
}

// A detail on the front of something solid.
pub fn paint(edit room: Room, left: Int, top: Int, right: Int, bottom: Int, color: Rgb) {
  room.look.surfaces.push(Patch { area: rect(left, top, right, bottom), color })
}

pub fn solid(edit room: Room, left: Int, top: Int, right: Int, bottom: Int, color: Rgb) {
  room.furniture.push(rect(left, top, right, bottom))
  paint(edit room, left, top, right, bottom, color)
}

pub fn sign(edit room: Room, x: Int, y: Int, text: Str) {
  room.look.signs.push(Sign { at: point(x, y), text, color: chalk })
}

pub fn puddle(edit room: Room, left: Int, right: Int) {
  room.puddles.push(Puddle { left: left * pixel, right: right * pixel })
}

fn catch_point(edit room: Room, x: Int, y: Int, symbol: Str) {
  at = point(x, y + 1)  // The middle of the row that the symbol is in.
  room.hooks.insert(room.hooks.count(hook => hook.x <= at.x), at)
  room.look.signs.push(Sign { at, text: symbol, color: brass })
}

pub fn hook(edit room: Room, x: Int, y: Int) { catch_point(edit room, x, y, "J") }

// Hangs a sock on each of these corners or hooks. A hook's place is in the middle of its row.
pub fn socks(edit room: Room, places: [(Int, Int); socks_per_room]) {
  room.socks = places.map(((x, y)) => point(x, y))
}

// The shoe swings in front of a leg, and the lace can catch the knob near its top.
pub fn leg(edit room: Room, x: Int, top: Int) {
  backdrop(edit room, x - 1, top, x + 2, floor_in_pixels, shadowed_wood)
  catch_point(edit room, x, top + 2, "O")
}

// A chair whose back is at its right.
pub fn chair(edit room: Room, left: Int) {
  solid(edit room, left, 10, left + 24, 12, oak)
  solid(edit room, left + 21, 0, left + 24, 10, oak)
  backdrop(edit room, left + 2, 30, left + 22, 32, shadowed_wood)
  leg(edit room, left + 1, 12)
  leg(edit room, left + 22, 12)
}

pub fn dining_table(edit room: Room, left: Int, right: Int) {
  solid(edit room, left, 6, right, 10, oak)
  paint(edit room, left + 6, 6, right - 6, 9, porcelain)
  leg(edit room, left + 3, 10)
  leg(edit room, right - 4, 10)
}

// A cupboard with a pair of handles.
pub fn cupboard(edit room: Room, left: Int, top: Int, right: Int, bottom: Int, color: Rgb) {
  (middle, handles) = ((left + right) / 2, (top + bottom) / 2)
  solid(edit room, left, top, right, bottom, color)
  paint(edit room, middle, top + 2, middle + 1, bottom, darker(color, 32))
  for x in [middle - 2, middle + 2] { paint(edit room, x, handles, x + 1, handles + 2, brass) }
}

// A shelf with a row of books on it. Both are solid.
pub fn bookshelf(edit room: Room, left: Int, top: Int, right: Int) {
  solid(edit room, left, top, right, top + 6, oak)
  spines: [Rgb; 3] = [0xc4504a, 0x4a8ac4, 0x62b06a]
  for x in left..right {
    paint(edit room, x, top, x + 1, top + 4, spines[x / 2 % spines.size])
  }
}

// A lampshade, with a hook for a pull cord under it.
pub fn lamp(edit room: Room, x: Int, bottom: Int) {
  backdrop(edit room, x, 0, x + 1, bottom - 4, 0x6a6a74)
  solid(edit room, x - 4, bottom - 4, x + 5, bottom, 0xe8c870)
  paint(edit room, x - 4, bottom - 1, x + 5, bottom, 0xfff6d0)
  hook(edit room, x, bottom + 2)
}

pub fn window(edit room: Room, left: Int, top: Int) {
  backdrop(edit room, left, top, left + 19, top + 14, 0x565a6e)
  for x in [left + 1, left + 10] {
    for y in [top + 2, top + 8] { backdrop(edit room, x, y, x + 8, y + 4, 0x3c6690) }
  }
}

pub fn poster(edit room: Room, left: Int, top: Int, text: Str) {
  backdrop(edit room, left, top, left + text.size + 4, top + 6, 0x5e3346)
  sign(edit room, left + 2, top + 2, text)
}
