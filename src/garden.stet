// The seventh room, which is outdoors. Measurements are in pixels, as in furnishing.stet.
import ./furnishing { backdrop, doorway, empty_room, hook, leg, paint, puddle, sign, socks, solid }
import ./geometry { pixel }
import ./room { Look, Room, floor_in_pixels }

const leaf = 0x3f8f45
const cloud = 0x46688c
const picket = 0x3a5874

// Down a washing line, low under a willow and up the bean poles. Then comes a gap that's wider than
// the whole lace, which takes a leap.
pub fn garden() -> Room {
  look = Look { wall: 0x1d3f66, board_color: 0x5cb848, board_shade: 0x35802f }
  var room = empty_room("Garden", width: 356, look, ledge: 22, hand_speed: 10)
  sky_and_fence(edit room)
  doorway(edit room, leaf)
  brick_wall(edit room, 0, 22, 28)
  puddle(edit room, 28, 246)
  puddle(edit room, 278, 344)

  tree(edit room, 32, 60)
  hook(edit room, 46, 2)
  washing_line(edit room, [(76, 4), (92, 10), (108, 12)])

  tree(edit room, 120, 164)
  foliage(edit room, 128, 0, 156, 16)
  for x in [124, 140, 160] {
    backdrop(edit room, x, 0, x + 1, 18, 0x2f7438)
    hook(edit room, x, 18)
  }

  for (x, top) in [(184, 10), (200, 4), (230, 2)] { leg(edit room, x, top) }
  sign(edit room, 234, 20, "Let go, and leap!")
  foliage(edit room, 246, 28, 278, floor_in_pixels)

  tree(edit room, 284, 334)
  for x in [290, 328] { hook(edit room, x, 4) }
  socks(edit room, [(92, 11), (124, 19), (184, 13)])
  room
}

fn sky_and_fence(edit room: Room) {
  width = room.width / pixel
  for x in 6..width by 82 {
    backdrop(edit room, x + 4, 2, x + 13, 4, cloud)
    backdrop(edit room, x, 4, x + 18, 6, cloud)
  }

  backdrop(edit room, 0, 32, width, 34, picket)
  for x in 1..width by 5 { backdrop(edit room, x, 28, x + 2, floor_in_pixels, picket) }
}

// A tree in the background.
fn tree(edit room: Room, left: Int, right: Int) {
  middle = (left + right) / 2
  backdrop(edit room, middle - 2, 0, middle + 3, floor_in_pixels, 0x4a3524)
  for step in 0..4 {
    backdrop(edit room, left + step * step, 0, right - step * step, 6 + 2 * step, 0x1f4a2c)
  }
}

fn brick_wall(edit room: Room, left: Int, top: Int, right: Int) {
  solid(edit room, left, top, right, floor_in_pixels, 0xb0553c)
  for y in top + 2..floor_in_pixels by 3 {
    paint(edit room, left, y, right, y + 1, 0xc9b49a)
    for x in left + 2 + y % 2 * 3..right by 6 { paint(edit room, x, y - 2, x + 1, y, 0xc9b49a) }
  }
}

// Solid leaves, with blossom on them.
fn foliage(edit room: Room, left: Int, top: Int, right: Int, bottom: Int) {
  solid(edit room, left, top, right, bottom, leaf)
  for y in top..bottom {
    for x in left + y * y % 5..right by 5 {
      paint(edit room, x, y, x + 1, y + 1, if (x + y) % 7 == 0 { 0xfff0b8 } else { 0x2f7438 })
    }
  }
}

// A sloping row of pegs, with a towel under each.
fn washing_line(edit room: Room, pegs: [(Int, Int)]) {
  for i in 1..pegs.size {
    ((left, top), (right, bottom)) = (pegs[i - 1], pegs[i])
    for x in left + 2..right - 1 {
      sign(edit room, x, top + 1 + (bottom - top) * (x - left) / (right - left), "·")
    }
  }

  for (x, y) in pegs {
    backdrop(edit room, x - 4, y + 2, x + 5, y + 10, 0x4a5c96)
    hook(edit room, x, y)
  }
}
