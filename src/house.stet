// The rooms, in the order that the shoe flees through them. The Garden comes after the house's six.
import ./furnishing {
  backdrop, bookshelf, chair, cupboard, dining_table, hook, lamp, oak, paint, porcelain, poster,
  puddle, sign, socks, solid, wallpapered_room, walnut, window,
}
import ./garden { garden }
import ./room { Room, floor_in_pixels }

pub const rooms: List<Room> = [
  bedroom(),
  landing(),
  bathroom(),
  dining_room(),
  kitchen(),
  porch(),
  garden(),
]

const porch_number = 5
pub const garden_number = 6

// Whether escaping this room sets the shoe free. The Porch is part of the house, but its door is
// the house's last.
pub fn leads_outside(number: Int) -> Bool { number == porch_number or number == garden_number }

fn bedroom() -> Room {
  var room = wallpapered_room("Bedroom", width: 184, wall: 0x232744, ledge: 24, hand_speed: 5)
  solid(edit room, 0, 24, 28, floor_in_pixels, 0x4f6fc4)
  paint(edit room, 0, 24, 9, 27, porcelain)
  paint(edit room, 0, 34, 28, floor_in_pixels, walnut)
  backdrop(edit room, 0, 14, 3, 24, walnut)
  poster(edit room, 4, 2, "GYM CLASS TODAY")
  window(edit room, 78, 10)
  puddle(edit room, 34, 112)
  for x in [46, 74, 102] { hook(edit room, x, 4) }
  chair(edit room, 128)
  puddle(edit room, 132, 152)
  socks(edit room, [(102, 5), (129, 15), (150, 15)])
  sign(edit room, 4, 10, "D throws one end, → swings")
  sign(edit room, 40, 34, "A throws the other end")
  sign(edit room, 40, 36, "The same key lets go")
  sign(edit room, 84, 36, "W climbs the lace")
  sign(edit room, 102, 24, "To pick a sock, wrap the")
  sign(edit room, 102, 26, "lace around its hook")
  sign(edit room, 102, 28, "or its corner")
  room
}

// Shelves hang in the way of the swings, for the lace to wrap around.
fn landing() -> Room {
  var room = wallpapered_room("Landing", width: 236, wall: 0x1f3630, ledge: 22, hand_speed: 7)
  cupboard(edit room, 0, 22, 28, floor_in_pixels, walnut)
  poster(edit room, 2, 2, "HOME SWEAT HOME")
  puddle(edit room, 28, 124)
  hook(edit room, 46, 2)
  bookshelf(edit room, 50, 6, 60)
  sign(edit room, 36, 36, "A wrap tightens the swing")
  for x in [78, 104] { hook(edit room, x, 4) }
  window(edit room, 82, 12)
  cupboard(edit room, 124, 32, 142, floor_in_pixels, oak)
  puddle(edit room, 142, 224)
  hook(edit room, 134, 4)
  hook(edit room, 160, 2)
  bookshelf(edit room, 164, 6, 174)
  for x in [190, 216] { hook(edit room, x, 4) }
  socks(edit room, [(50, 12), (60, 12), (174, 12)])
  room
}

// The bath has to be cleared, and then the cabinet ducked.
fn bathroom() -> Room {
  var room = wallpapered_room("Bathroom", width: 252, wall: 0x1a3644, ledge: 22, hand_speed: 8)
  cupboard(edit room, 0, 22, 28, floor_in_pixels, 0xa9c4cc)
  poster(edit room, 4, 2, "NOW WASH YOUR FEET")
  puddle(edit room, 28, 240)
  for x in [46, 72, 96, 122] { hook(edit room, x, 2) }
  window(edit room, 100, 6)
  solid(edit room, 88, 26, 132, floor_in_pixels, porcelain)
  paint(edit room, 96, 26, 106, 34, 0xf08aa0)
  paint(edit room, 96, 31, 106, 32, 0xffffff)
  paint(edit room, 88, 37, 132, floor_in_pixels, 0xa9b8c0)
  hook(edit room, 152, 2)
  cupboard(edit room, 156, 0, 174, 10, 0xa9c4cc)
  hook(edit room, 176, 12)
  hook(edit room, 202, 6)
  hook(edit room, 228, 4)
  socks(edit room, [(88, 26), (156, 10), (202, 7)])
  room
}

// There's little to catch but legs, so the swings are low and short.
fn dining_room() -> Room {
  var room = wallpapered_room("Dining room", width: 272, wall: 0x3a1f2a, ledge: 26, hand_speed: 9)
  cupboard(edit room, 0, 26, 28, floor_in_pixels, walnut)
  poster(edit room, 4, 4, "NO SHOES ON THE TABLE")
  for x in [68, 144, 208] { puddle(edit room, x, x + 52) }
  chair(edit room, 42)
  window(edit room, 94, 14)
  dining_table(edit room, 84, 124)
  chair(edit room, 142)
  lamp(edit room, 188, 8)
  chair(edit room, 208)
  hook(edit room, 252, 6)
  socks(edit room, [(64, 15), (120, 13), (230, 15)])
  room
}

// Under the cupboards, over the fridge.
fn kitchen() -> Room {
  var room = wallpapered_room("Kitchen", width: 296, wall: 0x35321c, ledge: 22, hand_speed: 10)
  cupboard(edit room, 0, 22, 28, floor_in_pixels, 0x6fa07a)
  window(edit room, 4, 2)
  puddle(edit room, 28, 140)
  puddle(edit room, 160, 284)
  hook(edit room, 48, 2)
  cupboard(edit room, 52, 0, 100, 8, 0x6fa07a)
  for x in [72, 96] { hook(edit room, x, 10) }
  hook(edit room, 122, 4)
  solid(edit room, 140, 16, 160, floor_in_pixels, porcelain)
  paint(edit room, 140, 24, 160, 25, 0x8a98a0)
  paint(edit room, 142, 27, 143, 33, 0x8a98a0)
  paint(edit room, 151, 28, 156, 32, 0xffd24a)
  hook(edit room, 146, 0)
  hook(edit room, 178, 2)
  lamp(edit room, 208, 8)
  poster(edit room, 214, 20, "WET FLOOR")
  chair(edit room, 230)
  hook(edit room, 276, 4)
  socks(edit room, [(72, 11), (140, 16), (231, 15)])
  room
}

// The hooks are far apart, and the hand is at its quickest.
fn porch() -> Room {
  var room = wallpapered_room("Porch", width: 340, wall: 0x262a36, ledge: 20, hand_speed: 12)
  cupboard(edit room, 0, 20, 28, floor_in_pixels, oak)
  poster(edit room, 4, 2, "MIND THE RAIN")
  puddle(edit room, 28, 328)
  for x in 56..310 by 50 { window(edit room, x, 14) }
  for x in [48, 84, 120] { hook(edit room, x, 2) }
  bookshelf(edit room, 124, 6, 132)
  lamp(edit room, 156, 8)
  cupboard(edit room, 176, 28, 190, floor_in_pixels, walnut)
  hook(edit room, 190, 2)
  chair(edit room, 216)
  hook(edit room, 272, 2)
  lamp(edit room, 308, 6)
  socks(edit room, [(124, 12), (217, 15), (308, 9)])
  room
}
