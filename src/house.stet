// The rooms, in the order that the shoe flees through them.
import ./furnishing {
  backdrop, bare_room, chair, hook, paint, porcelain, poster, puddle, sign, solid, walnut, window,
}
import ./room { Room }

pub const rooms: List<Room> = [bedroom()]

fn bedroom() -> Room {
  var room = bare_room("Bedroom", width: 184, wall: 0x232744, ledge: 24, hand_speed: 5)
  solid(edit room, 0, 24, 28, 40, 0x4f6fc4)
  paint(edit room, 0, 24, 9, 27, porcelain)
  paint(edit room, 0, 34, 28, 40, walnut)
  backdrop(edit room, 0, 14, 3, 24, walnut)
  poster(edit room, 4, 2, "GYM CLASS TODAY")
  window(edit room, 78, 10)
  puddle(edit room, 34, 112)
  for x in [46, 74, 102] { hook(edit room, x, 4) }
  chair(edit room, 128)
  puddle(edit room, 132, 152)
  sign(edit room, 4, 10, "D throws one end")
  sign(edit room, 48, 20, "A throws the other")
  sign(edit room, 48, 22, "D again lets go")
  sign(edit room, 102, 20, "W climbs the lace")
  room
}
