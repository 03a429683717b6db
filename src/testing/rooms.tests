// The house's rooms by their names, and other starting points for tests.
import ../geometry { pixel, point }
import ../house
import ../records { Records, Score, SockCount }
import ../room { Room }

pub fn number_of(name: Str) -> Int {
  house.rooms.find_where(room => room.name == name) else panic("there's no {name}")
}

pub const bedroom: Room = house.rooms[number_of("Bedroom")]
pub const landing: Room = house.rooms[number_of("Landing")]

// A small room with no furniture and no puddles.
pub const dry = Room {
  width: 120 * pixel,
  start: point(20, 38),
  hand_speed: 1000,
  hooks: [point(30, 20), point(40, 2), point(100, 2)],
}

// The keys that move the menu's selection to this room, from the Bedroom.
pub fn down_to(name: Str) -> Text { "s".repeat(number_of(name)) }

// Records in which the first few rooms have been escaped, with these socks.
pub fn with_socks(counts: [SockCount]) -> Records {
  var records = Records.new()
  for number, socks in counts {
    records.add(house.rooms[number].name, Score { milliseconds: 20_000, throws: 20, socks })
  }

  records
}
