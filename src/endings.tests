// How a real chase ends, what its banner says, and what goes on record.
import ./app { App }
import ./house
import ./records { Best, Records, Score }
import ./testing/player { Player }
import ./testing/routes { all_socks_route, landing_route, right }

// The lines of the banner that name a record, after an earlier escape with this score.
fn records_beaten(earlier: Score, route: Str) -> List<Text> {
  var records = Records.new()
  records.add("Landing", earlier)
  var player = Player { app: App.new(records) }
  _ = player.start("Landing")
  screen = player.follow(route)
  expect screen.contains("ESCAPED!") and screen.contains("R to retry")
  ["fastest escape", "fewest throws", "most socks", "with all three"]
    .filter(name => screen.contains(name))
    .map(name => copy name)
}

test "running off the bed ends in the puddle, and Enter starts again" {
  var player = Player {}
  expect player.press("\r{right}", frames: 60).contains("SPLOSH")
  expect not player.press("\r").contains("SPLOSH") and player.app.attempt?.chase.status == :ready
  expect player.app.records == Records.new()
}

test "staying on the bed ends in gym class" {
  var player = Player {}
  expect player.press("\r ", frames: 250).contains("GOTCHA")
  expect player.app.records == Records.new()
}

test "a chase that's given up sets no record" {
  var player = Player {}
  _ = player.press("\rd", frames: 10)
  _ = player.press(each("", "p"))
  _ = player.press(each("\x1b", "r", "qq"), frames: 10)
  expect player.session.has_quit() or player.app.attempt?.chase.status is none | some(:ready)
  expect player.app.records == Records.new()
}

test "an escape sets the room's records, and Enter goes on to the next room" {
  var player = Player {}
  _ = player.press("\r")
  expect player.finish_steadily().contains("ESCAPED!")

  score = player.chase().score()
  expect player.app.records.rooms.entry_list().map(entry => (entry.key, entry.value))
    == [("Bedroom", Best { milliseconds: score.milliseconds, throws: score.throws })]
  expect player.press("\r").contains("Landing  ")
}

test "the whole house can be escaped by the keyboard, and each room gets its own record" {
  set_time_limit(120s)
  var player = Player {}, expected = Map<Text, Best>()
  _ = player.press("\r")
  for room in house.rooms[..house.garden_number] {
    // The steady player doesn't win at every pace, but wins every room at three keys a second.
    screen = player.finish_steadily(frames_per_key: 11)
    chase = player.chase()
    expect chase.room == room and chase.status is :escaped
    expect screen.contains(if room.name == "Porch" { "FREE!" } else { "ESCAPED!" })

    expected[room.name] = Best {
      milliseconds: Size(10 * chase.ticks),
      throws: chase.throws,
      socks: chase.socks(),
    }

    _ = player.press("\r")
    expect player.app.records.rooms == expected
  }

  expect player.screen().contains("Fastest escape")
}

test "the banner says which record was beaten" {
  var records = Records.new()
  records.add("Bedroom", Score { milliseconds: 60_000, throws: 2 })
  var player = Player { app: App.new(records) }
  expect player.start("Bedroom").contains("best 60.00s, 2")

  screen = player.finish_steadily()
  expect screen.contains("fastest escape yet") and not screen.contains("fewest throws yet")
}

test "the banner names each record that's beaten, and none that's only matched" {
  same = Score { milliseconds: 8410, throws: 7, socks: 1 }
  expect records_beaten(same, landing_route) == []
  expect records_beaten(Score { ..same, socks: 0 }, landing_route) == ["most socks"]
  expect records_beaten(Score { ..same, throws: 8 }, landing_route) == ["fewest throws"]
  expect records_beaten(Score { ..same, milliseconds: 8420, socks: 3 }, landing_route)
    == ["fastest escape"]

  full = Score { milliseconds: 9100, throws: 6, socks: 3 }
  expect records_beaten(full, all_socks_route("Landing")) == []
  expect records_beaten(Score { ..full, milliseconds: 9110 }, all_socks_route("Landing"))
    == ["fastest escape", "with all three"]
  expect records_beaten(
    Score { milliseconds: 9110, throws: 7, socks: 2 },
    all_socks_route("Landing"),
  ) == ["fastest escape", "fewest throws", "most socks", "with all three"]
}
