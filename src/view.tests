// What each key does, and when the clock runs.
import ./chase { Chase }
import ./testing/player { Player, bottom_line, keys_for }
import ./testing/rooms { bedroom }
import ./testing/routes { up }

test "the clock starts at the first move, and stops for a pause" {
  var player = Player {}
  expect player.press("\r", frames: 10).contains("0.00s  0 throws")
  expect player.press("d", frames: 10).contains("0.30s  1 throw")

  paused = player.press("pa", frames: 10)
  expect paused.contains("0.30s  1 throw") and paused.contains("Paused")
  expect player.press("p", frames: 10).contains("0.60s")
  expect player.press("r", frames: 10).contains("0.00s  0 throws")
}

test "P does nothing before the clock starts, and nor does Enter before the chase is over" {
  var player = Player {}
  at_start = player.start("Bedroom")
  expect player.follow("p\r") == at_start
  expect at_start.contains("0.00s") and bottom_line(at_start).starts_with("A D throw/let go")
  expect player.follow("d\r").contains("0.60s  1 throw") and player.chase().status is :running

  // After R, there's nothing for Q to pause.
  _ = player.follow("r")
  _ = player.press("q")
  expect player.session.has_quit()
}

test "each key gives its own command" {
  command = each<Command>(
    :throw_or_let_go(:left),
    :throw_or_let_go(:right),
    :reel_in,
    :pay_out,
    :lean(:backward),
    :lean(:forward),
    :aim_farther,
    :aim_nearer,
    :hop,
  )

  // From the second hook, the aim can go either way.
  var player = Player {}, expected = Chase.new(bedroom)
  _ = player.press("\r{up}{keys_for(command)}")
  expected.obey(:aim_farther)
  expected.obey(command)
  expect player.app.attempt?.chase == expected
}

test "Q only pauses a chase, and quits the second time" {
  var player = Player {}
  expect player.press("\rdq").contains("Paused") and not player.session.has_quit()
  _ = player.press("q")
  expect player.session.has_quit()
}

test "a screen of any size can be drawn" (columns: u8, rows: u8) {
  var player = Player { session: ui.Session.new((Int(columns), Int(rows))) }
  _ = player.screen()
  _ = player.press("\rdp")
}
