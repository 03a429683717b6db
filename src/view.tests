import ./chase { Chase }
import ./house
import ./records { Records, Score }
import ./testing/player { Player, bottom_line, keys_for, row_of }
import ./testing/rooms { bedroom, down_to }
import ./testing/routes { down, up }

test "the clock starts at the first move, and stops for a pause" {
  var player = Player {}
  expect player.press("\r", frames: 10).contains("0.00s  0 throws")
  expect player.press("d", frames: 10).contains("0.30s  1 throw")

  paused = player.press("pa", frames: 10)
  expect paused.contains("0.30s  1 throw") and paused.contains("Paused")
  expect player.press("p", frames: 10).contains("0.60s")
  expect player.press("r", frames: 10).contains("0.00s  0 throws")
}

test "each key gives its own command" {
  command = each<Command>(
    :throw_or_let_go(:left),
    :throw_or_let_go(:right),
    :reel_in,
    :pay_out,
    :lean(:backward),
    :lean(:forward),
    :aim_farther,
    :aim_nearer,
    :hop,
  )

  // From the second hook, the aim can go either way.
  var player = Player {}, expected = Chase.new(bedroom)
  _ = player.press("\r{up}{keys_for(command)}")
  expected.obey(:aim_farther)
  expected.obey(command)
  expect player.app.attempt?.chase == expected
}

test "the menu fits 80 by 24, and says when it's too narrow" {
  var records = Records.new()
  records.add("Dining room", Score { milliseconds: 30_000, throws: 1000, socks: 3 })
  columns = each(73, 74, 80)
  var player = Player { app: App.new(records), session: ui.Session.new((columns, 24)) }
  screen = player.screen()
  expect screen.contains("Too narrow") == (columns == 73)
  expect row_of(screen, "Dining room") == "30.00s 1000 3 30.00s"
  expect screen.contains("THE RUNAWAY SHOE") and screen.contains("corner or hook to pick it")
}

test "Q only pauses a chase, and quits the second time" {
  var player = Player {}
  expect player.press("\rdq").contains("Paused") and not player.session.has_quit()
  _ = player.press("q")
  expect player.session.has_quit()
}

test "a pause covers none of the room, the status line or the gauge" {
  var player = Player {}
  before = player.press("\r{up}{up}d", frames: each(0, 20))
  paused = player.press(each("p", "q"))
  expect paused.lines()[..23] == before.lines()[..23]
  expect paused.lines()[23].trim() == "Paused. P carries on, Q quits"
  expect player.press("p") == before
}

test "a terminal says that it's too narrow just when a line is cut off" {
  // The Dining room has the longest status line.
  var records = Records.new()
  records.add("Dining room", Score { milliseconds: 30_000, throws: 1000 })
  keys = down_to(each("Bedroom", "Dining room")) + "\r"
  var wide = Player { app: App.new(records) }
  whole = wide.press(keys).lines().map(line => copy line.trim())

  columns = each(20, 60, 72, 73, 74, 75, 76, 77, 78, 79, 80)
  var player = Player { app: App.new(records), session: ui.Session.new((columns, 24)) }
  screen = player.press(keys)
  is_cut_off = [0, 22, 23].any(row => whole[row].char_count() > columns)
  expect screen.contains("Too narrow") == is_cut_off
  expect is_cut_off or [0, 22, 23].all(row => screen.contains(whole[row]))

  paused = player.press("dp")
  expect paused.contains("Paused") and paused.contains("Too narrow") == is_cut_off
}

test "a screen of any size can be drawn" (columns: u8, rows: u8) {
  var player = Player { session: ui.Session.new((Int(columns), Int(rows))) }
  _ = player.screen()
  _ = player.press("\rdp")
}

test "with fewer than 24 rows, the bottom line says so, and the game goes on" {
  var player = Player { session: ui.Session.new((80, 23)) }
  expect bottom_line(player.start("Landing")) == "Too short: the terminal needs 24 rows"
  expect player.press("d", frames: 10).contains("0.30s  1 throw")
  expect bottom_line(player.press("p")) == "Paused. Too short: needs 24. P carries on, Q quits"

  player.session.resize((60, 20))
  expect bottom_line(player.screen()) == "Paused. Too narrow. Too short: needs 24"

  player.session.resize((80, 24))
  expect bottom_line(player.press("p")).starts_with("A D throw/let go")
}

test "a menu of eight rows says that it's too narrow" {
  var player = Player { session: ui.Session.new((60, 8)) }
  expect player.screen().contains("Too narrow") and player.highlighted().contains("Bedroom")
}

test "a menu of six rows says that it's too short, and shows the room that's selected" {
  var player = Player { session: ui.Session.new((80, 6)) }
  expect player.screen().contains("Too short") and player.highlighted().contains("Bedroom")
  expect player.press(up).contains("Too short") and player.highlighted().contains("Garden")
}

test "at any height, the menu shows the selected room, and says just how its table is cut off" {
  set_time_limit(120s)
  (columns, rows) = (each(32, 60, 73, 74, 80), each(2..=24))
  warning = each<Text?>(none, "Records not saved: the disk is full")
  var player = Player { session: ui.Session.new((columns, rows)), warning }
  for room in house.rooms {
    screen = player.screen()
    has_every_row =
      screen.contains("Fastest escape") and house.rooms.all(other => screen.contains(other.name))
    expect player.highlighted().contains(room.name)
    expect screen.lower_ascii().contains("short") == not has_every_row
    expect screen.lower_ascii().contains("narrow") == (columns < 74)
    expect screen.lower_ascii().contains("not saved") == (warning is not none)
    expect has_every_row or rows < 9
    player.session.send_keys(down)
  }
}
