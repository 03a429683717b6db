import ./chase { Chase }
import ./house
import ./records { Records, Score }
import ./testing/player { Player, bottom_line, keys_for, row_of, status_of }
import ./testing/rooms { bedroom, down_to, with_socks }
import ./testing/routes { all_socks_route, bedroom_route, down, landing_route, up }

test "the clock starts at the first move, and stops for a pause" {
  var player = Player {}
  expect player.press("\r", frames: 10).contains("0.00s  0 throws")
  expect player.press("d", frames: 10).contains("0.30s  1 throw")

  paused = player.press("pa", frames: 10)
  expect paused.contains("0.30s  1 throw") and paused.contains("Paused")
  expect player.press("p", frames: 10).contains("0.60s")
  expect player.press("r", frames: 10).contains("0.00s  0 throws")
}

test "each key gives its own command" {
  command = each<Command>(
    :throw_or_let_go(:left),
    :throw_or_let_go(:right),
    :reel_in,
    :pay_out,
    :lean(:backward),
    :lean(:forward),
    :aim_farther,
    :aim_nearer,
    :hop,
  )

  // From the second hook, the aim can go either way.
  var player = Player {}, expected = Chase.new(bedroom)
  _ = player.press("\r{up}{keys_for(command)}")
  expected.obey(:aim_farther)
  expected.obey(command)
  expect player.app.attempt?.chase == expected
}

test "the menu fits 80 by 24, and says when it's too narrow" {
  var records = Records.new()
  records.add("Dining room", Score { milliseconds: 30_000, throws: 1000, socks: 3 })
  columns = each(73, 74, 80)
  var player = Player { app: App.new(records), session: ui.Session.new((columns, 24)) }
  screen = player.screen()
  expect screen.contains("Too narrow") == (columns == 73)
  expect row_of(screen, "Dining room") == "30.00s 1000 3 30.00s"
  expect screen.contains("THE RUNAWAY SHOE") and screen.contains("corner or hook to pick it")
}

test "Q only pauses a chase, and quits the second time" {
  var player = Player {}
  expect player.press("\rdq").contains("Paused") and not player.session.has_quit()
  _ = player.press("q")
  expect player.session.has_quit()
}

test "a pause covers none of the room, the status line or the gauge" {
  var player = Player {}
  before = player.press("\r{up}{up}d", frames: each(0, 20))
  paused = player.press(each("p", "q"))
  expect paused.lines()[..23] == before.lines()[..23]
  expect paused.lines()[23].trim() == "Paused. P carries on, Q quits"
  expect player.press("p") == before
}

test "a terminal says that it's too narrow just when a line is cut off" {
  // The Dining room has the longest status line.
  var records = Records.new()
  records.add("Dining room", Score { milliseconds: 30_000, throws: 1000 })
  keys = down_to(each("Bedroom", "Dining room")) + "\r"
  var wide = Player { app: App.new(records) }
  whole = wide.press(keys).lines().map(line => copy line.trim())

  columns = each(20, 60, 72, 73, 74, 75, 76, 77, 78, 79, 80)
  var player = Player { app: App.new(records), session: ui.Session.new((columns, 24)) }
  screen = player.press(keys)
  is_cut_off = [0, 22, 23].any(row => whole[row].char_count() > columns)
  expect screen.contains("Too narrow") == is_cut_off
  expect is_cut_off or [0, 22, 23].all(row => screen.contains(whole[row]))

  paused = player.press("dp")
  expect paused.contains("Paused") and paused.contains("Too narrow") == is_cut_off
}

test "a screen of any size can be drawn" (columns: u8, rows: u8) {
  var player = Player { session: ui.Session.new((Int(columns), Int(rows))) }
  _ = player.screen()
  _ = player.press("\rdp")
}

// Whether the status line says that this room is being practiced, and hasn't been begun.
fn is_fresh_practice(screen: Str, room: Str) -> Bool {
  status = status_of(screen)
  status.starts_with("{room}  ") and status.ends_with(" 0.00s  0 throws   0/3 socks  practice")
}

test "T in the menu starts a practice of the selected room, and Enter and Space a real chase" {
  number = each(0..house.rooms.size)
  var player = Player { app: App.new(with_socks([3, 3, 3, 1, 0, 0, 0])) }
  expect player.press(down.repeat(number)).contains("T practice")
  expect is_fresh_practice(player.press("t"), house.rooms[number].name)

  _ = player.press("\x1b", frames: 10)
  expect status_of(player.press(each("\r", " "))).ends_with("best 20.00s, 20")
  expect player.app.attempt?.chase == Chase.new(house.rooms[number])
}

test "a practice goes on for a minute with no hand, and R starts it afresh" {
  set_time_limit(120s)
  var player = Player {}
  at_start = player.practice("Landing")
  _ = player.follow("dww")
  expect player.wait(frames: 15).contains("1.35s  1 throw    0/3 socks  practice")
  expect player.wait(frames: 1).contains("1.38s  1 throw    1/3 socks  practice")

  for _ in 0..977 { expect not status_of(player.wait(frames: 2)).contains("═") }

  expect player.screen().contains("60.00s  1 throw    1/3 socks  practice")
  expect player.app.attempt?.chase is some(Chase { status: :running, hand: none, .. })
  expect player.screen().contains("reels D")
  expect player.press("r") == at_start and is_fresh_practice(at_start, "Landing")
}

test "a practice can end in a puddle, and Enter starts another" {
  var player = Player {}
  key = each("t", "\r")
  at_start = player.press(down_to("Bathroom") + key)
  _ = player.follow("dwd")
  soaked = player.wait(frames: 20)
  expect soaked.contains("SPLOSH") and soaked.contains(" 1.19s")
  expect player.press("\r") == at_start and is_fresh_practice(at_start, "Bathroom") == (key == "t")
}

test "T does nothing in a real chase, before it, during it or after it" {
  var player = Player {}
  at_start = player.start("Landing")
  expect player.press("t", frames: 10) == at_start

  _ = player.follow("dt")
  grabbed = player.wait(frames: 80)
  expect grabbed.contains("GOTCHA") and grabbed.contains(" 2.72s")
  expect status_of(grabbed).contains("═")
  expect player.press("t", frames: 10) == grabbed
  expect player.press("\r") == at_start and not at_start.contains("practice")
}

test "T does nothing in a practice, which can be paused like a real chase" {
  var player = Player {}
  running = player.press("td", frames: 10)
  expect player.press("t") == running

  paused = player.press(each("p", "q"), frames: 10)
  expect paused.contains("Paused") and status_of(paused) == status_of(running)
  expect player.press("t", frames: 10) == paused
  expect is_fresh_practice(player.press("r"), "Bedroom")
}

test "the longest status line of a practice fits 80 by 24, and T works with Caps Lock on" {
  var player = Player {}
  screen = player.press("SSST")
  expect is_fresh_practice(screen, "Dining room") and not screen.contains("Too narrow")
}

test "the status line still fits after three hours of practice" {
  set_time_limit(120s)
  var player = Player {}
  _ = player.practice("Dining room")
  _ = player.press(up.repeat(9))
  for _ in 0..10_800 {
    player.app.obey(:throw_or_let_go(:right))
    for _ in 0..100 { player.app.tick() }
  }

  screen = player.screen()
  expect status_of(screen).ends_with("10800.00s  10,800 throws  0/3 socks  practice")
  expect not screen.contains("Too narrow")
}

test "a practice's escape sets no record, and Enter goes on to practice the next room" {
  var player = Player {}
  _ = player.practice("Bedroom")
  screen = player.follow(bedroom_route)
  expect screen.contains("6.10s, 5 throws and 0 socks") and screen.contains("only a practice")
  expect screen.contains("Enter for the next room")
  expect is_fresh_practice(player.press("\r"), "Landing")

  menu = player.press("\x1b", frames: 10)
  expect row_of(menu, "Bedroom") == "- - - -" and player.app.records == Records.new()
}

test "a practice's banner names no record, and the same keys in a real chase then beat two" {
  var records = Records.new()
  records.add("Landing", Score { milliseconds: 9000, throws: 6 })
  var player = Player { app: App.new(records) }
  _ = player.practice("Landing")
  practiced = player.follow(landing_route)
  expect practiced.contains("8.41s, 7 throws and 1 sock") and practiced.contains("only a practice")
  expect not practiced.contains("Your ") and not practiced.contains("best")
  expect row_of(player.press("\x1b", frames: 10), "Landing") == "9.00s 6 0 -"

  expect status_of(player.press("\r")).ends_with("best 9.00s, 6")
  real = player.follow(landing_route)
  expect real.contains("Your fastest escape yet") and real.contains("Your most socks yet")
  expect real.count("Your ") == 2 and not real.contains("practice") and real.contains("═")
  expect row_of(player.press("\x1b", frames: 10), "Landing") == "8.41s 6 1 -"
}

test "Enter leads a practice through every room that's open, and then to the menu" {
  set_time_limit(120s)

  // The Garden is open, or else one sock short, which a practice's socks can't make up.
  is_open = each(true, false)
  records = with_socks([2, 2, 2, 1, 1, if is_open { 2 } else { 1 }, 0])
  rooms = house.rooms[..if is_open { 7 } else { 6 }]
  var player = Player { app: App.new(records) }
  var screen = player.press("t")
  for number, room in rooms {
    expect is_fresh_practice(screen, room.name)
    screen = player.follow(all_socks_route(room.name))
    expect screen.contains("and 3 socks") and screen.contains("only a practice")
    expect screen.contains("Enter for the menu") == (number == rooms.size - 1)
    expect screen.contains("Enter for the Garden") == (is_open and room.name == "Porch")
    expect not screen.contains("Your ")
    screen = player.press("\r")
  }

  expect screen.contains("Fastest escape") and player.app.records == records
}

test "R after a practice's escape practices the same room again" {
  var player = Player {}
  at_start = player.practice("Landing")
  expect player.follow(landing_route).contains("R to retry")
  expect player.press("r") == at_start
}

test "with fewer than 24 rows, the bottom line says so, and the game goes on" {
  var player = Player { session: ui.Session.new((80, 23)) }
  expect bottom_line(player.start("Landing")) == "Too short: the terminal needs 24 rows"
  expect player.press("d", frames: 10).contains("0.30s  1 throw")
  expect bottom_line(player.press("p")) == "Paused. Too short: needs 24. P carries on, Q quits"

  player.session.resize((60, 20))
  expect bottom_line(player.screen()) == "Paused. Too narrow. Too short: needs 24"

  player.session.resize((80, 24))
  expect bottom_line(player.press("p")).starts_with("A D throw/let go")
}

test "a menu of eight rows says that it's too narrow" {
  var player = Player { session: ui.Session.new((60, 8)) }
  expect player.screen().contains("Too narrow") and player.highlighted().contains("Bedroom")
}

test "a menu of six rows says that it's too short, and shows the room that's selected" {
  var player = Player { session: ui.Session.new((80, 6)) }
  expect player.screen().contains("Too short") and player.highlighted().contains("Bedroom")
  expect player.press(up).contains("Too short") and player.highlighted().contains("Garden")
}

test "at any height, the menu shows the selected room, and says just how its table is cut off" {
  set_time_limit(120s)
  (columns, rows) = (each(32, 60, 73, 74, 80), each(2..=24))
  warning = each<Text?>(none, "Records not saved: the disk is full")
  var player = Player { session: ui.Session.new((columns, rows)), warning }
  for room in house.rooms {
    screen = player.screen()
    has_every_row =
      screen.contains("Fastest escape") and house.rooms.all(other => screen.contains(other.name))
    expect player.highlighted().contains(room.name)
    expect screen.lower_ascii().contains("short") == not has_every_row
    expect screen.lower_ascii().contains("narrow") == (columns < 74)
    expect screen.lower_ascii().contains("not saved") == (warning is not none)
    expect has_every_row or rows < 9
    player.session.send_keys(down)
  }
}
