// The player is told of a pause, a terminal that's too small and records that aren't saved.
import tasks
import extra/term_ui as ui
import server/scenarios { HostProcess, remove_file, write_file }
import ./app { App }
import ./house
import ./main { lines_shown }
import ./records { Records, Score }
import ./testing/fake_terminal
import ./testing/machine {
  escape_bedroom, on_machine, records_path, saved, screen_of, shows, start_game,
}
import ./testing/player { Player, bottom_line, row_of }
import ./testing/rooms { down_to }
import ./testing/routes { down, up }

type Columns = Int where 32 <= it <= 90  // In fewer, there isn't room for a word of each notice.
type Rows = Int where 1 <= it <= 26

// The screen's lines, once the game has had time to read these keys.
fn lines_after(game: HostProcess, keys: Str) -> List<Text> {
  game.type_text(keys)
  _ = tasks.sleep(100ms)
  screen_of(game).lines().map(line => copy line)
}

// In a room.

test "a pause covers none of the room, the status line or the gauge" {
  var player = Player {}
  before = player.press("\r{up}{up}d", frames: each(0, 20))
  paused = player.press(each("p", "q"))
  expect paused.lines()[..23] == before.lines()[..23]
  expect paused.lines()[23].trim() == "Paused. P carries on, Q quits"
  expect player.press("p") == before
}

test "a terminal says that it's too narrow just when a line is cut off" {
  // The Dining room has the longest status line.
  var records = Records.new()
  records.add("Dining room", Score { milliseconds: 30_000, throws: 1000 })
  keys = down_to(each("Bedroom", "Dining room")) + "\r"
  var wide = Player { app: App.new(records) }
  whole = wide.press(keys).lines().map(line => copy line.trim())

  columns = each(20, 60, 72, 73, 74, 75, 76, 77, 78, 79, 80)
  var player = Player { app: App.new(records), session: ui.Session.new((columns, 24)) }
  screen = player.press(keys)
  is_cut_off = [0, 22, 23].any(row => whole[row].char_count() > columns)
  expect screen.contains("Too narrow") == is_cut_off
  expect is_cut_off or [0, 22, 23].all(row => screen.contains(whole[row]))

  paused = player.press("dp")
  expect paused.contains("Paused") and paused.contains("Too narrow") == is_cut_off
}

test "with fewer than 24 rows, the bottom line says so, and the game goes on" {
  var player = Player { session: ui.Session.new((80, 23)) }
  expect bottom_line(player.start("Landing")) == "Too short: the terminal needs 24 rows"
  expect player.press("d", frames: 10).contains("0.30s  1 throw")
  expect bottom_line(player.press("p")) == "Paused. Too short: needs 24. P carries on, Q quits"

  player.session.resize((60, 20))
  expect bottom_line(player.screen()) == "Paused. Too narrow. Too short: needs 24"

  player.session.resize((80, 24))
  expect bottom_line(player.press("p")).starts_with("A D throw/let go")
}

test "a room is centered in a large terminal, and its notices shorten as that shrinks" {
  var player = Player { session: ui.Session.new((120, 40)) }
  screen = player.practice("Bedroom")
  expect screen.lines()[8].trim().starts_with("Bedroom  ")
  expect screen.lines()[31].trim().starts_with("A D throw/let go")

  _ = player.follow("dp")
  for (columns, line) in [
    (62, "Paused. Too narrow. Too short: needs 24. P carries on, Q quits"),
    (61, "Paused. Too narrow. Too short: needs 24"),
    (39, "Paused. Too narrow. Too short: needs 24"),
    (38, "Paused. Narrow. Short"),
  ] {
    player.session.resize((columns, 20))
    expect bottom_line(player.screen()) == line
  }
}

test "a room is shown whole or says why not, and its bottom line gives every notice that's due" (
  columns: Columns,
  rows: Rows,
) with fake_terminal {
  run_as_written()
  set_time_limit(120s)
  (is_paused, is_unsaved) = (each(false, true), each(false, true))
  keys = down_to("Landing") + if is_paused { "\rdp" } else { "\r" }
  lines = lines_shown(columns, rows, keys, is_unsaved)
  bottom = (lines.last_where(line => not line.is_empty()) else panic("it's blank")).lower_ascii()

  expect bottom.starts_with("paused") == is_paused
  expect bottom.contains("not saved") == is_unsaved
  expect bottom.contains("narrow") == (columns < 74)
  expect bottom.contains("short") == (rows < 24)
  if rows < 24 and columns >= 60 { expect bottom.contains("needs 24") }
  if rows >= 24 { expect lines.any(line => line.contains("≈")) }
}

// In the menu.

test "the menu fits 80 by 24, and says when it's too narrow" {
  var records = Records.new()
  records.add("Dining room", Score { milliseconds: 30_000, throws: 1000, socks: 3 })
  columns = each(73, 74, 80)
  var player = Player { app: App.new(records), session: ui.Session.new((columns, 24)) }
  screen = player.screen()
  expect screen.contains("Too narrow") == (columns == 73)
  expect row_of(screen, "Dining room") == "30.00s 1000 3 30.00s"
  expect screen.contains("THE RUNAWAY SHOE") and screen.contains("corner or hook to pick it")
}

test "a menu of eight rows says that it's too narrow" {
  var player = Player { session: ui.Session.new((60, 8)) }
  expect player.screen().contains("Too narrow") and player.highlighted().contains("Bedroom")
}

test "a menu of six rows says that it's too short, and shows the room that's selected" {
  var player = Player { session: ui.Session.new((80, 6)) }
  expect player.screen().contains("Too short") and player.highlighted().contains("Bedroom")
  expect player.press(up).contains("Too short") and player.highlighted().contains("Garden")
}

test "at any height, the menu shows the selected room, and says just how its table is cut off" {
  set_time_limit(120s)
  (columns, rows) = (each(32, 60, 73, 74, 80), each(2..=24))
  save_error = each<Text?>(none, "the disk is full")
  var player = Player { session: ui.Session.new((columns, rows)), save_error }
  for room in house.rooms {
    screen = player.screen()
    has_every_row =
      screen.contains("Fastest escape") and house.rooms.all(other => screen.contains(other.name))
    expect player.highlighted().contains(room.name)
    expect screen.lower_ascii().contains("short") == not has_every_row
    expect screen.lower_ascii().contains("narrow") == (columns < 74)
    expect screen.lower_ascii().contains("not saved") == (save_error is not none)
    expect has_every_row or rows < 9
    player.session.send_keys(down)
  }
}

// On both screens, when a save really fails.

test "the warning takes the help's line and none of the room, until a save works" with scenarios {
  run_as_written()
  on_machine(() => {
    game = start_game()
    unwarned = lines_after(game, down_to("Landing") + "\r")
    _ = lines_after(game, "\x1b")
    write_file(records_path, "x")
    game.type_text("w")
    escape_bedroom([game])
    expect shows(game, "6.10s, 5 throws")

    warned = lines_after(game, "\r")
    expect warned[..23] == unwarned[..23] and warned[21].contains("≈")
    expect warned[23].trim().starts_with("Records not saved: ") and warned[23].count("saved: ") == 1
    expect lines_after(game, "dp")[23].contains("Paused. Records not saved")
    expect lines_after(game, "p\x1b")[23].contains("Records not saved")
    expect shows(game, "Fastest escape")

    remove_file(records_path)
    _ = tasks.sleep(6s)
    expect not screen_of(game).contains("not saved") and saved().rooms.get("Bedroom")?.throws == 5
  })
}
