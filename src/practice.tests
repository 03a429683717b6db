// A practice is a real chase without the hand, and it never changes a record.
import tasks
import server/scenarios { read_file, set_disk_fault, write_file }
import ./app { App }
import ./chase { Chase, Command, without_hand }
import ./house
import ./records { Best, Records, Score }
import ./shoe { Lean }
import ./testing/chases { take_turn }
import ./testing/machine {
  escape, escape_bedroom, lists, on_machine, quit, records_path, saved, shows, start_game,
}
import ./testing/player { Player, row_of, status_of }
import ./testing/rooms { down_to, dry, with_socks }
import ./testing/routes { all_socks_route, bedroom_route, down, landing_route, up }
import ./testing/steady_player

type Pace = Int where 1 <= it <= 60

// Whether the status line says that this room is being practiced, and hasn't been begun.
fn is_fresh_practice(screen: Str, room: Str) -> Bool {
  status = status_of(screen)
  status.starts_with("{room}  ") and status.ends_with(" 0.00s  0 throws   0/3 socks  practice")
}

// Starting a practice, and staying in it.

test "T in the menu starts a practice of the selected room, and Enter and Space a real chase" {
  number = each(0..house.rooms.size)
  var player = Player { app: App.new(with_socks([3, 3, 3, 1, 0, 0, 0])) }
  expect player.press(down.repeat(number)).contains("T practice")
  expect is_fresh_practice(player.press("t"), house.rooms[number].name)

  _ = player.press("\x1b", frames: 10)
  expect status_of(player.press(each("\r", " "))).ends_with("best 20.00s, 20")
  expect player.app.attempt?.chase == Chase.new(house.rooms[number])
}

test "T does nothing in a real chase, before it, during it or after it" {
  var player = Player {}
  at_start = player.start("Landing")
  expect player.press("t", frames: 10) == at_start

  _ = player.follow("dt")
  grabbed = player.wait(frames: 80)
  expect grabbed.contains("GOTCHA") and grabbed.contains(" 2.72s")
  expect status_of(grabbed).contains("═")
  expect player.press("t", frames: 10) == grabbed
  expect player.press("\r") == at_start and not at_start.contains("practice")
}

test "T does nothing in a practice, which can be paused like a real chase" {
  var player = Player {}
  running = player.press("td", frames: 10)
  expect player.press("t") == running

  paused = player.press(each("p", "q"), frames: 10)
  expect paused.contains("Paused") and status_of(paused) == status_of(running)
  expect player.press("t", frames: 10) == paused
  expect is_fresh_practice(player.press("r"), "Bedroom")
}

test "a practice can end in a puddle, and Enter starts another" {
  var player = Player {}
  key = each("t", "\r")
  at_start = player.press(down_to("Bathroom") + key)
  _ = player.follow("dwd")
  soaked = player.wait(frames: 20)
  expect soaked.contains("SPLOSH") and soaked.contains(" 1.19s")
  expect player.press("\r") == at_start and is_fresh_practice(at_start, "Bathroom") == (key == "t")
}

test "R after a practice's escape practices the same room again" {
  var player = Player {}
  at_start = player.practice("Landing")
  expect player.follow(landing_route).contains("R to retry")
  expect player.press("r") == at_start
}

test "Enter leads a practice through every room that's open, and then to the menu" {
  set_time_limit(120s)

  // The Garden is open, or else one sock short, which a practice's socks can't make up.
  is_open = each(true, false)
  records = with_socks([2, 2, 2, 1, 1, if is_open { 2 } else { 1 }, 0])
  rooms = house.rooms[..if is_open { 7 } else { 6 }]
  var player = Player { app: App.new(records) }
  var screen = player.press("t")
  for number, room in rooms {
    expect is_fresh_practice(screen, room.name)
    screen = player.follow(all_socks_route(room.name))
    expect screen.contains("and 3 socks") and screen.contains("only a practice")
    expect screen.contains("Enter for the menu") == (number == rooms.size - 1)
    expect screen.contains("Enter for the Garden") == (is_open and room.name == "Porch")
    expect not screen.contains("Your ")
    screen = player.press("\r")
  }

  expect screen.contains("Fastest escape") and player.app.records == records
}

// Playing with no hand.

test "nothing grabs a shoe that dawdles in a practice, or runs back to the wall" {
  var chase = Chase.new(dry, :practice)
  lean = each<Lean>(:upright, :backward)
  for _ in 0..100 { take_turn(edit chase, :lean(lean), 40) }

  expect chase is Chase { status: :running, ticks: 4000, hand: none, .. }
}

// The steady player presses a key every `pace` ticks, apart from the slips.
test "the same keys do the same in a practice, until the hand would grab" (
  pace: Pace,
  slips: [Command?],
) {
  for room in house.rooms {
    var real = Chase.new(room), practice = Chase.new(room, :practice)
    for turn in 0..60 {
      command = (slips.get(turn) else none) else steady_player.next_command(real)
      take_turn(edit real, command, pace)
      take_turn(edit practice, command, pace)
      if real.status is :grabbed { break }
      expect practice == without_hand(real)
    }
  }
}

test "a practice goes on for a minute with no hand, and R starts it afresh" {
  set_time_limit(120s)
  var player = Player {}
  at_start = player.practice("Landing")
  _ = player.follow("dww")
  expect player.wait(frames: 15).contains("1.35s  1 throw    0/3 socks  practice")
  expect player.wait(frames: 1).contains("1.38s  1 throw    1/3 socks  practice")

  for _ in 0..977 { expect not status_of(player.wait(frames: 2)).contains("═") }

  expect player.screen().contains("60.00s  1 throw    1/3 socks  practice")
  expect player.app.attempt?.chase is some(Chase { status: :running, hand: none, .. })
  expect player.screen().contains("reels D")
  expect player.press("r") == at_start and is_fresh_practice(at_start, "Landing")
}

// The status line.

test "the longest status line of a practice fits 80 by 24, and T works with Caps Lock on" {
  var player = Player {}
  screen = player.press("SSST")
  expect is_fresh_practice(screen, "Dining room") and not screen.contains("Too narrow")
}

test "the status line still fits after three hours of practice" {
  set_time_limit(120s)
  var player = Player {}
  _ = player.practice("Dining room")
  _ = player.press(up.repeat(9))
  for _ in 0..10_800 {
    player.app.obey(:throw_or_let_go(:right))
    for _ in 0..100 { player.app.tick() }
  }

  screen = player.screen()
  expect status_of(screen).ends_with("10800.00s  10,800 throws  0/3 socks  practice")
  expect not screen.contains("Too narrow")
}

// The records, in the game and in the file.

test "a practice's escape sets no record, and Enter goes on to practice the next room" {
  var player = Player {}
  _ = player.practice("Bedroom")
  screen = player.follow(bedroom_route)
  expect screen.contains("6.10s, 5 throws and 0 socks") and screen.contains("only a practice")
  expect screen.contains("Enter for the next room")
  expect is_fresh_practice(player.press("\r"), "Landing")

  menu = player.press("\x1b", frames: 10)
  expect row_of(menu, "Bedroom") == "- - - -" and player.app.records == Records.new()
}

test "a practice's banner names no record, and the same keys in a real chase then beat two" {
  var records = Records.new()
  records.add("Landing", Score { milliseconds: 9000, throws: 6 })
  var player = Player { app: App.new(records) }
  _ = player.practice("Landing")
  practiced = player.follow(landing_route)
  expect practiced.contains("8.41s, 7 throws and 1 sock") and practiced.contains("only a practice")
  expect not practiced.contains("Your ") and not practiced.contains("best")
  expect row_of(player.press("\x1b", frames: 10), "Landing") == "9.00s 6 0 -"

  expect status_of(player.press("\r")).ends_with("best 9.00s, 6")
  real = player.follow(landing_route)
  expect real.contains("Your fastest escape yet") and real.contains("Your most socks yet")
  expect real.count("Your ") == 2 and not real.contains("practice") and real.contains("═")
  expect row_of(player.press("\x1b", frames: 10), "Landing") == "8.41s 6 1 -"
}

test "a practice's escape writes no file, and the next game has no records" with scenarios {
  run_as_written()
  on_machine(() => {
    first = start_game()
    first.type_text("t")
    escape([first], bedroom_route)
    expect shows(first, "only a practice") and quit(first) == 0
    expect read_file(records_path) is none

    second = start_game()
    expect lists(second, "Bedroom - - - -") and quit(second) == 0
  })
}

test "a practice leaves the file as it was, and a real escape after it is saved" with scenarios {
  run_as_written()
  on_machine(() => {
    before = `{"rooms":{"Landing":{"milliseconds":9000,"throws":6}}}`
    write_file(records_path, before)
    game = start_game()
    game.type_text(down_to("Landing") + "t")
    escape([game], landing_route)
    expect shows(game, "8.41s, 7 throws and 1 sock") and read_file(records_path) == before

    game.type_text("\x1b")
    expect shows(game, "Fastest escape") and lists(game, "Landing 9.00s 6 0 -")
    game.type_text("\r")
    escape([game], landing_route)
    expect saved().rooms
      == Map.of_pairs([("Landing", Best { milliseconds: 8410, throws: 6, socks: 1 })])
    expect quit(game) == 0
  })
}

test "a real escape that couldn't be saved yet is saved during a practice" with scenarios {
  on_machine(() => {
    game = start_game()
    set_disk_fault(:full)
    escape_bedroom([game])
    game.type_text("\x1b")
    expect shows(game, "Fastest escape")
    game.type_text("t")
    expect shows(game, "socks  practice") and read_file(records_path) is none

    set_disk_fault(:ok)
    _ = tasks.sleep(6s)
    expect saved().rooms.get("Bedroom")?.throws == 5 and quit(game) == 0
  })
}

// The example in README.md.

test "a first swing goes as README.md shows" {
  var player = Player {}
  expect status_of(player.press("{down}t"))
    == "Landing  ·●··············   0.00s  0 throws   0/3 socks  practice"

  _ = player.follow("dww")
  picked = player.wait(frames: 16)
  expect status_of(picked) == "Landing  ···●············   1.38s  1 throw    1/3 socks  practice"
  expect picked.contains("A loose {"━".repeat(38)}●{"━".repeat(9)}{"§".repeat(9)} reels D")
}
