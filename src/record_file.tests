// Saving and loading. Most of these tests play the real main on a simulated machine.
import tasks
import server/scenarios {
  check_all_or_nothing, check_concurrent, read_file, set_disk_fault, start_command, write_file,
}
import ./main
import ./records { Best, Score }
import ./testing/machine {
  escape, escape_bedroom, lists, on_machine, quit, records_path, saved, screen_of, shows,
  start_game,
}
import ./testing/rooms { down_to }
import ./testing/routes { landing_route }

test "a record survives a kill, and is there in the next game" with scenarios {
  on_machine(() => {
    first = start_game()
    escape_bedroom([first])
    first.signal(:kill)
    expect saved().rooms.get("Bedroom")?.throws == 5

    second = start_game()
    second.type_text("w\r")
    expect shows(second, "best 6.")
    expect quit(second) == 0
  })
}

test "records go under the first of XDG_STATE_HOME, LOCALAPPDATA and HOME that's set"
    with scenarios {
  variables = ["XDG_STATE_HOME=state", "LOCALAPPDATA=local", "HOME=home"]
  folders = ["state", "local", "home/.local/state"]
  first = each(0..variables.size)
  scenarios.run(main.main, autostart: false, settings: variables[first..], () => {
    game = start_game()
    escape_bedroom([game])
    expect quit(game) == 0
    for number, folder in folders {
      expect (read_file("{folder}/runaway-shoe/records.json") is not none) == (number == first)
    }
  })
}

test "an unknown room's records aren't listed or counted, but stay in the file" with scenarios {
  run_as_written()
  on_machine(() => {
    write_file(records_path, `{"rooms":{"Attic":{"milliseconds":5000,"throws":5,"socks":2}}}`)
    game = start_game()
    expect not screen_of(game).contains("Attic")
    expect lists(game, "Garden needs 10 more socks from the house")

    escape_bedroom([game])
    expect quit(game) == 0
    expect saved().rooms == Map.of_pairs([
      ("Attic", Best { milliseconds: 5000, throws: 5, socks: 2 }),
      ("Bedroom", Best { milliseconds: 6100, throws: 5 }),
    ])
  })
}

test "games that save at the same time keep each other's better records" with scenarios {
  on_machine(() => {
    games = [start_game(), start_game()]
    write_file(
      records_path,
      `{"rooms":{"Bedroom":{"milliseconds":60000,"throws":2},"Porch":{"milliseconds":9000,"throws":7}}}`,
    )
    escape_bedroom(games)
    for game in games { expect quit(game) == 0 }

    expect saved().rooms.get("Bedroom") is some(best)
      and best.milliseconds < 7000
      and best.throws == 2
    expect saved().rooms.get("Porch")?.milliseconds == 9000
  })
}

test "a full disk is reported, and the save is tried again" with scenarios {
  on_machine(() => {
    game = start_game()
    set_disk_fault(:full)
    escape_bedroom([game])
    expect shows(game, "Records not saved")

    set_disk_fault(:ok)
    _ = tasks.sleep(6s)
    expect saved().rooms.has("Bedroom")
    expect quit(game) == 0
  })
}

test "a record that couldn't be saved yet is saved however the game ends" with scenarios {
  ending = each("q", "Ctrl-C", "term", "hangup")
  on_machine(() => {
    game = start_game()
    set_disk_fault(:full)
    escape_bedroom([game])
    set_disk_fault(:ok)
    expect read_file(records_path) is none

    match ending {
      "q" => game.type_text("q")
      "Ctrl-C" => game.type_text("\x03")
      "term" => game.signal(:term)
      else => game.signal(:hup)
    }

    expect game.wait_for_exit(1s) is not none
    expect saved().rooms.get("Bedroom")?.throws == 5
  })
}

test "a damaged file is reported and left alone" with scenarios {
  on_machine(() => {
    running = start_game()
    write_file(records_path, "oops")
    late = start_command("", has_terminal: true)
    expect late.wait_for_exit(1s) == 1 and late.terminal_output().contains("records.json")

    escape_bedroom([running])
    expect quit(running) == 1 and running.terminal_output().contains("can't save the records")
    expect read_file(records_path) == "oops"
  })
}

test "socks are added to a file from before them, and are there in the next game" with scenarios {
  run_as_written()  // The route needs each key to come on time.
  on_machine(() => {
    write_file(records_path, `{"rooms":{"Landing":{"milliseconds":9000,"throws":6}}}`)
    first = start_game()
    expect lists(first, "Landing 9.00s 6 0 -")
    expect lists(first, "Garden needs 10 more socks from the house")

    first.type_text(down_to("Landing") + "\r")
    escape([first], landing_route)
    expect shows(first, "8.41s, 7 throws and 1 sock") and quit(first) == 0

    second = start_game()
    expect lists(second, "Landing 8.41s 6 1 -")
    expect lists(second, "Garden needs 9 more socks from the house")
    expect quit(second) == 0
  })
}

test "the escape that opens the Garden leaves it open in the next game" with scenarios {
  run_as_written()
  on_machine(() => {
    var records = Records.new()
    for room in ["Bathroom", "Kitchen", "Porch"] {
      records.add(room, Score { milliseconds: 20_000, throws: 12, socks: 3 })
    }

    write_file(records_path, json.encode(records))
    first = start_game()
    first.type_text(down_to("Landing") + "\r")
    escape([first], landing_route)
    expect quit(first) == 0

    second = start_game()
    second.type_text("w\r")
    expect shows(second, "Garden  ") and shows(second, "0/3 socks") and quit(second) == 0
  })
}

test "one game's socks and another's speed aren't taken for one escape" with scenarios {
  slow = Score { milliseconds: 20_000, throws: 12, socks: 3 }
  fast = Score { milliseconds: 10_000, throws: 14, socks: 0 }
  var contents: List<u8>? = none
  for score in each([slow, fast], [fast, slow]) {
    var records = Records.new()
    records.add("Kitchen", score)
    contents = updated(contents, records)
  }

  on_machine(() => {
    write_file(records_path, contents else panic("it was saved twice"))
    third = start_game()
    expect lists(third, "Kitchen 10.00s 12 3 20.00s") and quit(third) == 0
  })
}

test "a file from before socks loads unharmed, with no socks" {
  records = parse(`{"rooms":{"Landing":{"milliseconds":9000,"throws":6}}}`.bytes)
  expect records.rooms == Map.of_pairs([("Landing", Best { milliseconds: 9000, throws: 6 })])
  expect records.rooms.get("Landing") is some(Best { socks: 0, all_socks_milliseconds: none, .. })
}

// A program that only saves one score, for the room that its argument names.
fn save_one_score() -> u8 {
  [room] = Env.args() else return 2
  var records = Records.new()
  records.add(room, Score { milliseconds: 5000, throws: 9 })
  save("state/runaway-shoe", records) catch e { return io.report(1, "{e}") }
  0
}

const porch_record = `{"rooms":{"Porch":{"milliseconds":9000,"throws":7}}}`

test "a kill, a power cut or a failing disk during a save loses no record" with scenarios {
  has_file = each(true, false)
  scenarios.run(save_one_score, autostart: false, () => {
    if has_file { write_file(records_path, porch_record) }
    check_all_or_nothing("Porch")
  })
}

test "a save that's overtaken by another at any step loses no record" with scenarios {
  scenarios.run(save_one_score, autostart: false, () => {
    write_file(records_path, porch_record)

    // A save only waits a second for its turn, and the game then tries it again.
    check_concurrent("Porch", "Kitchen", busy: ["busy"])
  })
}
