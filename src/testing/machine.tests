// Plays the real main on a simulated machine, for tests that involve the records file.
import json
import tasks
import extra/tui
import server/scenarios { HostProcess, becomes_true, read_file, start_command }
import ../main
import ../records { Records }
import ./routes { bedroom_route, keys_of }

pub const records_path = "state/runaway-shoe/records.json"

pub fn on_machine(scene: fn()) {
  scenarios.run(main.main, autostart: false, settings: ["XDG_STATE_HOME=state"], scene)
}

pub fn screen_of(game: HostProcess) -> Text {
  var pane = tui.Pane.new(80, 24, 0)
  _ = pane.push(game.terminal_output().bytes)
  pane.frame(0).text()
}

pub fn shows(game: HostProcess, text: Str) -> Bool {
  becomes_true(1s, () => screen_of(game).contains(text))
}

// Whether the menu has this row, however it's spaced.
pub fn lists(game: HostProcess, row: Str) -> Bool {
  screen_of(game).lines().any(line => line.words().list().join(" ") == row)
}

pub fn start_game() -> HostProcess {
  game = start_command("", has_terminal: true)
  expect shows(game, "Fastest escape")
  game
}

// Types the route into all the games at once.
pub fn escape(games: [HostProcess], route: Str) {
  for key in keys_of(route) {
    for game in games { game.type_text(key) }
    _ = tasks.sleep(300ms)
  }

  _ = tasks.sleep(1s)
  for game in games { expect shows(game, "ESCAPED!") }
}

pub fn escape_bedroom(games: [HostProcess]) {
  for game in games { game.type_text("\r") }
  escape(games, bedroom_route)
}

pub fn quit(game: HostProcess) -> Int? {
  game.type_text("q")
  game.wait_for_exit(5s)
}

pub fn saved() -> Records {
  json.decode<Records>(read_file(records_path) else panic("nothing was saved"))
}
