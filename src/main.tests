// These tests run the real main on a fake terminal. Time is simulated, so waiting takes no time.
import extra/tui
import ./records { Score }
import ./testing/fake_terminal
import ./testing/routes { keys_of }

with fake_terminal

test "q quits, and the terminal is put back" {
  // If the q were lost, the program would rightly keep running.
  run_as_written()
  Stdin.after(2s, "q")
  expect main() == 0 and Terminal.mode is :normal
  expect Stdout.out.contains("Bedroom")
}

test "q quits at once from a room whose clock hasn't started" {
  run_as_written()
  for number, key in keys_of("\rp\rd\rrq") { Stdin.after(1s + 300ms * number, key) }
  Stdin.after(2.9s, "\x03")  // This ends the test if the q, at 2.8 s, doesn't.
  expect main() == 0
}

test "Ctrl-C isn't a success" {
  run_as_written()
  Stdin.after(1s, "\x03")
  expect main() == 130
}

test "the terminal is put back after SIGTERM" {
  run_as_written()  // If the signal were lost, the program would rightly keep running.
  Signals.after(1s, :term)
  _ = main()
  expect Terminal.mode is :normal and Signals.exit_signal == :term
}

test "it says so if there's no terminal" {
  Terminal.attached = false
  expect main() == 1 and Log.lines.any(line => line.contains("can't use the terminal"))
}

test "it doesn't start if there's nowhere to keep records" {
  Env.vars = Map()
  expect main() == 1 and Log.lines.any(line => line.contains("there's nowhere to keep records"))
  expect Stdout.out.is_empty()
}

// The lines that a terminal of this size shows after these keys, in a game with no records, or with
// one for the Porch that couldn't be saved. It's for notices.tests, which can't see main's State.
pub fn lines_shown(columns: Size, rows: Size, keys: Str, is_unsaved: Bool) -> List<Text> {
  var records = Records.new()
  if is_unsaved {
    records.add("Porch", Score { milliseconds: 20_000, throws: 12 })
  }

  save_error: Text? = if is_unsaved { "the disk is full" } else { none }
  var state = State { app: App.new(records), saved: Records.new(), save_error }

  (Terminal.columns, Terminal.rows) = (columns, rows)
  Stdin.after(1s, keys)
  Stdin.after(1.1s, "\x03")
  _ = run_on_screen("records", edit state)

  // The last screen is gone once the game has left the alternate one.
  var pane = tui.Pane.new(columns, rows, 0)
  _ = pane.push(Stdout.out.cut_bytes("\x1b[?1049l").0)
  pane.frame(0).text().lines().map(line => copy line.trim())
}
