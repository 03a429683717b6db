// runaway-shoe
//
// Takes over the terminal, and runs the game until the player quits.
import cli
import io
import screen_io { ScreenIo }
import terminal
import extra/term_ui as ui
import ./app { App }
import ./backlog { Backlog, Draws, WatchedScreen }
import ./chase { Chase }
import ./lace { Lace }
import ./record_file
import ./records { Records }
import ./shoe { Shoe }
import ./view
import ./wrapping { follow }

// A score only gets into the records from a tick of the game, and they're only written by a save.
claim never uses Records.add except [App.tick]
claim never uses Records.improve except [App.tick, record_file.save]
claim never uses files except [files.read, record_file.save]

// Wraps only come and go as the lace follows a move of the shoe, or when the player lets go.
claim never uses Lace.wrap except [follow]
claim never uses Lace.unwrap except [follow, Lace.let_go]
claim never uses follow except [Shoe.settle]
claim never uses Lace.let_go except [Chase.obey]

// Swing a fleeing shoe through a house by its laces.
data Options is cli.Cli {}

// How long the program has to finish after a signal such as SIGTERM.
const time_to_stop = 5s

// `saved` is the records as they were at the last load or save, and `save_error` says why they
// couldn't be saved since.
type State { app: App, saved: Records, save_error: Text? = none }

fn save_changes(folder: Path, edit state: State) {
  // It's the game's own records that are saved, and they only count as saved once they have been.
  claim before record_file.save(_, records) { identical(records, old state.app.records) }
  claim identical(state.app, old state.app)
  claim identical(state.saved, old state.saved) or record_file.save returned _
  claim if succeeds { state.saved == state.app.records }

  if state.app.records == state.saved { return }
  record_file.save(folder, state.app.records)
  (state.saved, state.save_error) = (state.app.records, none)
}

// The game goes on after a failure, and the save is tried again.
fn autosave(folder: Path, edit state: State) {
  if state.app.records == state.saved { return }
  if ui.every("save", if state.save_error is none { 10ms } else { 5s }) {
    save_changes(folder, edit state) catch e { state.save_error = "{e}" }
  }
}

// Takes over the terminal, runs the view until it ends, and then puts the terminal back.
fn run_on_screen(folder: Path, edit state: State) -> ui.Ending {
  // The view can't start over with other records.
  claim never uses App.new

  options = ui.Options { uses_mouse: false }
  (ending, received) = terminal.full_screen(time_to_stop, screen => with ScreenIo = screen.io() {
    palette = ScreenIo.palette()
    with Backlog = Draws.new(), ScreenIo = WatchedScreen {} {
      ui.run(edit state, options, (edit draft, edit provider) => with ui.View = edit provider {
        view.show(
          edit draft.app,
          palette,
          is_stalled: not Backlog.is_empty(),
          save_error: draft.save_error,
        )
        autosave(folder, edit draft)
      })
    }
  })

  // If a signal stopped the program, it exits by that signal once main has returned.
  if received is some(signal) { Signals.exit_with_signal(signal) }
  ending
}

fn main() -> u8 {
  _ = cli.read<Options>("runaway-shoe") catch e { return cli.report(e) }
  folder = record_file.find_folder() catch e {
    return io.report(1, "runaway-shoe: there's nowhere to keep records: {e}")
  }

  saved = record_file.load(folder) catch e {
    return io.report(1, "runaway-shoe: can't read {record_file.path(folder).display()}: {e}")
  }

  var state = State { app: App.new(saved), saved }
  ending = run_on_screen(folder, edit state) catch e {
    return io.report(1, "runaway-shoe: can't use the terminal: {e}")
  }

  save_changes(folder, edit state) catch e {
    return io.report(1, "runaway-shoe: can't save the records: {e}")
  }

  match ending {
    :quit => 0
    :interrupted => 130  // as a shell reports Ctrl-C
  }
}
