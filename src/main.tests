// These tests run the real main on a fake terminal. Time is simulated, so waiting takes no time.
import sockets { FakeSignals }
import system { FakeDisk, FakeEnv, FakeLog, FakeStdin, FakeStdout }
import unix { FakeTerminal }
import extra/tui
import ./records { Score }
import ./testing/slow_terminal { Screen, Screens, SlowTerminal, Stall, Watcher }

with Env = FakeEnv { vars: Map.of_pairs([("HOME", "home")]) },
  Fs, Disk, FileInfo, FileControl = FakeDisk.new(),
  Log = FakeLog.new(),
  Signals = FakeSignals.new(),
  Stdin = FakeStdin { input: [], stays_open: true },
  Stdout, Console = FakeStdout.new(),
  Terminal = FakeTerminal.new()

test "q quits, and the terminal is put back" {
  // If the q were lost, the program would rightly keep running.
  run_as_written()
  Stdin.after(2s, "q")
  expect main() == 0 and Terminal.mode is :normal
  expect Stdout.out.contains("Bedroom")
}

test "Ctrl-C isn't a success" {
  run_as_written()
  Stdin.after(1s, "\x03")
  expect main() == 130
}

test "the terminal is put back after SIGTERM" {
  run_as_written()  // If the signal were lost, the program would rightly keep running.
  Signals.after(1s, :term)
  _ = main()
  expect Terminal.mode is :normal and Signals.exit_signal == :term
}

test "it says so if there's no terminal" {
  Terminal.attached = false
  expect main() == 1 and Log.lines.any(line => line.contains("can't use the terminal"))
}

// The clock starts this long after the program does.
const first_key = 2s

// Types `start` in the menu, and then one of `keys` every 0.3 s, between two frames. Returns each
// screen that the terminal shows before Ctrl-C.
fn watch(terminal: SlowTerminal, start: Str, keys: Str, until: Duration) -> List<Screen> {
  Stdin.after(1s, start)
  for number, key in keys.char_list() {
    Stdin.after(first_key + if number == 0 { 0s } else { 300ms * number + 15ms }, "{key}")
  }

  Stdin.after(until, "\x03")
  with Watcher = Screens.new(), Stdout = terminal {
    expect main() == 130
    Watcher.all()
  }
}

// The time on the status line, if a room is showing.
fn Screen.clock(self) -> Duration? {
  word = try @text.cut('\n').0.words().first_where(word => word.contains("."))
  Duration.from_ms(10 * try word.trim_suffix("s").replace(".", "").to_int())
}

test "the clock and the hand wait while the terminal is stalled" {
  run_as_written()
  set_time_limit(120s)
  stall = Stall { at: first_key + 1.2s, length: each(400ms, 3s, 10s) }
  terminal = SlowTerminal { started: Clock.monotonic(), stalls: [stall] }
  screens = watch(terminal, "\r", "dwwa", until: 20s)

  back = screens.filter(screen => screen.at >= stall.at + stall.length)
  for screen in back[..2] {
    expect screen.clock() is some(time) and time <= 1.4s
    expect screen.text.contains("2 throws") and not screen.text.contains("GOTCHA")
  }

  expect back.first_where(screen => screen.text.contains("GOTCHA"))?.clock() == 6.04s
}

test "a terminal that takes 10 kB a second only slows the game" {
  run_as_written()
  terminal = SlowTerminal {
    started: Clock.monotonic(),
    slow_from: first_key + 700ms,
    time_per_kb: 100ms,
  }

  times = watch(terminal, "st", "dww", until: 20s).filter_map(screen => screen.clock())
  for i in 1..times.size { expect times[i] - times[i - 1] <= 200ms }
  expect times.last() is some(time) and time > 1s
}

type Tenths = Int where 0 <= it <= 60
type MillisecondsPerKb = Int where 0 <= it <= 120

// A stall, and when a key that does nothing is pressed, each in tenths of a second.
data Hitch { at: Tenths, length: Tenths, key_at: Tenths }

test "however the terminal lags, I see every frame of the same chase, and none is hurried" (
  hitches: [Hitch; 3],
  lag: MillisecondsPerKb,
) {
  run_as_written()
  set_time_limit(120s)
  for hitch in hitches { Stdin.after(first_key + 100ms * hitch.key_at, "x") }
  terminal = SlowTerminal {
    started: Clock.monotonic(),
    stalls: hitches.map(hitch => Stall {
      at: first_key + 100ms * hitch.at,
      length: 100ms * hitch.length,
    }),
    slow_from: first_key,
    time_per_kb: 1ms * lag,
  }

  screens = watch(terminal, "s\r", "d", until: 5m)
  frames = screens.filter_map(screen => screen.clock().map(time => (screen.at, time)))
  for i, (at, time) in frames {
    if i > 0 { expect time - frames[i - 1].1 <= 30ms }

    // A late frame can be followed closely by the next, but no more than that is made up.
    expect frames[..i].all(((earlier, was)) => time - was <= at - earlier + 60ms)
  }

  expect screens.first_where(screen => screen.text.contains("GOTCHA"))?.clock() == 2.72s
}

// Types each of these at its time, and returns every screen.
fn play(typed: [(Duration, Text)], until: Duration) -> List<Screen> {
  for (at, keys) in typed { Stdin.after(at, keys) }
  watch(SlowTerminal { started: Clock.monotonic() }, "", "", until)
}

fn screen_at(screens: [Screen], time: Duration) -> Text {
  screens.last_where(screen => screen.at <= time)?.text else panic("nothing has been drawn")
}

fn alt(key: Str) -> Text { "\x1b{key}" }

test "a slip onto Alt does nothing in a practice, in a pause or in the menu" {
  run_as_written()
  screens = play(
    typed: [
      (1s, "st"),
      (2s, "d"),
      (2.315s, "w"),
      (2.615s, "w"),
      (2.7s, alt("d")),
      (2.8s, alt(" ")),
      (2.9s, alt("\r")),
      (3s, alt("q")),
      (4s, "p"),
      (4.5s, alt("d")),
      (5s, "\x1b"),
      (6s, alt("t")),
      (7s, alt("\r")),
      (8s, alt("q")),
    ],
    until: 9s,
  )

  picked = screens.first_where(screen => screen.text.contains("1/3 socks"))?.text else ""
  expect picked.contains("1.38s  1 throw    1/3 socks  practice") and not picked.contains("Paused")
  expect screen_at(screens, 4.9s).contains("Paused")

  menu = screen_at(screens, 5.5s)
  expect menu.contains("Fastest escape") and screen_at(screens, 8.9s) == menu
}

test "Alt with any letter, Space or Enter changes no screen, wherever it's pressed" {
  run_as_written()
  set_time_limit(120s)

  // The menu, and then a room: before the clock starts, in a chase, a practice and a pause, and
  // after a grab.
  (start, from) = each(("", 2s), ("\r", 2s), ("\rd", 2s), ("td", 2s), ("\rdp", 2s), ("s\rd", 4s))
  letters = "abcdefghijklmnopqrstuvwxyz"
  keys = "{letters}{letters.upper_ascii()} \r".char_list()
  slips = List.filled_by(keys.size, i => (from + 60ms * i + 5ms, alt("{keys[i]}")))

  typed: List<(Duration, Text)> = [(1s, start)]
  expected = play(typed, until: 8s).map(screen => screen.text)
  expect play(typed + slips, until: 8s).map(screen => screen.text) == expected
}

test "what comes within 0.05 s of an Esc is part of the same key, and nothing later is" {
  run_as_written()
  gap = each(0ms, 40ms, 60ms)
  screens = play([(1s, "t"), (2s, "\x1b"), (2s + gap, each("d", "[C"))], until: 3s)
  expect screen_at(screens, 3s).contains("Fastest escape") == (gap > 50ms)
}

type Columns = Int where 32 <= it <= 90  // In fewer, there isn't room for a word of each notice.
type Rows = Int where 1 <= it <= 26

// The lines that a terminal of this size shows after these keys, in a game with no records, or with
// one for the Porch that couldn't be saved.
fn lines_shown(columns: Columns, rows: Rows, keys: Str, is_unsaved: Bool) -> List<Text> {
  var records = Records.new()
  if is_unsaved {
    records.add("Porch", Score { milliseconds: 20_000, throws: 12 })
  }

  warning: Text? = if is_unsaved { "Records not saved: the disk is full" } else { none }
  var state = State { app: App.new(records), saved: Records.new(), warning }

  (Terminal.columns, Terminal.rows) = (columns, rows)
  Stdin.after(1s, keys)
  Stdin.after(1.1s, "\x03")
  _ = run_on_screen("records", edit state)

  // The last screen is gone once the game has left the alternate one.
  var pane = tui.Pane.new(columns, rows, 0)
  _ = pane.push(Stdout.out.cut_bytes("\x1b[?1049l").0)
  pane.frame(0).text().lines().map(line => copy line.trim())
}

test "a room is shown whole or says why not, and its bottom line gives every notice that's due" (
  columns: Columns,
  rows: Rows,
) {
  run_as_written()
  set_time_limit(120s)
  (is_paused, is_unsaved) = (each(false, true), each(false, true))
  lines = lines_shown(columns, rows, if is_paused { "s\rdp" } else { "s\r" }, is_unsaved)
  bottom = (lines.last_where(line => not line.is_empty()) else panic("it's blank")).lower_ascii()

  expect bottom.starts_with("paused") == is_paused
  expect bottom.contains("not saved") == is_unsaved
  expect bottom.contains("narrow") == (columns < 74)
  expect bottom.contains("short") == (rows < 24)
  if rows < 24 and columns >= 60 { expect bottom.contains("needs 24") }
  if rows >= 24 { expect lines.any(line => line.contains("≈")) }
}
