// Runs the real main on a fake terminal, which can be slow to take its output, or stall. Time is
// simulated, so waiting takes no time.
import tasks
import extra/tui
import ../main
import ./fake_terminal

with fake_terminal

// Both times are from the start of the game.
pub data Stall { at: Duration, length: Duration }

pub data Screen { at: Duration, text: Text }

type Screens { pane: tui.Pane = tui.Pane.new(80, 24, 0), shown: List<Screen> = [], bytes: Size = 0 }

// Every screen that the terminal has shown.
shared port Watcher = Screens { add, all, bytes_taken }

fn Screens.new() -> Screens { Screens {} }

fn Screens.add(edit self, at: Duration, output: [u8]) {
  _ = @pane.push(output)
  @bytes += output.size
  @shown.push(Screen { at, text: @pane.frame(0).text() })
}

fn Screens.all(self) -> List<Screen> { @shown }

fn Screens.bytes_taken(self) -> Size { @bytes }

// As with a real terminal, a write that fills the buffer waits until all of that has been taken.
const buffer_kb = 20

// From `slow_from` on, it needs `time_per_kb` for each 1,000 bytes.
pub data Lag { stalls: List<Stall> = [], slow_from: Duration = 0s, time_per_kb: Duration = 0s }

data SlowTerminal { started: MonotonicTime, lag: Lag }

fn SlowTerminal.now(self) -> Duration { Clock.monotonic() - @started }

fn SlowTerminal.time_to_take(self, size: Size) -> Duration {
  (now, taken, buffer) = (@now(), Watcher.bytes_taken(), 1000 * buffer_kb)
  fills = if now < @lag.slow_from { 0 } else { (taken + size) / buffer - taken / buffer }
  stalled = @lag.stalls.filter(stall => stall.at <= now).map(stall => stall.at + stall.length - now)
  max(stalled.max() else 0s, @lag.time_per_kb * buffer_kb * fills)
}

SlowTerminal is Stdout {
  forward write, flush

  fn write_unbuffered(self, data: [u8], _more_ms: Int) -> Stdout.write_unbuffered {
    time = @time_to_take(data.size)
    if time > 0s and tasks.sleep(time) is not :woke { return :canceled }
    Watcher.add(@now(), data)
    :done
  }
}

// Types each of the keys at its time, and Ctrl-C at `until`. Returns every screen that was shown.
pub fn screens_shown(
  typed: [(Duration, Text)],
  until: Duration,
  lag: Lag = Lag {},
) -> List<Screen> {
  for (at, keys) in typed { Stdin.after(at, keys) }
  Stdin.after(until, "\x03")
  with Watcher = Screens.new(), Stdout = SlowTerminal { started: Clock.monotonic(), lag } {
    expect main.main() == 130
    Watcher.all()
  }
}
