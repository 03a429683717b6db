// A terminal that's slow to take its output, or stalls. Provide it as Stdout.
import tasks
import extra/tui

// Both times are from the start of the test.
pub data Stall { at: Duration, length: Duration }

pub data Screen { at: Duration, text: Text }

pub type Screens {
  pane: tui.Pane = tui.Pane.new(80, 24, 0),
  shown: List<Screen> = [],
  bytes: Size = 0,
}

// Every screen that the terminal has shown.
pub shared port Watcher = Screens { add, all, bytes_taken }

pub fn Screens.new() -> Screens { Screens {} }

pub fn Screens.add(edit self, at: Duration, output: [u8]) {
  _ = @pane.push(output)
  @bytes += output.size
  @shown.push(Screen { at, text: @pane.frame(0).text() })
}

pub fn Screens.all(self) -> List<Screen> { @shown }

pub fn Screens.bytes_taken(self) -> Size { @bytes }

// As with a real terminal, a write that fills the buffer waits until all of that has been taken.
const buffer_kb = 20

// From `slow_from` on, it needs `time_per_kb` for each 1,000 bytes.
pub data SlowTerminal {
  started: MonotonicTime,
  stalls: List<Stall> = [],
  slow_from: Duration = 0s,
  time_per_kb: Duration = 0s,
}

fn SlowTerminal.now(self) -> Duration { Clock.monotonic() - @started }

fn SlowTerminal.time_to_take(self, size: Size) -> Duration {
  (now, taken, buffer) = (@now(), Watcher.bytes_taken(), 1000 * buffer_kb)
  fills = if now < @slow_from { 0 } else { (taken + size) / buffer - taken / buffer }
  stalled = @stalls.filter(stall => stall.at <= now).map(stall => stall.at + stall.length - now)
  max(stalled.max() else 0s, @time_per_kb * buffer_kb * fills)
}

pub SlowTerminal is Stdout {
  forward write, flush

  fn write_unbuffered(self, data: [u8], _more_ms: Int) -> Stdout.write_unbuffered {
    time = @time_to_take(data.size)
    if time > 0s and tasks.sleep(time) is not :woke { return :canceled }
    Watcher.add(@now(), data)
    :done
  }
}
