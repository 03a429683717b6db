// A slow or stalled terminal never costs the player time or a chase.
import ./testing/fake_terminal
import ./testing/rooms { down_to }
import ./testing/routes { keys_of }
import ./testing/slow_terminal { Lag, Screen, Stall, screens_shown }

with fake_terminal

// The clock starts this long after the program does.
const first_key = 2s

// Has `start` typed in the menu, and then one of the route's keys every 0.3 s, between two frames.
fn timetable(start: Str, route: Str) -> List<(Duration, Text)> {
  var typed: List<(Duration, Text)> = [(1s, start)]
  for number, key in keys_of(route) {
    typed.push((first_key + if number == 0 { 0s } else { 300ms * number + 15ms }, key))
  }

  typed
}

// The time on the status line, if a room is showing.
fn Screen.clock(self) -> Duration? {
  word = try @text.cut('\n').0.words().first_where(word => word.contains("."))
  Duration.from_ms(10 * try word.trim_suffix("s").replace(".", "").to_int())
}

test "the clock and the hand wait while the terminal is stalled" {
  run_as_written()
  set_time_limit(120s)
  stall = Stall { at: first_key + 1.2s, length: each(400ms, 3s, 10s) }
  screens = screens_shown(timetable("\r", "dwwa"), until: 20s, Lag { stalls: [stall] })

  back = screens.filter(screen => screen.at >= stall.at + stall.length)
  for screen in back[..2] {
    expect screen.clock() is some(time) and time <= 1.4s
    expect screen.text.contains("2 throws") and not screen.text.contains("GOTCHA")
  }

  expect back.first_where(screen => screen.text.contains("GOTCHA"))?.clock() == 6.04s
}

test "a terminal that takes 10 kB a second only slows the game" {
  run_as_written()
  lag = Lag { slow_from: first_key + 700ms, time_per_kb: 100ms }
  screens = screens_shown(timetable(down_to("Landing") + "t", "dww"), until: 20s, lag)
  times = screens.filter_map(screen => screen.clock())
  for i in 1..times.size { expect times[i] - times[i - 1] <= 200ms }
  expect times.last() is some(time) and time > 1s
}

type Tenths = Int where 0 <= it <= 60
type MillisecondsPerKb = Int where 0 <= it <= 120

// A stall, and when a key that does nothing is pressed, each in tenths of a second.
data Hitch { at: Tenths, length: Tenths, key_at: Tenths }

test "however the terminal lags, I see every frame of the same chase, and none is hurried" (
  hitches: [Hitch; 3],
  slowness: MillisecondsPerKb,
) {
  run_as_written()
  set_time_limit(120s)
  idle_keys: List<(Duration, Text)> = hitches.map(hitch => (first_key + 100ms * hitch.key_at, "x"))
  lag = Lag {
    stalls: hitches.map(hitch => Stall {
      at: first_key + 100ms * hitch.at,
      length: 100ms * hitch.length,
    }),
    slow_from: first_key,
    time_per_kb: 1ms * slowness,
  }

  screens = screens_shown(idle_keys + timetable(down_to("Landing") + "\r", "d"), until: 5m, lag)
  frames = screens.filter_map(screen => screen.clock().map(time => (screen.at, time)))
  for i, (at, time) in frames {
    if i > 0 { expect time - frames[i - 1].1 <= 30ms }

    // A late frame can be followed closely by the next, but no more than that is made up.
    expect frames[..i].all(((earlier, was)) => time - was <= at - earlier + 60ms)
  }

  expect screens.first_where(screen => screen.text.contains("GOTCHA"))?.clock() == 2.72s
}
