// Keys do nothing with Alt, which a terminal sends as an Esc just before the key.
import ./testing/fake_terminal
import ./testing/rooms { down_to }
import ./testing/slow_terminal { Screen, screens_shown }

with fake_terminal

fn screen_at(screens: [Screen], time: Duration) -> Text {
  screens.last_where(screen => screen.at <= time)?.text else panic("nothing has been drawn")
}

fn alt(key: Str) -> Text { "\x1b{key}" }

test "a slip onto Alt does nothing in a practice, in a pause or in the menu" {
  run_as_written()
  screens = screens_shown(
    typed: [
      (1s, down_to("Landing") + "t"),
      (2s, "d"),
      (2.315s, "w"),
      (2.615s, "w"),
      (2.7s, alt("d")),
      (2.8s, alt(" ")),
      (2.9s, alt("\r")),
      (3s, alt("q")),
      (4s, "p"),
      (4.5s, alt("d")),
      (5s, "\x1b"),
      (6s, alt("t")),
      (7s, alt("\r")),
      (8s, alt("q")),
    ],
    until: 9s,
  )

  picked = screens.first_where(screen => screen.text.contains("1/3 socks"))?.text else ""
  expect picked.contains("1.38s  1 throw    1/3 socks  practice") and not picked.contains("Paused")
  expect screen_at(screens, 4.9s).contains("Paused")

  menu = screen_at(screens, 5.5s)
  expect menu.contains("Fastest escape") and screen_at(screens, 8.9s) == menu
}

test "Alt with any letter, Space or Enter changes no screen, wherever it's pressed" {
  run_as_written()
  set_time_limit(120s)

  // The menu, and then a room: before the clock starts, in a chase, a practice and a pause, and
  // after a grab.
  (start, from) = each<(Text, Duration)>(
    ("", 2s),
    ("\r", 2s),
    ("\rd", 2s),
    ("td", 2s),
    ("\rdp", 2s),
    (down_to("Landing") + "\rd", 4s),
  )
  letters = "abcdefghijklmnopqrstuvwxyz"
  keys = "{letters}{letters.upper_ascii()} \r".char_list()
  slips = List.filled_by(keys.size, i => (from + 60ms * i + 5ms, alt("{keys[i]}")))

  typed: List<(Duration, Text)> = [(1s, start)]
  expected = screens_shown(typed, until: 8s).map(screen => screen.text)
  expect screens_shown(typed + slips, until: 8s).map(screen => screen.text) == expected
}

test "what comes within 0.05 s of an Esc is part of the same key, and nothing later is" {
  run_as_written()
  gap = each(0ms, 40ms, 60ms)
  screens = screens_shown([(1s, "t"), (2s, "\x1b"), (2s + gap, each("d", "[C"))], until: 3s)
  expect screen_at(screens, 3s).contains("Fastest escape") == (gap > 50ms)
}
