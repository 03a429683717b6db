// The title, the rooms with their records, and how to play.
import extra/tui { Frame, Style }
import ./app { App, socks_needed }
import ./house
import ./picture { Picture }
import ./play_screen { draw_notices, put_centered, stopwatch }
import ./records { Best }
import ./sprites

const instructions = [
  "A  D   throw the left or right end at the marked hook, or let it go",
  "W  S   reel in or pay out. It's one lace: the other end does the reverse",
  "←  →   run, or lean into a swing     ↑  ↓   aim at another hook",
  "       wrap the lace around a sock's corner or hook to pick it",
]

const banner_width = 56
const banner_rows = 5

fn banner() -> Picture {
  var picture = Picture.new(banner_width, banner_rows, 0x232744)
  for x in 0..3 { sprites.draw(edit picture, sprites.sleeve, x, 0) }
  sprites.draw(edit picture, sprites.open_hand, 3, 0)
  picture.write(23, 2, "THE RUNAWAY SHOE", 0xffffff)
  picture.write(24, 6, "No gym today!", 0xffb347)
  sprites.draw(edit picture, sprites.shoe[0], 42, 2)
  picture
}

fn record_columns(fastest: Str, fewest: Str, socks: Str, with_all: Str) -> Text {
  "{fastest.pad_start(14)}{fewest.pad_start(15)}{socks.pad_start(12)}{with_all.pad_start(20)}"
}

fn records_text(records: Best?) -> Text {
  best = records else return record_columns("-", "-", "-", "-")
  with_all = best.all_socks_milliseconds.map(time => stopwatch(time)) else "-"
  record_columns(stopwatch(best.milliseconds), "{best.throws}", "{best.socks}", with_all)
}

fn table_row(room: Str, details: Str) -> Text { " {room.pad_end(11)}{details} " }

pub fn draw_menu(edit frame: Frame, app: App, warning: Str?) {
  // On a short screen, the rooms come before the banner.
  has_banner = frame.rows >= 21
  var row = max((frame.rows - 21) / 2, 0)
  if has_banner {
    banner().show(edit frame, (frame.columns - banner_width) / 2, row)
    row += banner_rows + 1
  }

  titles = record_columns("Fastest escape", "Fewest throws", "Most socks", "Fastest with all 3")
  heading = table_row("Room", titles)
  put_centered(edit frame, row, heading, Style { dim: true })

  for number, room in house.rooms {
    needed = socks_needed(app.records, number)
    details = if needed > 0 {
      "  needs {needed.with_noun("more sock", "more socks")} from the house".pad_end(titles.size)
    } else {
      records_text(app.records.rooms.get(room.name))
    }

    line = table_row(room.name, details)
    put_centered(edit frame, row + 1 + number, line, Style { reverse: number == app.selected })
  }

  row += house.rooms.size + 2
  if frame.columns < heading.size { draw_notices(edit frame, row - 1, [:too_narrow]) }

  put_centered(edit frame, row, "↑↓ choose   Enter bolt   T practice   Q quit", Style {
    bold: true,
  })

  for offset, line in instructions { put_centered(edit frame, row + 2 + offset, line.pad_end(72)) }
  if warning is some(text) { draw_notices(edit frame, frame.rows - 1, [:unsaved(text)]) }
}
