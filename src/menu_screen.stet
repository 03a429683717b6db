// The title, the rooms with their records, and how to play.
import extra/tui { Frame, Style }
import ./app { App, RoomNumber, socks_needed }
import ./house
import ./layout { put_centered, stopwatch }
import ./notices { Notice, draw_notices, due_notices }
import ./picture { Picture }
import ./records { Best, Records }
import ./sprites

const menu_keys = "↑↓ choose   Enter bolt   T practice   Q quit"

const instructions = [
  "A  D   throw the left or right end at the marked hook, or let it go",
  "W  S   reel in or pay out. It's one lace: the other end does the reverse",
  "←  →   run, or lean into a swing     ↑  ↓   aim at another hook",
  "       wrap the lace around a sock's corner or hook to pick it",
]

const instructions_width = instructions.map(line => line.char_count()).max() else 0

// The menu's keys, a blank row and the instructions.
const help_rows = 2 + instructions.size

const title_width = 56
const title_rows = 5

fn title_picture() -> Picture {
  var picture = Picture.new(title_width, title_rows, 0x232744)
  for x in 0..3 { sprites.draw(edit picture, sprites.sleeve, x, 0) }
  sprites.draw(edit picture, sprites.open_hand, 3, 0)
  picture.write(23, 2, "THE RUNAWAY SHOE", 0xffffff)
  picture.write(24, 6, "No gym today!", 0xffb347)
  sprites.draw(edit picture, sprites.shoe[0], 42, 2)
  picture
}

fn record_columns(fastest: Str, fewest: Str, socks: Str, with_all: Str) -> Text {
  "{fastest.pad_start(14)}{fewest.pad_start(15)}{socks.pad_start(12)}{with_all.pad_start(20)}"
}

fn records_text(records: Best?) -> Text {
  best = records else return record_columns("-", "-", "-", "-")
  with_all = best.all_socks_milliseconds.map(time => stopwatch(time)) else "-"
  record_columns(stopwatch(best.milliseconds), "{best.throws}", "{best.socks}", with_all)
}

fn table_row(room: Str, details: Str) -> Text { " {room.pad_end(11)}{details} " }

const record_headings =
  record_columns("Fastest escape", "Fewest throws", "Most socks", "Fastest with all 3")

const heading = table_row("Room", record_headings)
const table_rows = 1 + house.rooms.size

// There's a blank row above the table, and a row for notices below it.
const menu_rows = title_rows + 1 + table_rows + 1 + help_rows

fn room_row(records: Records, number: RoomNumber) -> Text {
  (name, needed) = (house.rooms[number].name, socks_needed(records, number))
  details = if needed > 0 {
    "  needs {needed.with_noun("more sock", "more socks")} from the house".pad_end(
      record_headings.size
    )
  } else {
    records_text(records.rooms.get(name))
  }

  table_row(name, details)
}

// With too few rows for the whole table, it shows the rooms around the selected one.
fn draw_table(edit frame: Frame, top: Int, rows: Int, app: App) {
  heading_rows = if rows > 1 { 1 } else { 0 }
  if heading_rows > 0 { put_centered(edit frame, top, heading, Style { dim: true }) }

  shown = rows - heading_rows
  first = (app.selected - shown / 2).clamp(0, house.rooms.size - shown)
  for number in first..first + shown {
    style = Style { reverse: number == app.selected }
    put_centered(
      edit frame,
      top + heading_rows + number - first,
      room_row(app.records, number),
      style,
    )
  }
}

// The instructions are centered as one block, so that their columns line up.
fn draw_help(edit frame: Frame, top: Int) {
  put_centered(edit frame, top, menu_keys, Style { bold: true })
  for offset, line in instructions {
    put_centered(edit frame, top + 2 + offset, line.pad_end(instructions_width))
  }
}

// Only the table has to fit. A notice needs a row too, so it can itself make the screen too short.
fn menu_notices(columns: Size, rows: Size, save_error: Str?) -> List<Notice> {
  is_too_narrow = columns < heading.size
  notice_rows = if is_too_narrow or save_error is not none { 1 } else { 0 }
  due_notices(is_too_narrow, is_too_short: rows < table_rows + notice_rows, save_error)
}

// Notices about the table go just below it, and the one about saving goes on the bottom line. On a
// short screen, they share a row.
fn draw_menu_notices(edit frame: Frame, below_table: Int, notices: [Notice]) {
  bottom = frame.rows - 1
  for row in below_table..=bottom {
    here = notices.filter(notice => row == if notice is :unsaved(_) { bottom } else { below_table })
    draw_notices(edit frame, row, here)
  }
}

// A short screen loses the title first, then the help, and then rows of the table.
pub fn draw_menu(edit frame: Frame, app: App, save_error: Str?) {
  var top = max((frame.rows - menu_rows) / 2, 0)
  if frame.rows >= menu_rows {
    title_picture().show(edit frame, (frame.columns - title_width) / 2, top)
    top += title_rows + 1
  }

  notices = menu_notices(frame.columns, frame.rows, save_error)
  rows = if notices.has(:too_short) { max(frame.rows - 1, 0) } else { table_rows }
  draw_table(edit frame, top, rows, app)
  draw_help(edit frame, top + rows + 1)
  draw_menu_notices(edit frame, top + rows, notices)
}
