// The screen during a chase: a status line, the room, a gauge for the lace and a line of help.
import colors { ColorSupport }
import extra/tui { Frame, Style }
import ./app { Attempt, RoomNumber }
import ./banner { banner_lines, draw_banner }
import ./chase { Chase }
import ./geometry { pixel }
import ./lace { Side, lace_length }
import ./layout { full_rows, put_centered, stopwatch, text_rows }
import ./notices { draw_notices, due_notices }
import ./picture { color }
import ./records { socks_per_room }
import ./scene { draw_scene, lace_color }

const help = "A D throw/let go  W S reel  ←→ swing  ↑↓ aim  Space hop  R retry  Esc menu"
const track_width = 16

// The gauge has a cell for each pixel of the lace, one for the shoe, and a label at each end.
const gauge_width = lace_length / pixel + 17

// How far the hand and the shoe have come.
fn track(chase: Chase) -> Text {
  hand = chase.hand.map(at => at.x * track_width / chase.room.width)
  shoe = chase.shoe.at.x * track_width / chase.room.width
  cells = List.filled_by(track_width, at => {
    if at == shoe { "●" } else if hand is some(reach) and at <= reach { "═" } else { "·" }
  })

  cells.join("")
}

fn sock_tally(chase: Chase) -> Text { "{chase.socks()}/{socks_per_room} socks" }

// What the attempt is for, which ends the status line.
fn goal(attempt: Attempt) -> Text {
  if attempt.chase.mode() is :practice { return "  practice" }
  best = attempt.to_beat else return ""
  "  best {stopwatch(best.milliseconds)}, {best.throws}"
}

fn status_line(attempt: Attempt) -> Text {
  chase = attempt.chase
  time = stopwatch(chase.score().milliseconds).pad_start(7)
  throws = chase.throws.with_noun("throw", "throws").pad_end(9)
  "{chase.room.name}  {track(chase)} {time}  {throws}  {sock_tally(chase)}{goal(attempt)}"
}

fn end_state(chase: Chase, side: Side) -> Text {
  if chase.lead() == side {
    "reels"
  } else if chase.shoe.is_hooked(side) {
    "holds"
  } else {
    "loose"
  }
}

// The whole lace, laid out straight, with a cell for each pixel of it.
fn draw_gauge(edit frame: Frame, row: Int, chase: Chase) {
  lace = chase.shoe.lace
  left = Style { color: color(lace_color(:left)) }
  right = Style { color: color(lace_color(:right)) }

  left_wraps_end = lace.left.wraps.sum(wrap => wrap.length) / pixel
  eyelets = (lace.left.wraps.sum(wrap => wrap.length) + lace.left.free) / pixel
  right_wraps = lace.right.wraps.sum(wrap => wrap.length) / pixel
  cells = lace_length / pixel

  frame.put(max((frame.columns - gauge_width) / 2, 0), row, "A {end_state(chase, :left)} ", left)
  frame.append("§".repeat(left_wraps_end) + "━".repeat(eyelets - left_wraps_end), left)
  frame.append("●", Style { color: :red })
  frame.append("━".repeat(cells - eyelets - right_wraps) + "§".repeat(right_wraps), right)
  frame.append(" {end_state(chase, :right)} D", right)
}

// Notices take the place of the help, so that they cover none of the room.
fn draw_bottom_line(edit frame: Frame, row: Int, attempt: Attempt, save_error: Str?) {
  widest = max(status_line(attempt).char_count(), max(gauge_width, help.char_count()))
  (is_too_narrow, is_too_short) = (frame.columns < widest, frame.rows < full_rows)
  notices = due_notices(is_too_narrow, is_too_short, save_error, attempt.is_paused)
  if notices.is_empty() { put_centered(edit frame, row, help, Style { dim: true }) }
  draw_notices(edit frame, row, notices)
}

pub fn draw_play(
  edit frame: Frame,
  attempt: Attempt,
  room: RoomNumber,
  next_room: RoomNumber?,
  palette: ColorSupport,
  save_error: Str?,
) {
  picture = draw_scene(attempt.chase, frame.columns, Size(max(frame.rows - text_rows, 0)), palette)
  top = max((frame.rows - picture.rows - text_rows) / 2, 0)
  put_centered(edit frame, top, status_line(attempt), Style { bold: true })
  picture.show(edit frame, (frame.columns - picture.columns) / 2, top + 1)
  draw_gauge(edit frame, top + picture.rows + 1, attempt.chase)
  draw_banner(edit frame, top + 1 + picture.rows / 5, banner_lines(attempt, room, next_room))

  // This goes last, so that nothing hides it on a short screen.
  draw_bottom_line(edit frame, min(top + picture.rows + 2, frame.rows - 1), attempt, save_error)
}
