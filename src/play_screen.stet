// The screen during a chase: a status line, the room, a gauge for the lace and a line of help.
import extra/tui { Frame, Style }
import ./app { App }
import ./chase { Chase, tick_time }
import ./geometry { pixel }
import ./lace { Side, lace_length }
import ./picture { color }
import ./scene { draw_scene, lace_color }

const help = "A D throw/let go  W S reel  ←→ swing  ↑↓ aim  Space hop  R retry  P pause"
const track_width = 20

pub fn stopwatch(ticks: Size) -> Text {
  hundredths = (tick_time * ticks).ms() / 10
  "{hundredths / 100}.{(hundredths % 100).zero_pad(2)}s"
}

pub fn put_centered(edit frame: Frame, row: Int, text: Str, style: Style = Style {}) {
  frame.put(max((frame.columns - text.char_count()) / 2, 0), row, text, style)
}

// How far the hand and the shoe have come.
fn track(chase: Chase) -> Text {
  hand = chase.hand.x * track_width / chase.room.width
  shoe = chase.shoe.at.x * track_width / chase.room.width
  List
    .filled_by(track_width, at => if at == shoe { "●" } else if at <= hand { "═" } else { "·" })
    .join("")
}

fn status_line(app: App) -> Text {
  chase = app.chase
  throws = chase.throws.with_noun("throw", "throws")
  "{chase.room.name}  {track(chase)} {stopwatch(chase.ticks).pad_start(7)}  {throws.pad_end(9)}"
}

fn end_state(chase: Chase, side: Side) -> Text {
  if chase.lead() == side {
    "reels"
  } else if chase.shoe.is_hooked(side) {
    "holds"
  } else {
    "loose"
  }
}

// The whole lace, laid out straight, with a cell for each pixel of it.
fn draw_gauge(edit frame: Frame, row: Int, chase: Chase) {
  lace = chase.shoe.lace
  left = Style { color: color(lace_color(:left)) }
  right = Style { color: color(lace_color(:right)) }

  left_wraps_end = lace.left.wraps.sum(wrap => wrap.length) / pixel
  eyelets = (lace.left.wraps.sum(wrap => wrap.length) + lace.left.free) / pixel
  right_wraps = lace.right.wraps.sum(wrap => wrap.length) / pixel
  cells = lace_length / pixel

  frame.put(max((frame.columns - cells - 17) / 2, 0), row, "A {end_state(chase, :left)} ", left)
  frame.append("§".repeat(left_wraps_end) + "━".repeat(eyelets - left_wraps_end), left)
  frame.append("●", Style { color: :red })
  frame.append("━".repeat(cells - eyelets - right_wraps) + "§".repeat(right_wraps), right)
  frame.append(" {end_state(chase, :right)} D", right)
}

fn banner(app: App) -> List<Text> {
  if app.is_paused { return ["Paused", "P carries on"] }

  match app.chase.status {
    :ready | :running => []
    :soaked => ["SPLOSH! Nobody runs far with a wet sole.", "Enter tries again"]
    :grabbed => ["GOTCHA! It's off to gym class.", "Enter tries again"]
    :escaped => ["ESCAPED!", "Enter plays again"]
  }
}

fn draw_banner(edit frame: Frame, first_row: Int, lines: [Text]) {
  width = (lines.map(line => line.char_count()).max() else return) + 4
  style = Style { reverse: true }
  for row in 0..lines.size + 2 {
    put_centered(edit frame, first_row + row, " ".repeat(width), style)
  }

  for row, line in lines {
    put_centered(edit frame, first_row + row + 1, line, Style { ..style, bold: row == 0 })
  }
}

pub fn draw_play(edit frame: Frame, app: App) {
  picture = draw_scene(app.chase, frame.columns, Size(max(frame.rows - 3, 0)))
  top = max((frame.rows - picture.rows - 3) / 2, 0)
  put_centered(edit frame, top, status_line(app), Style { bold: true })
  picture.show(edit frame, (frame.columns - picture.columns) / 2, top + 1)
  draw_gauge(edit frame, top + picture.rows + 1, app.chase)
  put_centered(edit frame, top + picture.rows + 2, help, Style { dim: true })
  draw_banner(edit frame, top + 1 + picture.rows / 5, banner(app))
}
