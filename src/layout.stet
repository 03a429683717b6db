// What both screens share: the size that they're made for, and how they set out text.
import extra/tui { Frame, Style }
import ./scene { scene_rows }

// The rows around a room, which are the status line, the gauge and the bottom line.
pub const text_rows = 3

// Every screen fits in a terminal of this size, so it's what the notices ask for.
pub const full_columns = 80
pub const full_rows = scene_rows + text_rows

pub fn stopwatch(milliseconds: Size) -> Text {
  "{milliseconds / 1000}.{(milliseconds / 10 % 100).zero_pad(2)}s"
}

pub fn put_centered(edit frame: Frame, row: Int, text: Str, style: Style = Style {}) {
  frame.put(max((frame.columns - text.char_count()) / 2, 0), row, text, style)
}
