// What the player has to be told, and how several things share one line.
import extra/tui { Frame, Style }
import ./layout { full_columns, full_rows, put_centered }

// `unsaved` holds the reason why the records couldn't be saved.
pub type Notice = paused | too_narrow | too_short | unsaved(Text)

// The notices that are due, in the order that they're given on either screen.
pub fn due_notices(
  is_too_narrow: Bool,
  is_too_short: Bool,
  save_error: Str?,
  is_paused: Bool = false,
) -> List<Notice> {
  var notices = List<Notice>()
  if is_paused { notices.push(:paused) }
  if is_too_narrow { notices.push(:too_narrow) }
  if is_too_short { notices.push(:too_short) }
  if save_error is some(reason) { notices.push(:unsaved(reason)) }
  notices
}

// The first words are the ones that matter, since a narrow terminal cuts off the rest.
fn in_full(notice: Notice, columns: Size) -> Text {
  match notice {
    :paused => " Paused. P carries on, Q quits "
    :too_narrow => "Too narrow: widen the terminal to {full_columns} columns"
    :too_short => "Too short: the terminal needs {full_rows} rows"
    :unsaved(reason) => tui.truncate("Records not saved: {reason}", columns)
  }
}

table in_brief(notice: Notice) -> Text {
  :paused     => "Paused"
  :too_narrow => "Too narrow"
  :too_short  => "Too short: needs {full_rows}"
  :unsaved(_) => "Records not saved"
}

table at_briefest(notice: Notice) -> Str {
  :paused     => "Paused"
  :too_narrow => "Narrow"
  :too_short  => "Short"
  :unsaved(_) => "Not saved"
}

// A notice that's alone is given in full. Several get as many words as there's room for.
fn notice_line(notices: [Notice], columns: Size) -> Text {
  if notices is [only] { return in_full(only, columns) }

  brief = notices.map(notice => in_brief(notice)).join(". ")
  with_keys = "{brief}. P carries on, Q quits"
  if notices.has(:paused) and with_keys.size <= columns { return with_keys }
  if brief.size <= columns { brief } else { notices.map(notice => at_briefest(notice)).join(". ") }
}

// Takes the whole row, if there are any notices.
pub fn draw_notices(edit frame: Frame, row: Int, notices: [Notice]) {
  if notices.is_empty() { return }
  frame.put(0, row, " ".repeat(frame.columns), Style {})
  put_centered(edit frame, row, notice_line(notices, frame.columns), Style {
    reverse: true,
    bold: true,
  })
}
