// What the player has to be told, and how several things share one line.
import extra/tui

// `unsaved` holds the whole warning, with its reason.
pub type Notice = paused | too_narrow | too_short | unsaved(Text)

// The first words are the ones that matter, since a narrow terminal cuts off the rest.
fn in_full(notice: Notice, columns: Size) -> Text {
  match notice {
    :paused => " Paused. P carries on, Q quits "
    :too_narrow => "Too narrow: widen the terminal to 80 columns"
    :too_short => "Too short: the terminal needs 24 rows"
    :unsaved(warning) => tui.truncate(warning, columns)
  }
}

table in_brief(notice: Notice) -> Str {
  :paused     => "Paused"
  :too_narrow => "Too narrow"
  :too_short  => "Too short: needs 24"
  :unsaved(_) => "Records not saved"
}

table at_briefest(notice: Notice) -> Str {
  :paused     => "Paused"
  :too_narrow => "Narrow"
  :too_short  => "Short"
  :unsaved(_) => "Not saved"
}

// A notice that's alone is given in full. Several get as many words as there's room for.
pub fn notice_line(notices: [Notice], columns: Size) -> Text {
  if notices is [only] { return in_full(only, columns) }

  brief = notices.map(notice => in_brief(notice)).join(". ")
  with_keys = "{brief}. P carries on, Q quits"
  if notices.has(:paused) and with_keys.size <= columns { return with_keys }
  if brief.size <= columns { brief } else { notices.map(notice => at_briefest(notice)).join(". ") }
}
