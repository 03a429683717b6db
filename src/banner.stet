// The banner that's shown over the room when a chase has ended.
import extra/tui { Frame, Style }
import ./app { Attempt, RoomNumber }
import ./house
import ./layout { put_centered, stopwatch }
import ./records { RecordKind }

table praise_for(beaten: RecordKind) -> Str {
  :fastest                => "Your fastest escape yet"
  :fewest_throws          => "Your fewest throws yet"
  :most_socks             => "Your most socks yet"
  :fastest_with_all_socks => "Your fastest yet with all three socks"
}

fn destination(next_room: RoomNumber?) -> Text {
  number = next_room else return "the menu"
  if number == house.garden_number { "the Garden" } else { "the next room" }
}

fn escape_lines(attempt: Attempt, room: RoomNumber, next_room: RoomNumber?) -> List<Text> {
  score = attempt.chase.score()
  headline = if house.leads_outside(room) { "FREE! No gym class today." } else { "ESCAPED!" }
  throws = score.throws.with_noun("throw", "throws")
  socks = score.socks.with_noun("sock", "socks")

  var lines: List<Text> = [headline, "{stopwatch(score.milliseconds)}, {throws} and {socks}"]
  if attempt.chase.mode() is :practice { lines.push("That was only a practice") }
  if attempt.to_beat is some(best) {
    for kind in best.beaten_by(score) { lines.push(praise_for(kind)) }
  }

  lines.push("Enter for {destination(next_room)}, R to retry")
  lines
}

// There are none until the chase is over.
pub fn banner_lines(attempt: Attempt, room: RoomNumber, next_room: RoomNumber?) -> List<Text> {
  match attempt.chase.status {
    :ready | :running => []
    :soaked => ["SPLOSH! Nobody runs far with a wet sole.", "Enter tries again"]
    :grabbed => ["GOTCHA! It's off to gym class.", "Enter tries again"]
    :escaped => escape_lines(attempt, room, next_room)
  }
}

pub fn draw_banner(edit frame: Frame, first_row: Int, lines: [Text]) {
  width = (lines.map(line => line.char_count()).max() else return) + 4
  style = Style { reverse: true }
  for row in 0..lines.size + 2 {
    put_centered(edit frame, first_row + row, " ".repeat(width), style)
  }

  for row, line in lines {
    put_centered(edit frame, first_row + row + 1, line, Style { ..style, bold: row == 0 })
  }
}
