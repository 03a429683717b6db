// Each room's fastest escape and fewest throws, which may come from different escapes.
import json { Json }

pub data Score { milliseconds: Size, throws: Size }

pub type Records { pub readonly rooms: Map<Text, Score> = Map() }
  // No record is ever lost, or made worse.
  claim every method {
    every room, was in old @rooms {
      @rooms.get(room) is some(now)
        and now.milliseconds <= was.milliseconds
        and now.throws <= was.throws
    }
  }

pub Records is Json { is_saved = true }

pub fn Records.new() -> Records { Records {} }

pub fn Records.add(edit self, room: Str, score: Score) {
  claim @rooms.get(room) == match (old @rooms).get(room) {
    none => score
    some(was) => Score {
      milliseconds: min(was.milliseconds, score.milliseconds),
      throws: min(was.throws, score.throws),
    }
  }

  claim every other: Text {
    if other != room { @rooms.get(other) == (old @rooms).get(other) }
  }

  edit best = @rooms.get_or_insert(room, score)
  if score.milliseconds < best.milliseconds { best.milliseconds = score.milliseconds }
  if score.throws < best.throws { best.throws = score.throws }
}

test "the two records are kept separately, for each room" {
  var records = Records.new()
  records.add("Porch", Score { milliseconds: 9000, throws: 4 })
  records.add("Porch", Score { milliseconds: 7000, throws: 6 })
  records.add("Kitchen", Score { milliseconds: 8000, throws: 2 })
  records.add("Kitchen", Score { milliseconds: 8500, throws: 1 })
  expect records.rooms.get("Porch") == Score { milliseconds: 7000, throws: 4 }
  expect records.rooms.get("Kitchen") == Score { milliseconds: 8000, throws: 1 }
}
