// Each room's fastest escape and fewest throws, which may come from different escapes.
import json { Json }

pub data Score { milliseconds: Size, throws: Size }

pub type Records { pub readonly rooms: Map<Text, Score> = Map() }
  // No record is ever lost, or made worse.
  claim every method { is_no_worse(old self, self) }

pub spec fn is_no_worse(before: Records, after: Records) -> Bool {
  every room, was in before.rooms {
    after.rooms.get(room) is some(now)
      and now.milliseconds <= was.milliseconds
      and now.throws <= was.throws
  }
}

pub Records is Json { is_saved = true }

pub fn Records.new() -> Records { Records {} }

// Whether `after` has the better time and the better count of throws for this room, and is
// otherwise the same as `before`.
pub spec fn has_added(
  before: Records,
  after: Records,
  room: Str,
  milliseconds: Int,
  throws: Int,
) -> Bool {
  now = after.rooms.get(room) else return false
  is_best = match before.rooms.get(room) {
    none => now.milliseconds == milliseconds and now.throws == throws
    some(was) => now.milliseconds == min(was.milliseconds, milliseconds)
      and now.throws == min(was.throws, throws)
  }

  is_best and every other: Text {
    if other != room { after.rooms.get(other) == before.rooms.get(other) }
  }
}

pub fn Records.add(edit self, room: Str, score: Score) {
  claim has_added(old self, self, room, score.milliseconds, score.throws)

  edit best = @rooms.get_or_insert(room, score)
  if score.milliseconds < best.milliseconds { best.milliseconds = score.milliseconds }
  if score.throws < best.throws { best.throws = score.throws }
}

// Whether `merged` has the better of each record from `a` and `b`, and no others.
pub spec fn is_best_of(a: Records, b: Records, merged: Records) -> Bool {
  every room: Text {
    is_better_of(a.rooms.get(room), b.rooms.get(room), merged.rooms.get(room))
  }
}

spec fn is_better_of(a: Score?, b: Score?, best: Score?) -> Bool {
  match (a, b) {
    (some(x), some(y)) => best is some(z)
      and z.milliseconds == min(x.milliseconds, y.milliseconds)
      and z.throws == min(x.throws, y.throws)
    (only, none) | (none, only) => best == only
  }
}

pub fn Records.merge(edit self, other: Records) {
  claim is_best_of(old self, other, self)

  for room, score in other.rooms { @add(room, score) }
}

test "the two records are kept separately, for each room" {
  var records = Records.new()
  records.add("Porch", Score { milliseconds: 9000, throws: 4 })
  records.add("Porch", Score { milliseconds: 7000, throws: 6 })
  records.add("Kitchen", Score { milliseconds: 8000, throws: 2 })
  records.add("Kitchen", Score { milliseconds: 8500, throws: 1 })
  expect records.rooms.get("Porch") == Score { milliseconds: 7000, throws: 4 }
  expect records.rooms.get("Kitchen") == Score { milliseconds: 8000, throws: 1 }
}

test "merging keeps the better of each record, and every room of both" {
  var ours = Records.new(), theirs = Records.new()
  ours.add("Porch", Score { milliseconds: 9000, throws: 4 })
  ours.add("Landing", Score { milliseconds: 5000, throws: 3 })
  theirs.add("Porch", Score { milliseconds: 7000, throws: 6 })
  theirs.add("Kitchen", Score { milliseconds: 8000, throws: 2 })
  ours.merge(theirs)
  expect ours.rooms == Map.of_pairs([
    ("Porch", Score { milliseconds: 7000, throws: 4 }),
    ("Landing", Score { milliseconds: 5000, throws: 3 }),
    ("Kitchen", Score { milliseconds: 8000, throws: 2 }),
  ])
}
