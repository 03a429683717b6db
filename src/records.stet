// Each room's four records, which may come from different escapes.
import json { Json }

pub const socks_per_room = 3

pub type SockCount = Int where 0 <= it <= socks_per_room

// How one escape went.
pub data Score { milliseconds: Size, throws: Size, socks: SockCount = 0 }

// The fastest escape, the fewest throws, the most socks, and the fastest escape with all three.
// Files from before socks have only the first two.
pub data Best {
  milliseconds: Size,
  throws: Size,
  socks: SockCount = 0,
  all_socks_milliseconds: Size? = none,
}

pub type RecordKind = fastest | fewest_throws | most_socks | fastest_with_all_socks

pub type Records { pub readonly rooms: Map<Text, Best> = Map() }
  // No record is ever lost, or made worse.
  claim every method { is_no_worse(old self, self) }

pub spec fn is_no_worse(before: Records, after: Records) -> Bool {
  every room, was in before.rooms {
    after.rooms.get(room) is some(now)
      and now.milliseconds <= was.milliseconds
      and now.throws <= was.throws
      and now.socks >= was.socks
      and if was.all_socks_milliseconds is some(time) {
        now.all_socks_milliseconds is some(new_time) and new_time <= time
      }
  }
}

pub Records is Json { is_saved = true }

pub fn Records.new() -> Records { Records {} }

// Whether `after` has the better of each of this room's records and of one escape, and is otherwise
// the same as `before`. The escape's time only counts for all three socks if it had all three.
pub spec fn has_added(
  before: Records,
  after: Records,
  room: Str,
  milliseconds: Int,
  throws: Int,
  socks: Int,
) -> Bool {
  now = after.rooms.get(room) else return false
  is_best = match before.rooms.get(room) {
    none => now.milliseconds == milliseconds and now.throws == throws and now.socks == socks
    some(was) => now.milliseconds == min(was.milliseconds, milliseconds)
      and now.throws == min(was.throws, throws)
      and now.socks == max(was.socks, socks)
  }

  time_to_beat = before.rooms.get(room)?.all_socks_milliseconds
  is_best_with_all = if socks == 3 {
    now.all_socks_milliseconds is some(time)
      and time == min(time_to_beat else milliseconds, milliseconds)
  } else {
    now.all_socks_milliseconds == time_to_beat
  }

  is_best and is_best_with_all and every other: Text {
    if other != room { after.rooms.get(other) == before.rooms.get(other) }
  }
}

// The records of a room that has had just this escape.
pub fn Score.as_best(self) -> Best {
  all_socks_milliseconds: Size? = if @socks == socks_per_room { @milliseconds } else { none }
  Best { milliseconds: @milliseconds, throws: @throws, socks: @socks, all_socks_milliseconds }
}

// The better of each record.
pub fn Best.combined(self, other: Best) -> Best {
  Best {
    milliseconds: min(@milliseconds, other.milliseconds),
    throws: min(@throws, other.throws),
    socks: max(@socks, other.socks),
    all_socks_milliseconds: match (@all_socks_milliseconds, other.all_socks_milliseconds) {
      (some(ours), some(theirs)) => min(ours, theirs)
      (only, none) | (none, only) => only
    },
  }
}

// The records that this escape improves on. Matching one doesn't count, and a first time with all
// three socks does.
pub fn Best.beaten_by(self, score: Score) -> List<RecordKind> {
  now = @combined(score.as_best())
  var beaten = List<RecordKind>()
  if now.milliseconds != @milliseconds { beaten.push(:fastest) }
  if now.throws != @throws { beaten.push(:fewest_throws) }
  if now.socks != @socks { beaten.push(:most_socks) }
  if now.all_socks_milliseconds != @all_socks_milliseconds { beaten.push(:fastest_with_all_socks) }
  beaten
}

fn Records.improve(edit self, room: Str, offered: Best) {
  claim is_better_of((old @rooms).get(room), offered, @rooms.get(room))
  claim every other: Text {
    if other != room { @rooms.get(other) == (old @rooms).get(other) }
  }

  edit best = @rooms.get_or_insert(room, offered)
  best = best.combined(offered)
}

pub fn Records.add(edit self, room: Str, score: Score) {
  claim has_added(old self, self, room, score.milliseconds, score.throws, score.socks)

  @improve(room, score.as_best())
}

// Whether `merged` has the better of each record from `a` and `b`, and no others.
pub spec fn is_best_of(a: Records, b: Records, merged: Records) -> Bool {
  every room: Text {
    is_better_of(a.rooms.get(room), b.rooms.get(room), merged.rooms.get(room))
  }
}

spec fn is_better_of(a: Best?, b: Best?, best: Best?) -> Bool {
  match (a, b) {
    (some(x), some(y)) => best is some(z)
      and z.milliseconds == min(x.milliseconds, y.milliseconds)
      and z.throws == min(x.throws, y.throws)
      and z.socks == max(x.socks, y.socks)
      and is_faster_of(x.all_socks_milliseconds, y.all_socks_milliseconds, z.all_socks_milliseconds)
    (only, none) | (none, only) => best == only
  }
}

spec fn is_faster_of(a: Size?, b: Size?, best: Size?) -> Bool {
  if a is some(x) and (b is not some(y) or x <= y) { best == a } else { best == b }
}

pub fn Records.merge(edit self, other: Records) {
  claim is_best_of(old self, other, self)

  for room, best in other.rooms {
    invariant every name: Text {
      merged_so_far = if _rest.has(name) { none } else { other.rooms.get(name) }
      is_better_of((old self).rooms.get(name), merged_so_far, @rooms.get(name))
    }

    @improve(room, best)
  }
}

test "time and throws are kept separately, for each room" {
  var records = Records.new()
  records.add("Porch", Score { milliseconds: 9000, throws: 4 })
  records.add("Porch", Score { milliseconds: 7000, throws: 6 })
  records.add("Kitchen", Score { milliseconds: 8000, throws: 2 })
  records.add("Kitchen", Score { milliseconds: 8500, throws: 1 })
  expect records.rooms.get("Porch") == Best { milliseconds: 7000, throws: 4 }
  expect records.rooms.get("Kitchen") == Best { milliseconds: 8000, throws: 1 }
}

test "merging keeps the better of each record, and every room of both" {
  var ours = Records.new(), theirs = Records.new()
  ours.add("Porch", Score { milliseconds: 9000, throws: 4 })
  ours.add("Landing", Score { milliseconds: 5000, throws: 3 })
  theirs.add("Porch", Score { milliseconds: 7000, throws: 6 })
  theirs.add("Kitchen", Score { milliseconds: 8000, throws: 2 })
  ours.merge(theirs)
  expect ours.rooms == Map.of_pairs([
    ("Porch", Best { milliseconds: 7000, throws: 4 }),
    ("Landing", Best { milliseconds: 5000, throws: 3 }),
    ("Kitchen", Best { milliseconds: 8000, throws: 2 }),
  ])
}

test "socks from different escapes don't add up, and only all three set their time" {
  var records = Records.new()
  records.add("Porch", Score { milliseconds: 14_000, throws: 8, socks: 2 })
  records.add("Porch", Score { milliseconds: 9000, throws: 8, socks: 1 })
  expect records.rooms.get("Porch") == Best { milliseconds: 9000, throws: 8, socks: 2 }

  best = Best { milliseconds: 9000, throws: 8, socks: 3, all_socks_milliseconds: 18_000 }
  for (milliseconds, socks) in [(18_000, 3), (12_000, 2), (19_000, 3)] {
    records.add("Porch", Score {
      milliseconds: Size(milliseconds),
      throws: 8,
      socks: SockCount(socks),
    })

    expect records.rooms.get("Porch") == best
  }

  records.add("Porch", Score { milliseconds: 17_000, throws: 8, socks: 3 })
  expect records.rooms.get("Porch") == Best { ..best, all_socks_milliseconds: 17_000 }
}

test "merging two games' records is the same as one game making all their escapes" (
  escapes: List<(Bool, Score)>,
) {
  var ours = Records.new(), theirs = Records.new(), together = Records.new()
  for (is_ours, score) in escapes {
    if is_ours { ours.add("Porch", score) } else { theirs.add("Porch", score) }
    together.add("Porch", score)
  }

  ours.merge(theirs)
  expect ours == together
}
