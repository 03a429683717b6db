// Makes and undoes wraps as the shoe moves.
//
// The lace runs straight from its pivot to the shoe. It meets a snag when the shoe crosses the line
// that runs from the pivot through the snag, somewhere beyond it. It leaves the snag again when the
// shoe crosses back over the very same line, which the wrap remembers.
import ./geometry { Point, pixel, span }
import ./lace { End, Lace, Length, Side, Turn, Wrap, continues, has_same_hooks, share }

// Something that a lace can bend around: a corner of furniture, or a hook.
pub data Snag { at: Point, is_hook: Bool = false }

// A hook that's this close to the shoe is brushed aside. Winding around it would stop a swing dead.
const brush_distance = 4 * pixel

// A move is divided into this many instants, to put its events in order.
const instants = 1 << 24

pub data Move { from: Point, to: Point }

data Crossing { instant: Int, turn: Turn }

// Whether the shoe goes around `center` in the direction `turn`, past the ray along `heading`.
spec fn swings_past(move: Move, center: Point, heading: (Int, Int), turn: Turn) -> Bool {
  opaque

  (from_x, from_y) = (move.from.x - center.x, move.from.y - center.y)
  (to_x, to_y) = (move.to.x - center.x, move.to.y - center.y)
  before = heading.0 * from_y - heading.1 * from_x
  after = heading.0 * to_y - heading.1 * to_x
  sweep = from_x * to_y - from_y * to_x
  match turn {
    :clockwise => before < 0 <= after and sweep > 0
    :counterclockwise => after < 0 <= before and sweep < 0
  }
}

// Whether the move sweeps this end's free part onto the snag, which it doesn't brush aside.
spec fn meets(end: End, move: Move, snag: Snag, turn: Turn) -> Bool {
  pivot = end.pivot() else return false
  swings_past(move, snag.at, (snag.at.x - pivot.x, snag.at.y - pivot.y), turn)
    and not (snag.is_hook and span(snag.at, move.to) < 4 * pixel)
}

// Whether the move goes once more around the newest wrap, the same way as before.
spec fn laps(end: End, move: Move) -> Bool {
  end.wraps.last() is some(wrap)
    and swings_past(move, wrap.at, (wrap.heading.x, wrap.heading.y), wrap.turn)
}

// Whether the move goes back over the line where the newest wrap was made.
spec fn unwinds(end: End, move: Move) -> Bool {
  wrap = end.wraps.last() else return false
  back: Turn = if wrap.turn is :clockwise { :counterclockwise } else { :clockwise }
  swings_past(move, wrap.at, (wrap.heading.x, wrap.heading.y), back)
}

// Whether the move gives this end a reason to make this wrap.
spec fn makes(end: End, move: Move, snags: [Snag], at: Point, heading: Point, turn: Turn) -> Bool {
  is_lap = end.wraps.last() is some(last)
    and at == last.at
    and heading == last.heading
    and turn == last.turn
    and laps(end, move)
  is_lap
    or (end.pivot() is some(pivot)
      and heading.x == at.x - pivot.x
      and heading.y == at.y - pivot.y
      and any snag in snags { snag.at == at and meets(end, move, snag, turn) })
}

// Whether the move gives this end no reason to make or undo a wrap.
spec fn is_uneventful(end: End, move: Move, snags: [Snag]) -> Bool {
  not unwinds(end, move) and not laps(end, move) and every snag in snags {
    not meets(end, move, snag, :clockwise) and not meets(end, move, snag, :counterclockwise)
  }
}

// When and which way the move crosses the ray that leaves `origin` along `heading`. A point on the
// ray counts as clockwise of it, so that crossings always alternate.
fn Move.crossing(self, origin: Point, heading: Point) -> Crossing? {
  claim (result?.turn == :clockwise)
    == swings_past(self, origin, (heading.x, heading.y), :clockwise)
  claim (result?.turn == :counterclockwise)
    == swings_past(self, origin, (heading.x, heading.y), :counterclockwise)
  claim if result is some(found) { found.instant >= 0 }

  before = heading.cross(@from.minus(origin))
  after = heading.cross(@to.minus(origin))
  if (before >= 0) == (after >= 0) { return none }

  is_beyond_origin = @from.minus(origin).cross(@to.minus(@from)).sign() == (after - before).sign()
  if not is_beyond_origin { return none }

  Crossing {
    instant: before.abs() * instants / (after - before).abs(),
    turn: if after >= 0 { :clockwise } else { :counterclockwise },
  }
}

// The lace meets or leaves the snag that's `at`, which is `distance` from the pivot.
data Contact { at: Point, heading: Point, distance: Size, crossing: Crossing, is_leaving: Bool }

spec fn is_real(contact: Contact, end: End, move: Move, snags: [Snag]) -> Bool {
  if contact.is_leaving { return unwinds(end, move) }
  makes(end, move, snags, contact.at, contact.heading, contact.crossing.turn)
    and end.pivot() is some(pivot)
    and contact.distance == span(contact.at, pivot)
}

// Returns the earliest contact from the instant `since` on, with a snag that isn't `done`. Snags in
// a straight line are met at the same instant, and then the one nearest to the pivot goes first.
fn next_contact(end: End, move: Move, snags: [Snag], since: Int, done: [Point]) -> Contact? {
  claim if result is some(contact) { is_real(contact, end, move, snags) }
  claim if since == 0 and done.is_empty() { (result is none) == is_uneventful(end, move, snags) }

  pivot = try end.pivot()
  var contacts = List<Contact>()

  // Crossing the newest wrap's line in the direction of its turn is another lap of the same hook.
  if end.wraps.last() is some(wrap) and move.crossing(pivot, wrap.heading) is some(crossing) {
    is_leaving = crossing.turn != wrap.turn
    contacts.push(Contact { at: pivot, heading: wrap.heading, distance: 0, crossing, is_leaving })
  }

  for at, snag in snags {
    invariant every contact in contacts {
      is_real(contact, end, move, snags) and contact.crossing.instant >= 0
    }

    invariant contacts.is_empty() == is_uneventful(end, move, snags[..at])

    heading = snag.at.minus(pivot)
    crossing = move.crossing(snag.at, heading) else continue
    if snag.is_hook and snag.at.distance(move.to) < brush_distance { continue }
    contacts.push(Contact {
      at: snag.at,
      heading,
      distance: heading.length(),
      crossing,
      is_leaving: false,
    })
  }

  contacts.retain(contact => contact.crossing.instant >= since and not done.has(contact.at))
  contacts.min_by(contact => (contact.crossing.instant, contact.distance))
}

// Updates one end's wraps for a short, straight move of the shoe. Returns false if there isn't
// enough lace to go around something, and then the lace is only partly updated.
pub fn follow(edit lace: Lace, side: Side, move: Move, snags: [Snag]) -> Bool {
  claim continues(old lace, lace) and has_same_hooks(old lace, lace)
  claim share(lace.end(side)) == share((old lace).end(side))
  claim lace.end(side.other()) == (old lace).end(side.other())

  // A wrap is only made where the lace meets a snag, and only undone by a move back over its line.
  claim before Lace.wrap(now, which, wrap) {
    makes(now.end(which), move, snags, wrap.at, wrap.heading, wrap.turn)
  }

  claim before Lace.unwrap(now, which) { unwinds(now.end(which), move) }

  // A move that should make or undo a wrap isn't ignored.
  claim if result and not is_uneventful((old lace).end(side), move, snags) {
    Lace.wrap called or Lace.unwrap called
  }

  var since = 0, done = List<Point>()
  while next_contact(lace.end(side), move, snags, since, done) is some(contact) {
    invariant Lace.wrap called
      or Lace.unwrap called
      or (since == 0 and done.is_empty() and lace.end(side) == (old lace).end(side))

    if contact.is_leaving {
      _ = lace.unwrap(side)
    } else {
      if contact.distance > lace.end(side).free { return false }
      lace.wrap(side, Wrap {
        at: contact.at,
        heading: contact.heading,
        turn: contact.crossing.turn,
        length: Length(contact.distance),
      })
    }

    since = contact.crossing.instant
    done.push(contact.at)
  }

  true
}
