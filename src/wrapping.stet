// Makes and undoes wraps as the shoe moves.
//
// The lace runs straight from its pivot to the shoe. It meets a snag when the shoe crosses the line
// that runs from the pivot through the snag, somewhere beyond it. It leaves the snag again when the
// shoe crosses back over the very same line, which the wrap remembers.
import ./geometry { Point, pixel }
import ./lace { End, Lace, Length, Side, Turn, Wrap, continues, has_same_hooks }

// Something that a lace can bend around: a corner of furniture, or a hook.
pub data Snag { at: Point, is_hook: Bool = false }

// A hook that's this close to the shoe is brushed aside. Winding around it would stop a swing dead.
const brush_distance = 4 * pixel

// A move is divided into this many instants, to put its events in order.
const instants = 1 << 24

pub data Move { from: Point, to: Point }

data Crossing { instant: Int, turn: Turn }

// When and which way the move crosses the ray that leaves `origin` along `heading`. A point on the
// ray counts as clockwise of it, so that crossings always alternate.
fn Move.crossing(self, origin: Point, heading: Point) -> Crossing? {
  before = heading.cross(@from.minus(origin))
  after = heading.cross(@to.minus(origin))
  if (before >= 0) == (after >= 0) { return none }

  is_beyond_origin = @from.minus(origin).cross(@to.minus(@from)).sign() == (after - before).sign()
  if not is_beyond_origin { return none }

  Crossing {
    instant: before.abs() * instants / (after - before).abs(),
    turn: if after >= 0 { :clockwise } else { :counterclockwise },
  }
}

// The lace meets or leaves the snag that's `at`, which is `distance` from the pivot.
data Contact { at: Point, heading: Point, distance: Size, crossing: Crossing, is_leaving: Bool }

// Returns the earliest contact from the instant `since` on, with a snag that isn't `done`. Snags in
// a straight line are met at the same instant, and then the one nearest to the pivot goes first.
fn next_contact(end: End, move: Move, snags: [Snag], since: Int, done: [Point]) -> Contact? {
  pivot = try end.pivot()
  var contacts = List<Contact>()

  // Crossing the newest wrap's line in the direction of its turn is another lap of the same hook.
  if end.wraps.last() is some(wrap) and move.crossing(pivot, wrap.heading) is some(crossing) {
    is_leaving = crossing.turn != wrap.turn
    contacts.push(Contact { at: pivot, heading: wrap.heading, distance: 0, crossing, is_leaving })
  }

  for snag in snags {
    heading = snag.at.minus(pivot)
    crossing = move.crossing(snag.at, heading) else continue
    if snag.is_hook and snag.at.distance(move.to) < brush_distance { continue }
    contacts.push(Contact {
      at: snag.at,
      heading,
      distance: heading.length(),
      crossing,
      is_leaving: false,
    })
  }

  contacts.retain(contact => contact.crossing.instant >= since and not done.has(contact.at))
  contacts.min_by(contact => (contact.crossing.instant, contact.distance))
}

// Updates one end's wraps for a short, straight move of the shoe. Returns false if there isn't
// enough lace to go around something, and then the lace is only partly updated.
pub fn follow(edit lace: Lace, side: Side, move: Move, snags: [Snag]) -> Bool {
  claim continues(old lace, lace) and has_same_hooks(old lace, lace)
  claim lace.end(side.other()) == (old lace).end(side.other())

  var since = 0, done = List<Point>()
  while next_contact(lace.end(side), move, snags, since, done) is some(contact) {
    if contact.is_leaving {
      _ = lace.unwrap(side)
    } else {
      if contact.distance > lace.end(side).free { return false }
      lace.wrap(side, Wrap {
        at: contact.at,
        heading: contact.heading,
        turn: contact.crossing.turn,
        length: Length(contact.distance),
      })
    }

    since = contact.crossing.instant
    done.push(contact.at)
  }

  true
}
