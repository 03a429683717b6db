// How the shoe runs, falls and swings. Time goes in ticks of 10 ms, so a speed of 100 is one pixel
// a second, and an acceleration of 1 is one pixel a second each second.
import ./geometry { Disc, Point, nearest_within, pixel, span }
import ./lace { End, Lace, Length, Side, continues, has_same_hooks, lace_length, share }
import ./room { Room }
import ./throwing { ThrowPath, is_first_hook }
import ./wrapping { Move, follow }

// The shoe collides as a ball.
pub const radius = 2 * pixel

// How far a taut lace may squeeze it into something.
const squeeze = pixel / 20

// This much of each end stays outside the eyelets, however far the other is paid out.
const shortest_end = 4 * pixel

const gravity = 70
const run_speed = 2400
const grip = 160
const swing_push = 26
const hop_speed = 3100
const reel_speed = 3000
const top_speed = 11_000

// The lace and the furniture get this many turns to agree on where the shoe goes.
const settling_rounds = 8

pub table Lean | sign: Int {
  backward     | -1
  upright      | 0
  forward      | 1
}

pub type Shoe {
  pub readonly at: Point,
  pub readonly velocity: Point = Point { x: 0, y: 0 },
  pub readonly lace: Lace = Lace.new(),
}
  // The lace never stretches: the shoe is never farther from a pivot than that end's free length.
  claim if @lace.left.pivot() is some(pivot) { @at.distance(pivot) <= @lace.left.free }
  claim if @lace.right.pivot() is some(pivot) { @at.distance(pivot) <= @lace.right.free }

  // Neither end is ever lost through the eyelets.
  claim share(@lace.left) >= 4 * pixel and share(@lace.right) >= 4 * pixel

  // Only reeling and throwing slide the lace through them.
  claim every pub method except [throw, reel_in] { share(@lace.left) == share(old @lace.left) }

  // It only moves a short way, and keeps the wraps that both ends got by following it there.
  claim every method {
    if @at != old @at {
      span(@at, old @at) <= 2 * pixel
        and follow never returned false
        and has_followed(:left, @lace.left, @at)
        and has_followed(:right, @lace.right, @at)
    }
  }

  // It keeps one lace, so the order of that lace's wraps holds from each move to the next.
  claim every pub method { continues(old @lace, @lace) }

  // A hook stays held until it's let go.
  claim every pub method except [throw, let_go] { has_same_hooks(old @lace, @lace) }

// Whether `end` is just what came of following the shoe to `at`.
spec fn has_followed(side: Side, end: End, at: Point) -> Bool {
  any follow(lace, which, move, _) returned _ {
    which == side and move.to == at and lace.end(side) == end
  }
}

pub fn Shoe.new(at: Point) -> Shoe { Shoe { at } }

// Where this end lets the shoe go, or none if it's loose.
fn leash(end: End) -> Disc? { end.pivot().map(center => Disc { center, radius: end.free }) }

fn is_within_leashes(lace: Lace, at: Point) -> Bool {
  Side.all.all(side => leash(lace.end(side)) is not some(disc) or disc.has(at))
}

pub fn Shoe.is_hooked(self, side: Side) -> Bool { @lace.end(side).hook is not none }

pub fn Shoe.is_standing(self, room: Room) -> Bool {
  probe = Point { x: @at.x, y: @at.y + squeeze }
  room.push_clear(probe, radius).y < @at.y + squeeze / 2
}

// How much of an end could slide through the eyelets without moving the shoe.
fn slack(end: End, at: Point) -> Length {
  in_use = end.pivot().map(pivot => at.distance(pivot)) else 0
  Length(max(end.free - max(in_use, shortest_end), 0))
}

// The lace that an end can't give up: its wraps, and enough to get from the last of them to the
// shoe. That's at least four pixels, if it has them.
pub spec fn needed(end: End, at: Point) -> Int {
  hanging_by = if end.pivot() is some(pivot) { span(at, pivot) } else { 0 }
  share(end) - end.free + min(end.free, max(hanging_by, 4 * pixel))
}

// Whether `caught` is what a throw from the shoe comes to first, among all the room's hooks and
// furniture, with all the lace that the other end doesn't need.
pub spec fn is_catch(caught: Point?, shoe: Shoe, side: Side, toward: Point, room: Room) -> Bool {
  reach = lace_length - needed(shoe.lace.end(side.other()), shoe.at)
  is_first_hook(caught, shoe.at, toward, reach, room.hooks, room.furniture)
}

// How far a loose end can be thrown. A throw drags the other end's slack along with it.
pub fn Shoe.reach(self, side: Side) -> Int {
  @lace.end(side).free + slack(@lace.end(side.other()), @at)
}

// The hook that a loose end would catch.
pub fn Shoe.would_catch(self, side: Side, toward: Point, room: Room) -> Point? {
  claim if not @is_hooked(side) { is_catch(result, self, side, toward, room) }

  ThrowPath { from: @at, toward, reach: @reach(side) }.first_hook(room.hooks, room.furniture)
}

// Throws a loose end, and returns the hook that it caught. It's pulled taut at once, and the other
// end gets the rest of the lace.
pub fn Shoe.throw(edit self, side: Side, toward: Point, room: Room) -> Point? {
  require not @is_hooked(side)
  claim result == (old self).would_catch(side, toward, room)
  claim is_catch(result, old self, side, toward, room)
  claim @lace.end(side).hook == result
  claim @lace.end(side.other()).hook == (old @lace).end(side.other()).hook

  // A catch leaves the end taut, and a miss changes nothing.
  claim match result {
    some(hook) => @lace.end(side).free == max(span(@at, hook), 4 * pixel)
    none => identical(self, old self)
  }

  hook = try @would_catch(side, toward, room)
  @lace.pay_out(side, slack(@lace.end(side.other()), @at))
  @lace.attach(side, hook)
  @lace.pay_out(side.other(), slack(@lace.end(side), @at))
  hook
}

pub fn Shoe.let_go(edit self, side: Side) {
  claim not @is_hooked(side) and @lace.end(side.other()) == (old @lace).end(side.other())

  @lace.let_go(side)
}

pub fn Shoe.hop(edit self, room: Room) {
  if @is_standing(room) { @velocity.y = -hop_speed }
}

// The shoe stays where it is, or goes two pixels at most, to a place where it fits. It's about four
// pixels wide, so that can't take it through anything.
pub spec fn is_safe_move(from: Point, to: Point, room: Room) -> Bool {
  to == from or (span(to, from) <= 2 * pixel and has_room_for_shoe(room, to))
}

pub spec fn has_room_for_shoe(room: Room, at: Point) -> Bool {
  room.is_clear(at, 2 * pixel - pixel / 20)
}

// Moves as near to `target` as the room and `lace` allow, and takes that lace, with its new wraps.
// If there's no such place close by, nothing changes.
fn Shoe.settle(edit self, take lace: Lace, target: Point, room: Room) {
  proved require continues(@lace, lace) and has_same_hooks(@lace, lace)
  proved require share(lace.left) >= 4 * pixel and share(lace.right) >= 4 * pixel
  claim continues(old @lace, @lace) and has_same_hooks(old @lace, @lace)
  claim share(@lace.left) == share((old lace).left) or identical(self, old self)
  claim is_safe_move(old @at, @at, room)

  // The ends follow it around all that's in the room.
  claim before follow(_, _, _, snags) { snags == room.snags() }

  snags = room.snags()
  var from = @at, wanted = target
  for _ in 0..settling_rounds {
    to = nearest_within(leash(lace.left), leash(lace.right), room.push_clear(wanted, radius))
      else return

    // A longer move could jump over something thin.
    if to.distance(@at) > radius { return }
    for done, side in Side.all {
      invariant if done > 0 { has_followed(:left, lace.left, to) }
      invariant if done > 1 { has_followed(:right, lace.right, to) }
      invariant share(lace.left) == share((old lace).left)

      if not follow(edit lace, side, Move { from, to }, snags) { return }
    }

    if is_within_leashes(lace, to) and room.fits(to, radius - squeeze) {
      @lace = lace
      @at = to
      return
    }

    (from, wanted) = (to, to)
  }
}

// Reels in one end for a tick, and pays out the other. That stops if the shoe would jam.
pub fn Shoe.reel_in(edit self, side: Side, room: Room) {
  // The end gives up a tick's worth, or all but its last four pixels, and the other end gets it.
  claim identical(self, old self) or {
    amount = min((old @lace).end(side).free - 4 * pixel, reel_speed)
    amount > 0
      and share(@lace.end(side)) == share((old @lace).end(side)) - amount
      and share(@lace.end(side.other())) == share((old @lace).end(side.other())) + amount
  }

  claim is_safe_move(old @at, @at, room)

  spare = @lace.end(side).free - shortest_end
  if spare <= 0 { return }

  var lace = copy @lace
  lace.pay_out(side.other(), Length(min(spare, reel_speed)))
  @settle(lace, @at, room)
}

// The sideways acceleration that the shoe gives itself.
fn Shoe.effort(self, lean: Lean, room: Room) -> Int {
  if @is_standing(room) {
    return (lean.sign * run_speed - @velocity.x).clamp(-grip, grip)
  }

  is_swinging = @is_hooked(:left) or @is_hooked(:right)
  if is_swinging or lean.sign * @velocity.x < run_speed { lean.sign * swing_push } else { 0 }
}

pub fn Shoe.tick(edit self, lean: Lean, room: Room) {
  claim is_safe_move(old @at, @at, room)

  var stride = @velocity.plus(Point { x: @effort(lean, room), y: gravity })
  if stride.length() > top_speed { stride = stride.scaled(top_speed, stride.length()) }

  before = @at
  @settle(@lace, before.plus(stride), room)
  @velocity = @at.minus(before)
}
