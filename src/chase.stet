// One attempt at one room: the shoe, any hand behind it, and what the player asks for.
part proofs/chase

import ./geometry { Point, pixel }
import ./lace { Side, continues, has_same_hooks, has_wrapped, share }
import ./records { Score, SockCount }
import ./room { Room, floor }
import ./shoe { Lean, Shoe, has_room_for_shoe, is_catch, radius }
import ./wrapping { follow }

pub const tick_time = 10ms

// A terminal doesn't say when a key is released, so each press lasts this many ticks.
const lean_ticks = 40
const reel_ticks = 18

// The hand starts in sight, and hurries whenever it falls far behind.
const head_start = 22 * pixel
const hurry_distance = 36 * pixel
const grab_distance = 3 * pixel

// The hand eases toward the shoe, by closing one part in this many of a gap at each tick. It makes
// up lost ground over a couple of seconds, so that a lead is still worth having. It follows the
// shoe's height much sooner, since it grabs at any height and should look as if it could.
const hurry_easing = 200
const height_easing = 16

// The aim moves on from a hook once the shoe is this far past it.
const aim_lag = 6 * pixel

const puddle_depth = pixel / 2

pub type Command =
  | throw_or_let_go(Side)
  | reel_in
  | pay_out
  | lean(Lean)
  | hop
  | aim_farther
  | aim_nearer

// A practice is a chase with no hand.
pub type Mode = real | practice

pub type Status = ready | running | escaped | soaked | grabbed

// A throw that has been made, and what came of it. The last is kept so that a miss can be drawn.
pub data PastThrow { side: Side, toward: Point, caught: Point?, tick: Size }

// The stars that fly out from a sock's place, from the tick when it's picked. They're only for
// show: it's `Chase.has_sock` that says which socks are held.
pub data StarBurst { at: Point, tick: Size }

pub type Chase {
  pub readonly room: Room,
  pub readonly shoe: Shoe,
  pub readonly hand: Point?,
  pub readonly status: Status = :ready,
  pub readonly ticks: Size = 0,
  pub readonly throws: Size = 0,
  pub readonly last_throw: PastThrow? = none,
  pub readonly star_bursts: List<StarBurst> = [],
  aim: Size = 0,
  lean: Lean = :upright,
  lean_until: Size = 0,
  is_reeling_in: Bool = true,
  reel_until: Size = 0,
  newest_catch: Side = :left,
}
  // Once it has left its starting place, the shoe is never in a wall or in furniture.
  claim @shoe.at == @room.start or has_room_for_shoe(@room, @shoe.at)

  // An escape means that the shoe is in the doorway, which is the last ten pixels of the room.
  claim if @status is :escaped { @shoe.at.x >= @room.width - 10 * pixel }

  // A practice never gets a hand, and is never grabbed. A real chase never loses its hand.
  claim every method { (@hand is none) == (old @hand is none) }
  claim if @hand is none { @status is not :grabbed }

  // A chase stays in its room, and nothing changes it once it's over.
  claim every method { identical(@room, old @room) }
  claim every pub method {
    if old @status is not :ready | :running { identical(self, old self) }
  }

  // The shoe only moves, and a chase only ends, while the clock runs.
  claim every pub method except [tick] {
    @shoe.at == old @shoe.at and @ticks == old @ticks and @is_over() == (old self).is_over()
  }

  // Only a command counts as a throw.
  claim every pub method except [obey] { @throws == old @throws }

  // Wraps come undone in reverse order over the whole chase, since it never gets another lace.
  claim every method { continues(old @shoe.lace, @shoe.lace) }

  // Only a command catches or lets go of a hook.
  claim every pub method except [obey] { has_same_hooks(old @shoe.lace, @shoe.lace) }

  // No sock is ever lost, and no key picks one, not even by catching its hook.
  claim every method {
    every at: Point {
      if has_wrapped(old @shoe.lace, at) { has_wrapped(@shoe.lace, at) }
    }
  }

  claim every pub method except [tick] {
    @shoe.lace.wrapped_places == old @shoe.lace.wrapped_places
  }

pub spec fn Chase.is_fresh(self) -> Bool {
  @status is :ready
    and @ticks == 0
    and @throws == 0
    and @shoe.at == @room.start
    and @shoe.lace.left.hook is none
    and @shoe.lace.right.hook is none
    and every at: Point { not has_wrapped(@shoe.lace, at) }
}

pub fn Chase.new(room: Room, mode: Mode = :real) -> Chase {
  claim identical(result.room, room) and result.is_fresh()
  claim (result.hand is none) == (mode is :practice)

  behind = Point { x: room.start.x - head_start, y: room.start.y }
  Chase { room, shoe: Shoe.new(room.start), hand: if mode is :real { behind } else { none } }
}

pub fn Chase.mode(self) -> Mode {
  claim (result is :practice) == (@hand is none)

  if @hand is none { :practice } else { :real }
}

pub fn Chase.is_over(self) -> Bool { @status is :escaped | :soaked | :grabbed }

pub fn Chase.score(self) -> Score {
  claim result.milliseconds == 10 * @ticks and result.throws == @throws and result.socks == @socks()

  Score { milliseconds: Size(tick_time.ms() * @ticks), throws: @throws, socks: @socks() }
}

// Whether the sock that hangs at this place has been picked.
pub fn Chase.has_sock(self, place: Point) -> Bool {
  claim result == has_wrapped(@shoe.lace, place)

  @shoe.lace.wrapped_places.has(place)
}

pub fn Chase.socks(self) -> SockCount {
  claim result == @room.socks.count(place => has_wrapped(@shoe.lace, place))

  SockCount(@room.socks.count(place => @has_sock(place)))
}

// The hook that throws are aimed at.
pub fn Chase.target(self) -> Point { @room.hooks[@aim] }

// The end that reeling acts on, which is the one that caught last of those that are still hooked.
pub fn Chase.lead(self) -> Side? {
  [@newest_catch, @newest_catch.other()].first_where(side => @shoe.is_hooked(side))
}

fn Chase.aim_at(edit self, hook: Int) {
  if 0 <= hook < @room.hooks.size { @aim = hook }
}

fn Chase.throw(edit self, side: Side) {
  caught = @shoe.throw(side, @target(), @room)
  @last_throw = PastThrow { side, toward: @target(), caught, tick: @ticks }
  @throws += 1
  if caught is some(hook) {
    @newest_catch = side
    @reel_until = @ticks
    if hook == @target() { @aim_at(@aim + 1) }
  }
}

// The clock and the hand start at the first command that isn't aiming.
pub fn Chase.obey(edit self, command: Command) {
  // A loose end's key throws it at the target, and counts as one throw whether or not it catches.
  // A hooked end's key lets it go. No other command counts, or changes the lace.
  claim if command is :throw_or_let_go(side) and not (old self).is_over() {
    hook = @shoe.lace.end(side).hook
    if (old @shoe).is_hooked(side) {
      hook is none and @throws == old @throws
    } else {
      is_catch(hook, old @shoe, side, (old self).target(), @room) and @throws == old @throws + 1
    }
  } else {
    @shoe.lace == old @shoe.lace and @throws == old @throws
  }

  // Missing and letting go slide no lace.
  claim if command is :throw_or_let_go(side) and not @shoe.is_hooked(side) {
    share(@shoe.lace.left) == share(old @shoe.lace.left)
  }

  // One end's key leaves the other's hook and wraps alone.
  claim if command is :throw_or_let_go(side) {
    (was, now) = ((old @shoe).lace.end(side.other()), @shoe.lace.end(side.other()))
    now.hook == was.hook and now.wraps == was.wraps
  }

  // W and S start 0.18 s of reeling. Nothing else starts it, or turns it around.
  claim if command is :reel_in | :pay_out and not (old self).is_over() {
    @is_reeling_in == (command is :reel_in) and @reel_until == @ticks + 18
  } else {
    @is_reeling_in == old @is_reeling_in and @reel_until <= max(old @reel_until, @ticks)
  }

  if @is_over() { return }
  if command is not :aim_farther | :aim_nearer { @status = :running }

  match command {
    :throw_or_let_go(side) => if @shoe.is_hooked(side) { @shoe.let_go(side) } else { @throw(side) }
    :reel_in | :pay_out =>
      (@is_reeling_in, @reel_until) = (command is :reel_in, @ticks + reel_ticks)
    :lean(lean) => (@lean, @lean_until) = (lean, @ticks + lean_ticks)
    :hop => @shoe.hop(@room)
    :aim_farther => @aim_at(@aim + 1)
    :aim_nearer => @aim_at(@aim - 1)
  }
}

fn Chase.move_shoe(edit self) {
  proved require @status is :running

  mark = @target().x + aim_lag
  was_short_of_mark = @shoe.at.x < mark

  if @ticks < @reel_until and @lead() is some(lead) {
    @shoe.reel_in(if @is_reeling_in { lead } else { lead.other() }, @room)
  }

  @shoe.tick(if @ticks < @lean_until { @lean } else { :upright }, @room)
  if was_short_of_mark and @shoe.at.x >= mark { @aim_at(@aim + 1) }
}

// Nothing stops the hand, and it's never far from the shoe's height.
fn Chase.move_hand(edit self) {
  edit hand = @hand else return
  lag = max(@shoe.at.x - hand.x - hurry_distance, 0)
  hand.x += @room.hand_speed + lag / hurry_easing
  hand.y += (@shoe.at.y - hand.y) / height_easing
}

fn add_star_bursts(
  edit bursts: List<StarBurst>,
  socks: [Point],
  newly_wrapped: [Point],
  tick: Size,
) {
  for at in newly_wrapped {
    if socks.has(at) { bursts.push(StarBurst { at, tick }) }
  }
}

fn Chase.judge(self) -> Status {
  at = @shoe.at
  if at.x >= @room.door() { return :escaped }

  is_low = at.y + radius >= floor - puddle_depth
  if is_low and @room.puddles.any(puddle => puddle.left <= at.x <= puddle.right) { return :soaked }
  if @hand is some(hand) and at.x - hand.x <= grab_distance { :grabbed } else { :running }
}

pub fn Chase.tick(edit self) {
  // Each tick of a running chase is on the clock, and reaching the door is always an escape.
  claim if old @status is :running {
    @ticks == old @ticks + 1 and (@status is :escaped) == (@shoe.at.x >= @room.width - 10 * pixel)
  } else {
    identical(self, old self)
  }

  // The lace only slides during a press of W or S, and only the way that the key asks.
  claim @reel_until == old @reel_until and @is_reeling_in == old @is_reeling_in
  claim if old @ticks < old @reel_until and (old self).lead() is some(lead) {
    (was, now) = (share((old @shoe).lace.end(lead)), share(@shoe.lace.end(lead)))
    if old @is_reeling_in { now <= was } else { now >= was }
  } else {
    share(@shoe.lace.left) == share(old @shoe.lace.left)
  }

  // The ends follow the shoe around all that's in this chase's own room.
  claim before follow(_, _, _, snags) { snags == (old @room).snags() }

  if @status is not :running { return }

  known_places = @shoe.lace.wrapped_places.size
  @move_shoe()
  @move_hand()
  @ticks += 1
  newly_wrapped = @shoe.lace.wrapped_places[known_places..]
  add_star_bursts(edit @star_bursts, @room.socks, newly_wrapped, @ticks)
  @status = @judge()
}
