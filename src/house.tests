import math { pi, tau }
import random
import ./chase { Chase, Command }
import ./geometry { Point, pixel }
import ./lace { Side, Wrap }
import ./shoe { radius }
import ./testing/boxes { cuts_any }
import ./testing/chases { play_out, play_out_steadily }
import ./testing/steady_player

test "a steady player usually escapes each room, at two to four keys a second" {
  room = rooms[each(0..rooms.size)]
  var escapes = 0
  for pace in 25..45 {
    if play_out_steadily(room, pace).status is :escaped { escapes += 1 }
  }

  expect escapes >= 12
}

test "no room can be crossed by running and hopping" {
  room = rooms[each(0..rooms.size)]
  for strides in 2..20 {
    chase =
      play_out(room, 10, now => if now.ticks / 10 % strides == 1 { :hop } else { :lean(:forward) })
    expect chase.status is not :escaped
  }
}

test "the shoe starts on solid ground, and every hook is in the open" {
  room = rooms[each(0..rooms.size)]
  expect room.fits(room.start, radius) and Chase.new(room).shoe.is_standing(room)
  expect room.hooks.all(at => room.fits(at, pixel)) and room.hooks.map(at => at.x).is_sorted()
}

test "each room has a name of its own to keep its records under, as in earlier saves" {
  expect rooms.map(room => room.name)
    == ["Bedroom", "Landing", "Bathroom", "Dining room", "Kitchen", "Porch", "Garden"]
  expect rooms[porch_number].name == "Porch" and rooms[garden_number].name == "Garden"
}

fn widest_gap(room: Room) -> Int? {
  List.filled_by(room.hooks.size - 1, i => room.hooks[i + 1].x - room.hooks[i].x).max()
}

test "the Garden is the longest room, and alone has low hooks and a gap wider than the lace" {
  (the_garden, other) = (rooms[garden_number], rooms[each(0..garden_number)])
  expect the_garden.width >= other.width
  expect widest_gap(the_garden) is some(leap) and leap > 56 * pixel
  expect widest_gap(other) is some(gap) and gap < 40 * pixel
  expect the_garden.hooks.any(low => other.hooks.all(hook => low.y >= hook.y + 4 * pixel))
}

// Measures the lace as it lies in the room, without trusting the lengths that it has recorded.
fn expect_sound(chase: Chase) {
  (room, shoe) = (chase.room, chase.shoe)
  expect room.fits(shoe.at, radius * 9 / 10)

  var laid_out = 0
  for side in Side.all {
    end = shoe.lace.end(side)
    var path: List<Point> = [end.hook else continue]
    for wrap in end.wraps { path.push(wrap.at) }
    path.push(shoe.at)

    for i in 1..path.size {
      expect not cuts_any(room.furniture, path[i - 1], path[i])
      laid_out += path[i - 1].distance(path[i])
    }

    for i, wrap in end.wraps { expect wrap.length == path[i].distance(wrap.at) }
    expect path[path.size - 2].distance(shoe.at) <= end.free
  }

  expect laid_out <= 56 * pixel
}

// How far the lace turns at a wrap on its way to `next`, from 0 up to a whole turn.
fn bend(wrap: Wrap, next: Point) -> F64 {
  onward = next.minus(wrap.at)
  clockwise = F64(wrap.heading.cross(onward)).atan2(F64(wrap.heading.dot(onward)))
  angle = if wrap.turn is :clockwise { clockwise } else { -clockwise }
  if angle < 0.0 { angle + tau } else { angle }
}

fn is_in_triangle(place: Point, a: Point, b: Point, c: Point) -> Bool {
  sides = [(a, b), (b, c), (c, a)].map(((from, to)) => to.minus(from).cross(place.minus(from)))
  sides.all(side => side > 0) or sides.all(side => side < 0)
}

// Compares the moments before and after a tick, to see that no wrap was missed or kept too long.
fn expect_wraps_follow(before: Chase, after: Chase) {
  (hooks, from, to) = (after.room.hooks, before.shoe.at, after.shoe.at)
  for side in Side.all {
    end = after.shoe.lace.end(side)
    pivot = end.pivot() else continue

    // Around a box, a lace that's pulled straight turns by a right angle at most.
    for i, wrap in end.wraps {
      next = end.wraps.get(i + 1)?.at else to
      if not hooks.has(wrap.at) { expect bend(wrap, next) < pi / 2.0 + 0.001 }
    }

    // If the wraps are as they were, the lace swept over no hook, and began or ended no lap of one.
    if end.wraps != before.shoe.lace.end(side).wraps { continue }
    for hook in hooks {
      is_brushed = min(hook.distance(from), hook.distance(to)) < 5 * pixel
      expect is_brushed or not is_in_triangle(hook, pivot, from, to)
    }

    if end.wraps.last() is some(wrap) { expect (bend(wrap, to) - bend(wrap, from)).abs() <= pi }
  }
}

// A sock whose place is wrapped has been picked, and one that had been picked still is.
fn expect_socks_follow(before: Chase, after: Chase) {
  for at in after.room.socks {
    is_wrapped = Side.all.any(side => after.shoe.lace.end(side).wraps.any(wrap => wrap.at == at))
    if is_wrapped or before.has_sock(at) { expect after.has_sock(at) }
    expect after.star_bursts.count(burst => burst.at == at)
      == if after.has_sock(at) { 1 } else { 0 }
  }
}

// A shoe that stays still in the open, even without leaning, must be hanging below what holds it.
fn expect_not_frozen(chase: Chase) {
  var shoe = copy chase.shoe
  shoe.tick(:upright, chase.room)
  if shoe.at != chase.shoe.at or not chase.room.fits(shoe.at, radius + pixel / 10) { return }
  pivots = Side.all.filter_map(side => shoe.lace.end(side).pivot())
  expect pivots.any(pivot => pivot.x <= shoe.at.x + pixel)
  expect pivots.any(pivot => pivot.x >= shoe.at.x - pixel)
}

// Gives the command, and checks each of the next ticks while the chase goes on.
fn take_checked_turn(edit chase: Chase, command: Command, ticks: Int, check_more: fn(Chase)) {
  chase.obey(command)
  for _ in 0..ticks {
    before = chase
    chase.tick()
    if chase.status is not :running { break }
    expect_sound(chase)
    expect_wraps_follow(before, chase)
    expect_socks_follow(before, chase)
    check_more(chase)
  }
}

// The room is dried and the hand is slowed, so that the flailing can go on.
fn flail(room: Room, steady_commands: Int, commands: [Command]) {
  var chase = Chase.new(Room { ..room, puddles: [], hand_speed: -pixel }), still = 0
  for turn in 0..steady_commands + commands.size {
    is_steady = turn < steady_commands
    command = if is_steady {
      steady_player.next_command(chase)
    } else {
      commands[turn - steady_commands]
    }

    take_checked_turn(edit chase, command, 25, now => {
      still = if now.shoe.velocity.length() == 0 { still + 1 } else { 0 }
      if still > 5 { expect_not_frozen(now) }
    })
  }
}

type SteadyCommands = Int where 1 <= it <= 40

test "the lace holds, and nothing goes through furniture" (
  start: SteadyCommands,
  commands: [Command; 24],
) {
  for room in rooms { flail(room, start, commands) }
}

fn random_command(edit rng: random.Rng) -> Command {
  commands: [Command; 9] = [
    :throw_or_let_go(:left),
    :throw_or_let_go(:right),
    :reel_in,
    :pay_out,
    :lean(:backward),
    :lean(:forward),
    :hop,
    :aim_farther,
    :aim_nearer,
  ]

  commands[rng.below(commands.size)]
}

// The steady player, with one key in six pressed at random.
fn sloppy_command(chase: Chase, edit rng: random.Rng) -> Command {
  if rng.below(6) == 0 { random_command(edit rng) } else { steady_player.next_command(chase) }
}

// The totals are from the game as it was before socks. Records only mean something while they hold.
test "the same keys give the same endings, times and throws as ever in the house" {
  var totals = List<(Int, Int, Int, Int)>()
  for room in rooms[..garden_number] {
    var rng = random.new(1), escapes = 0, soakings = 0, ticks = 0, throws = 0
    for pace in 20..50 {
      chase = play_out(room, pace, now => sloppy_command(now, edit rng))
      if chase.status is :escaped { escapes += 1 }
      if chase.status is :soaked { soakings += 1 }
      ticks += chase.ticks
      throws += chase.throws
    }

    totals.push((escapes, soakings, ticks, throws))
  }

  expect totals == [
    (15, 6, 23_633, 133),
    (15, 4, 27_834, 159),
    (15, 4, 32_923, 193),
    (13, 8, 30_485, 220),
    (7, 10, 31_504, 193),
    (6, 6, 29_172, 167),
  ]
}

// With no hand to end it, a practice can go on for minutes, and go back the way that it came.
test "the lace holds, and nothing goes through furniture, in a long practice" {
  set_time_limit(120s)
  room = Room { ..rooms[each(0..rooms.size)], puddles: [] }
  var rng = random.new(1), longest = 0
  for steady_ticks in 0..1200 by 40 {
    var chase = Chase.new(room, :practice)
    while not chase.is_over() and chase.ticks < 30_000 {
      is_steady = chase.ticks < steady_ticks
      command = if is_steady { steady_player.next_command(chase) } else { random_command(edit rng) }
      take_checked_turn(edit chase, command, 1 + rng.below(60), _ => {})
    }

    longest = max(longest, chase.ticks)
  }

  expect longest >= 30_000
}
