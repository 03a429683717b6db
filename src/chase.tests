import ./geometry { point, rect }
import ./room { Puddle }
import ./testing/chases { run_forward, take_turn, wait }
import ./testing/rooms { dry }

test "nothing moves until the player does, and aiming is free" {
  var chase = Chase.new(dry)
  chase.obey(:aim_farther)
  take_turn(edit chase, :aim_nearer, 1000)
  expect chase == Chase.new(dry)
}

test "running across a dry room escapes it, and one with a puddle doesn't" {
  expect run_forward(dry) is Chase { status: :escaped, ticks: 382, throws: 0, .. }

  wet = run_forward(Room { ..dry, puddles: [Puddle { left: 50 * pixel, right: 60 * pixel }] })
  expect wet.status is :soaked and wet.shoe.at.x / pixel == 50
}

test "the hand grabs a shoe that dawdles, and then nothing changes" {
  var chase = Chase.new(dry)
  take_turn(edit chase, :hop, 1000)
  expect chase.status is :grabbed and chase.ticks == 190

  ended = chase
  take_turn(edit chase, :throw_or_let_go(:left), 1)
  expect chase == ended
}

test "the hand and the door count at any height" {
  shelf = Room { ..dry, start: point(20, 3), furniture: [rect(0, 5, 120, 7)] }
  expect run_forward(shelf) is Chase { status: :escaped, ticks: 382, .. }

  var chase = Chase.new(shelf)
  take_turn(edit chase, :lean(:upright), 1000)
  expect chase.status is :grabbed and chase.ticks == 190
}

test "a hand that's far behind hurries" {
  escaped = run_forward(Room { ..dry, hand_speed: 0 })
  expect escaped.hand is some(hand) and 36 * pixel < escaped.shoe.at.x - hand.x < 80 * pixel
}

test "a press of an arrow lasts 0.4 s" {
  var chase = Chase.new(dry)
  take_turn(edit chase, :lean(:forward), 40)
  speed = chase.shoe.velocity.x
  wait(edit chase, 1)
  expect speed == 2400 and chase.shoe.velocity.x < speed
}

test "a miss counts as a throw, and letting go doesn't" {
  var chase = Chase.new(dry)
  chase.obey(:throw_or_let_go(:left))
  chase.obey(:throw_or_let_go(:left))
  expect chase.throws == 1 and not chase.shoe.is_hooked(:left)

  for _ in 0..5 { chase.obey(:aim_farther) }
  chase.obey(:throw_or_let_go(:right))
  expect chase.throws == 2 and not chase.shoe.is_hooked(:right)
}

test "a hook in the way takes the throw, and the aim stays where it was" {
  var chase = Chase.new(dry)
  chase.obey(:aim_farther)
  chase.obey(:throw_or_let_go(:right))
  expect chase.shoe.lace.right.hook == point(30, 20) and chase.target() == point(40, 2)
}

fn catches(side: Side, room: Room) -> Bool {
  var chase = Chase.new(room)
  chase.obey(:throw_or_let_go(side))
  expect chase.throws == 1 and not chase.shoe.is_hooked(side.other())
  chase.shoe.is_hooked(side)
}

test "a key's throw reaches 52 pixels, and is stopped by furniture" {
  side = each(Side.all)
  expect catches(side, Room { ..dry, hooks: [point(72, 38)] })
  expect not catches(side, Room { ..dry, hooks: [point(73, 38)] })
  expect not catches(side, Room {
    ..dry,
    hooks: [point(72, 38)],
    furniture: [rect(40, 30, 42, 40)],
  })
}

test "the aim moves on after a catch, or when its hook is left behind" {
  var chase = Chase.new(dry)
  chase.obey(:throw_or_let_go(:right))
  expect chase.target() == point(40, 2)
  expect run_forward(dry).target() == point(100, 2)
}

test "a hook is left behind at six pixels" {
  var chase = Chase.new(dry)
  while chase.shoe.at.x < 36 * pixel {
    expect chase.target() == point(30, 20)
    take_turn(edit chase, :lean(:forward), 1)
  }

  expect chase.target() == point(40, 2)
}

test "a catch ends the reeling that was under way" {
  var chase = Chase.new(dry)
  chase.obey(:reel_in)
  chase.obey(:throw_or_let_go(:left))
  caught_with = chase.shoe.lace.left.free
  wait(edit chase, 30)
  expect chase.shoe.lace.left.free == caught_with
}

test "reeling acts on the end that caught last, and then on the one that's left" {
  var chase = Chase.new(Room { ..dry, hooks: [point(20, 20), point(34, 20)] })
  expect chase.lead() is none
  chase.obey(:throw_or_let_go(:left))
  chase.obey(:throw_or_let_go(:right))

  before = chase.shoe.lace.right.free
  take_turn(edit chase, :reel_in, 30)
  expect chase.lead() == :right and chase.shoe.lace.right.free == before - 54_000

  take_turn(edit chase, :pay_out, 30)
  expect chase.shoe.lace.right.free == before

  chase.obey(:throw_or_let_go(:right))
  expect chase.lead() == :left
}

// This is for practice.tests, which can't build a Chase.
pub fn without_hand(chase: Chase) -> Chase { Chase { ..chase, hand: none } }
