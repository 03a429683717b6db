import ./geometry { point, rect }

const hook = point(50, 2)
const unfurnished = Room { width: 200 * pixel, start: point(10, 38), hooks: [hook, point(80, 2)] }

fn Shoe.wait(edit self, ticks: Int, room: Room, lean: Lean = :upright) {
  for _ in 0..ticks { @tick(lean, room) }
}

fn hanging(at: Point, room: Room) -> Shoe {
  var shoe = Shoe.new(at)
  expect shoe.throw(:left, hook, room) == hook
  shoe
}

test "it falls to the floor, runs, and stops at the wall" {
  var shoe = Shoe.new(point(10, 5))
  shoe.wait(150, unfurnished)
  expect shoe.at == point(10, 38) and shoe.is_standing(unfurnished)
  shoe.wait(100, unfurnished, :forward)
  expect shoe.velocity == Point { x: run_speed, y: 0 }
  shoe.wait(300, unfurnished, :backward)
  expect shoe.at == point(2, 38)
}

test "it can hop from the floor, but not from the air" {
  var shoe = Shoe.new(unfurnished.start)
  shoe.hop(unfurnished)
  shoe.wait(44, unfurnished)
  expect point(10, 31).y < shoe.at.y < point(10, 32).y
  shoe.hop(unfurnished)
  expect shoe.velocity.y.abs() < gravity
}

test "a swing comes up nearly as high on the other side" {
  var shoe = hanging(point(30, 17), unfurnished)
  shoe.wait(198, unfurnished)
  expect shoe.at.distance(point(70, 17)) < pixel
}

test "furniture in the way tightens the swing, and it unwinds on the way back" {
  room = Room { ..unfurnished, furniture: [rect(50, 12, 56, 14)] }
  var shoe = hanging(point(30, 17), room)
  shoe.wait(130, room)
  expect shoe.lace.left.pivot() == point(50, 14) and shoe.lace.left.free == 13 * pixel
  shoe.wait(170, room)
  expect shoe.lace.left.pivot() == hook and shoe.lace.left.free == 25 * pixel
}

test "a hook in the way does the same, to either end" {
  side = each(Side.all)
  room = Room { ..unfurnished, hooks: [hook, point(50, 14)] }
  var shoe = Shoe.new(point(30, 17))
  expect shoe.throw(side, hook, room) == hook
  shoe.wait(130, room)
  expect shoe.lace.end(side).pivot() == point(50, 14) and shoe.lace.end(side).free == 13 * pixel
  shoe.wait(170, room)
  expect shoe.lace.end(side).pivot() == hook and shoe.lace.end(side).free == 25 * pixel
}

test "reeling in lifts the shoe, and stops short of the hook" {
  var shoe = hanging(point(50, 32), unfurnished)
  for _ in 0..200 { shoe.reel_in(:left, unfurnished) }
  expect shoe.at.distance(point(50, 6)) < 10
  expect shoe.lace.left.free == 4 * pixel and shoe.lace.right.free == 52 * pixel
}

test "with both ends hooked, reeling carries the shoe from one hook to the other" {
  var shoe = hanging(point(50, 20), unfurnished)
  expect shoe.throw(:right, point(80, 2), unfurnished) == point(80, 2)
  for _ in 0..80 {
    shoe.reel_in(:right, unfurnished)
    shoe.tick(:upright, unfurnished)
  }

  expect shoe.at.distance(point(80, 2)) < 12 * pixel
}

test "a throw can only use the lace that the other end isn't hanging by" {
  var shoe = hanging(point(50, 30), unfurnished)
  expect shoe.throw(:right, point(80, 2), unfurnished) is none
  shoe.let_go(:left)
  expect shoe.throw(:right, point(80, 2), unfurnished) == point(80, 2)
}

test "reeling in can't pull the shoe through a wall" {
  room = Room { ..unfurnished, furniture: [rect(40, 10, 49, 12), rect(51, 10, 60, 12)] }
  var shoe = hanging(point(50, 30), room)
  for _ in 0..200 {
    shoe.reel_in(:left, room)
    shoe.tick(:upright, room)
  }

  expect shoe.at.y > 13 * pixel
}
