import ./geometry { point }

fn wrap_at(x: Int, length: Length) -> Wrap {
  Wrap { at: point(x, 0), heading: point(1, 0), turn: :clockwise, length }
}

test "paying out on one side reels in the other" {
  side = each(Side.all)
  var lace = Lace.new()
  lace.pay_out(side, 8 * pixel)
  expect lace.end(side).free == 36 * pixel and lace.end(side.other()).free == 20 * pixel
}

test "wraps shorten the free part, and come undone newest first" {
  side = each(Side.all)
  var lace = Lace.new()
  lace.attach(side, point(0, 0))
  lace.wrap(side, wrap_at(5, 5 * pixel))
  lace.wrap(side, wrap_at(8, 3 * pixel))
  expect lace.end(side).free == 20 * pixel and lace.end(side).pivot() == point(8, 0)

  expect lace.unwrap(side) == wrap_at(8, 3 * pixel)
  expect lace.unwrap(side) == wrap_at(5, 5 * pixel)
  expect lace.end(side).free == 28 * pixel and lace.end(side).pivot() == point(0, 0)
}

test "letting go gives back all that was wrapped" {
  side = each(Side.all)
  var lace = Lace.new()
  lace.attach(side, point(0, 0))
  lace.wrap(side, wrap_at(5, 5 * pixel))
  lace.wrap(side, wrap_at(8, 3 * pixel))
  lace.let_go(side)
  expect lace == Lace.new()
}

test "a wrapped place is remembered once, even after its wrap is undone or let go" {
  var lace = Lace.new()
  for side in Side.all {
    lace.attach(side, point(0, 0))
    lace.wrap(side, wrap_at(5, 5 * pixel))
    _ = lace.unwrap(side)
  }

  lace.wrap(:right, wrap_at(8, 8 * pixel))
  lace.let_go(:right)
  expect lace.wrapped_places == [point(5, 0), point(8, 0)]
}
