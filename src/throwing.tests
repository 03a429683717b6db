import ./geometry { point, rect }

const rightward = ThrowPath { from: point(0, 10), toward: point(30, 10), reach: 40 * pixel }

test "a nearer hook takes a throw that was aimed at a farther one" {
  expect rightward.first_hook([point(30, 10), point(12, 11), point(20, 10)], []) == point(12, 11)
  expect rightward.first_hook([point(12, 11), point(30, 10)], []) == point(12, 11)
}

test "a hook has to be within two pixels of the line" {
  expect rightward.first_hook([point(12, each(8, 12))], []) is not none
  expect rightward.first_hook([point(12, each(7, 13))], []) is none
}

test "a throw goes as far as its reach, and never backward" {
  expect rightward.first_hook([point(40, 10)], []) == point(40, 10)
  expect rightward.first_hook([point(41, 10), point(-5, 10), point(0, 10)], []) is none
}

test "furniture stops a throw" {
  hooks = [point(10, 10), point(30, 10)]
  expect rightward.first_hook(hooks, [rect(4, 0, 6, 20)]) is none
  expect rightward.first_hook(hooks, [rect(14, 0, 16, 20)]) == point(10, 10)
}

test "a throw that catches nothing gets as far as its reach, or up to the furniture" {
  expect rightward.farthest_point([rect(4, 0, 6, 9)]) == point(40, 10)
  expect rightward.farthest_point([rect(24, 0, 26, 20), rect(14, 0, 16, 20)]) == point(13, 10)
  expect ThrowPath { ..rightward, reach: 0 }.farthest_point([]) == rightward.from
  expect ThrowPath { ..rightward, toward: rightward.from }.farthest_point([]) == rightward.from
}

test "of two hooks that are equally far, the one that's listed first is caught" {
  expect rightward.first_hook([point(12, 9), point(12, 11)], []) == point(12, 9)
}

test "there may be no hooks, or no direction" {
  expect rightward.first_hook([], []) is none
  expect ThrowPath { ..rightward, toward: rightward.from }.first_hook([point(1, 10)], []) is none
}

type Coordinate = Int where 0 <= it <= 24

// Flies the tip along the line a little at a time, and returns the hooks that it comes close to.
fn hooks_passed(from: Point, toward: Point, hooks: [Point], radius: F64) -> List<Point> {
  (dx, dy) = (F64(toward.x - from.x), F64(toward.y - from.y))
  stride = 100.0 / (dx * dx + dy * dy).sqrt()
  hooks.filter(hook => {
    for step in 0..4000 {
      x = F64(from.x - hook.x) + dx * stride * F64(step)
      y = F64(from.y - hook.y) + dy * stride * F64(step)
      if x * x + y * y <= radius * radius { return step > 0 }
    }

    false
  })
}

test "a throw catches what a flying tip would" (places: [(Coordinate, Coordinate); 8]) {
  from = point(places[0].0, places[0].1)
  hooks = places.map(((x, y)) => point(x, y)).filter(hook => hook.distance(from) > 3 * pixel)
  toward = hooks.first() else return

  caught = ThrowPath { from, toward, reach: 40 * pixel }.first_hook(hooks, [])
    else panic("it was aimed at a hook")
  expect hooks_passed(from, toward, hooks, 20_010.0).has(caught)
  for hook in hooks_passed(from, toward, hooks, 19_990.0) {
    expect caught.distance(from) <= hook.distance(from)
  }
}
