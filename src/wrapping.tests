import ./geometry { Rect, point, rect }
import ./testing/boxes { cuts_any }

fn hanging_from(hook: Point) -> Lace {
  var lace = Lace.new()
  lace.pay_out(:left, lace.right.free)
  lace.attach(:left, hook)
  lace
}

fn corners_of(furniture: [Rect]) -> List<Snag> {
  furniture.flat_map(piece => piece.corners().map(at => Snag { at }))
}

// Carries the shoe along a route of pixels, and returns where the lace then bends.
fn carry(edit lace: Lace, route: [(Int, Int)], snags: [Snag]) -> List<Point> {
  for leg in 1..route.size {
    (from, to) = (point(route[leg - 1].0, route[leg - 1].1), point(route[leg].0, route[leg].1))
    for step in 0..16 {
      move = Move {
        from: from.plus(to.minus(from).scaled(step, 16)),
        to: from.plus(to.minus(from).scaled(step + 1, 16)),
      }

      expect follow(edit lace, :left, move, snags)
    }
  }

  lace.left.wraps.map(wrap => wrap.at)
}

test "the lace wraps around a box corner by corner, and unwinds in reverse" {
  snags = corners_of([rect(3, 4, 9, 8)])
  var lace = hanging_from(point(0, 0))
  expect carry(edit lace, [(0, 12), (6, 12)], snags) == [point(3, 8)]
  expect carry(edit lace, [(6, 12), (12, 12), (12, 6)], snags) == [point(3, 8), point(9, 8)]
  expect carry(edit lace, [(12, 6), (12, 2), (7, 2)], snags)
    == [point(3, 8), point(9, 8), point(9, 4)]
  expect lace.left.wraps.map(wrap => wrap.length) == [85_440, 60_000, 40_000]

  expect carry(edit lace, [(7, 2), (12, 2), (12, 6)], snags) == [point(3, 8), point(9, 8)]
  expect carry(edit lace, [(12, 6), (12, 12)], snags) == [point(3, 8)]
  expect carry(edit lace, [(12, 12), (0, 12)], snags) == []
  expect lace == hanging_from(point(0, 0))
}

test "passing between the pivot and a snag makes no wrap" {
  var lace = hanging_from(point(0, 0))
  expect carry(edit lace, [(-5, 5), (5, 5)], [Snag { at: point(0, 10) }]) == []
}

test "snags in a straight line are wrapped nearest first, and all come undone" {
  snags = [Snag { at: point(0, 8) }, Snag { at: point(0, 4) }, Snag { at: point(0, 6) }]
  x = each(-4, 4)
  var lace = hanging_from(point(0, 0))
  expect carry(edit lace, [(x, 12), (-x, 12)], snags) == [point(0, 4), point(0, 6), point(0, 8)]
  expect carry(edit lace, [(-x, 12), (x, 12)], snags) == []
}

test "each lap of a hook has to be unwound" {
  snags = [Snag { at: point(0, 10), is_hook: true }]
  lap = [(-5, 15), (5, 15), (5, 5), (-5, 5), (-5, 15)]
  var lace = hanging_from(point(0, 0))
  expect carry(edit lace, lap, snags).size == 1
  expect carry(edit lace, lap, snags).size == 2
  expect carry(edit lace, lap.reversed(), snags).size == 1
  expect carry(edit lace, lap.reversed(), snags).size == 0
}

test "a hook right by the shoe is brushed aside, and a corner isn't" {
  is_hook = each(true, false)
  var lace = hanging_from(point(0, 0))
  bends = carry(edit lace, [(-3, 12), (3, 12)], [Snag { at: point(0, 10), is_hook }])
  expect bends.is_empty() == is_hook
}

test "a wrap that needs more lace than there is fails" {
  var lace = Lace.new()
  lace.attach(:left, point(0, 0))
  move = Move { from: point(-1, 32), to: point(1, 32) }
  expect not follow(edit lace, :left, move, [Snag { at: point(0, 30) }])
}

type Column = Int where -8 <= it <= 8
type Row = Int where 1 <= it <= 10

test "one long move makes the same wraps as many short ones" (
  places: [(Column, Row); 6],
  stops: [Column; 5],
) {
  snags = places.map(((x, y)) => Snag { at: point(x, y) })
  var at_once = hanging_from(point(0, 0)), by_steps = hanging_from(point(0, 0))
  for i in 1..stops.size {
    (from, to) = (2 * stops[i - 1], 2 * stops[i])
    expect follow(edit at_once, :left, Move { from: point(from, 12), to: point(to, 12) }, snags)
    _ = carry(edit by_steps, [(from, 12), (to, 12)], snags)
    expect at_once == by_steps
  }
}

type Direction = north | south | east | west

table stride(direction: Direction) -> (Int, Int) {
  :north => (0, -1)
  :south => (0, 1)
  :east  => (1, 0)
  :west  => (-1, 0)
}

// The boxes line up with each other and with the route, so there are many ties.
test "a tangled route never cuts a box, and retracing it undoes every wrap" (
  turns: [Direction; 14],
) {
  boxes = [rect(1, 1, 3, 3), rect(-3, 1, -1, 3), rect(1, -3, 3, -1), rect(-3, -3, -1, -1)]
  var lace = hanging_from(point(0, 0)), route: List<(Int, Int)> = [(0, 0)]
  for direction in turns {
    here = route[route.size - 1]
    next = (here.0 + 4 * stride(direction).0, here.1 + 4 * stride(direction).1)
    if next.0.abs() > 4 or next.1.abs() > 4 { continue }
    route.push(next)

    var path: List<Point> = [point(0, 0)]
    path.append(carry(edit lace, [here, next], corners_of(boxes)))
    path.push(point(next.0, next.1))
    for i in 1..path.size { expect not cuts_any(boxes, path[i - 1], path[i]) }
  }

  _ = carry(edit lace, route.reversed(), corners_of(boxes))
  expect lace == hanging_from(point(0, 0))
}
