import extra/tui { Frame }
import ./chase { Command }
import ./geometry { rect }
import ./house
import ./room { Sign }
import ./testing/boxes { cuts_any }
import ./testing/chases { after_steady_turns, take_turn }
import ./testing/rooms { bedroom, landing }

fn text_of(chase: Chase, columns: Size = 80, rows: Size = 21) -> Text {
  var frame = Frame.new((columns, rows))
  draw_scene(chase, columns, rows).show(edit frame, 0, 0)
  frame.text()
}

test "the bedroom shows its signs, its puddle and the hook that a throw would catch" {
  text = text_of(Chase.new(bedroom))
  expect text.contains("GYM CLASS TODAY") and text.contains("~≈")
  expect text.lines()[2].contains("[J]")
}

test "a target that's out of reach is marked differently" {
  var chase = Chase.new(bedroom)
  chase.obey(:aim_farther)
  chase.obey(:aim_farther)
  text = text_of(chase, columns: 120)
  expect text.contains("(J)") and not text.contains("[J]")
}

test "so is one that's behind furniture" {
  var room = copy bedroom
  room.furniture.push(rect(30, 8, 40, 18))
  text = text_of(Chase.new(room))
  expect text.contains("(J)") and not text.contains("[J]")
}

// Each arrow in the scene, with its column and row.
fn arrows_in(text: Str) -> List<(Char, Int, Int)> {
  var arrows = List<(Char, Int, Int)>()
  for row, line in text.lines() {
    for column, letter in line.char_list() {
      if letter is '◄' | '►' | '▲' | '▼' { arrows.push((letter, column, row)) }
    }
  }

  arrows
}

// The shoe is at (100, 20), so a picture of 80 by 6 shows from (68, 12) to (147, 23).
fn arrows_for(target: Point) -> List<(Char, Int, Int)> {
  room = Room { width: 300 * pixel, start: point(100, 20), hooks: [target] }
  arrows_in(text_of(Chase.new(room), rows: 6))
}

test "an arrow marks the edge that the target is beyond, and only then" {
  expect arrows_for(point(each(68, 147), each(12, 23))) == []
  expect arrows_for(point(148, 15)) == [('►', 79, 1)]
  expect arrows_for(point(120, 11)) == [('▲', 52, 0)]
  expect arrows_for(point(120, 24)) == [('▼', 52, 5)]
  expect arrows_for(point(200, 3)) == [('►', 79, 0)]

  // The hand's sleeve is in this cell.
  expect arrows_for(point(67, 19)) == [('◄', 0, 3)]
}

test "the hand is in sight even when it's far behind" {
  var chase = Chase.new(bedroom)
  chase.obey(:throw_or_let_go(:right))
  take_turn(edit chase, :lean(:forward), 145)  // The fingers are spread at this tick.
  expect chase.hand is some(hand) and chase.shoe.at.x - hand.x > 40 * pixel
  expect text_of(chase)
    .lines()[..20]
    .any(line => line.starts_with("▀▀▀") or line.starts_with("▄▄▄"))
}

test "a practice shows no hand, not even at the edge" {
  room = Room { width: 300 * pixel, start: point(100, 38), hooks: [point(280, 4)] }
  var real = Chase.new(room), practice = Chase.new(room, :practice)
  for _ in 0..10 {
    // Nothing but the hand is this far behind the shoe, and above the floor.
    expect text_of(real).lines()[..20].any(line => not is_blank_at_edge(line))
    expect text_of(practice).lines()[..20].all(line => is_blank_at_edge(line))
    take_turn(edit real, :lean(:forward), 30)
    take_turn(edit practice, :lean(:forward), 30)
  }
}

fn is_blank_at_edge(line: Str) -> Bool { line.char_list().first_items(10).all(cell => cell == ' ') }

test "the scene can be drawn at any size, at any moment of a swing" (
  columns: u8,
  rows: u8,
  ticks: u8,
) {
  var chase = Chase.new(bedroom)
  chase.obey(:throw_or_let_go(:right))
  take_turn(edit chase, :lean(:forward), ticks)
  picture = draw_scene(chase, Size(columns), Size(rows))
  expect picture.columns <= columns and picture.rows <= rows
}

// Where one end is drawn, with nothing in front of it. Each place is the middle of a Braille dot.
fn dots_of(chase: Chase, side: Side) -> List<Point> {
  (columns, rows) = (Size(chase.room.width / pixel), scene_rows)
  var camera = Camera { picture: Picture.new(columns, rows, 0), corner: point(0, 0) }
  camera.draw_end(chase, side)
  var frame = Frame.new((columns, rows))
  camera.picture.show(edit frame, 0, 0)

  // A pattern's bits go down each column of its cell, apart from those of the bottom row.
  offsets = [(0, 0), (0, 1), (0, 2), (1, 0), (1, 1), (1, 2), (0, 3), (1, 3)]
  var dots = List<Point>()
  for row, line in frame.text().lines() {
    for column, letter in line.char_list() {
      if letter == ' ' { continue }
      for bit, (x, y) in offsets {
        if (Int(letter) >> bit) & 1 == 1 {
          dots.push(Point { x: (2 * column + x) * dot + dot / 2, y: (4 * row + y) * dot + dot / 2 })
        }
      }
    }
  }

  dots
}

test "a miss at a far hook isn't drawn longer than the lace" {
  var chase = Chase.new(bedroom)
  for _ in 0..4 { chase.obey(:aim_farther) }
  take_turn(edit chase, :throw_or_let_go(:right), 18)
  farthest = dots_of(chase, :right).map(at => at.distance(chase.shoe.at)).max()
  expect farthest is some(length) and 20 * pixel < length <= 52 * pixel
}

test "a miss isn't drawn through the landing's bookshelf" {
  var chase = Chase.new(landing)
  take_turn(edit chase, :throw_or_let_go(:right), 30)
  take_turn(edit chase, :reel_in, 36)
  take_turn(edit chase, :throw_or_let_go(:left), 18)

  shelf = rect(50, 6, 60, 12)
  expect not chase.shoe.is_hooked(:left) and shelf.blocks(chase.shoe.at, chase.target())
  expect dots_of(chase, :left).map(at => at.x).max() is some(x)
    and chase.shoe.at.x < x < shelf.right
}

type Keys = Int where 0 <= it <= 30
type AimSteps = Int where -4 <= it <= 6
type Ticks = Int where 1 <= it <= 24

// The steady player presses some keys, and then the aim is moved and one end's key is pressed.
data Shot { keys: Keys, aim: AimSteps, side: Side, ticks_since: Ticks }

fn after_shot(room: Room, shot: Shot) -> Chase {
  var chase = after_steady_turns(room, shot.keys)
  for _ in 0..shot.aim.abs() {
    chase.obey(if shot.aim > 0 { :aim_farther } else { :aim_nearer })
  }

  take_turn(edit chase, :throw_or_let_go(shot.side), shot.ticks_since)
  chase
}

test "no end is drawn farther from the shoe than the lace that it could have" (shot: Shot) {
  for room in house.rooms {
    chase = after_shot(room, shot)
    for side in Side.all {
      other = chase.shoe.lace.end(side.other())
      hanging_by = other.pivot().map(pivot => pivot.distance(chase.shoe.at)) else 0
      spare = 56 * pixel - other.wraps.sum(wrap => wrap.length) - hanging_by

      // The shoe is drawn five pixels each way from its middle, and the lace starts from there.
      expect dots_of(chase, side).all(at => at.distance(chase.shoe.at) <= spare + 5 * pixel)
    }
  }
}

test "a miss is never drawn in furniture, or beyond it" (shot: Shot) {
  for room in house.rooms {
    chase = after_shot(room, shot)
    throw = chase.last_throw else continue
    if throw.caught is not none or chase.ticks - throw.tick >= miss_shown_ticks { continue }

    // A dot that's on an edge may be rounded to the inside.
    for at in dots_of(chase, throw.side) {
      expect not cuts_any(room.furniture, chase.shoe.at, at, depth: dot)
    }
  }
}

// Every cell of the whole room, row by row.
fn cells_of(chase: Chase) -> List<Char> {
  text_of(chase, columns: 400).lines().flat_map(line => line.pad_end(400).char_list())
}

// The cells of two scenes that differ, as each scene has them.
fn differences(a: Chase, b: Chase) -> List<(Char, Char)> {
  (cells, others) = (cells_of(a), cells_of(b))
  List.filled_by(cells.size, at => (cells[at], others[at])).filter(((was, now)) => was != now)
}

test "each sock is drawn whole, and hides no hook, bracket or sign" {
  room = house.rooms[each(0..house.rooms.size)]
  var sockless = Room { ..room, socks: [] }
  for hook in room.hooks {
    for (x, text) in [(-1, "["), (1, "]")] {
      sockless.look.signs.push(Sign { at: hook.plus(point(x, 0)), text, color: 0 })
    }
  }

  cells = differences(Chase.new(sockless), Chase.new(Room { ..sockless, socks: room.socks }))
  expect cells.size == 11 * room.socks.size and cells.all(((was, _)) => was == ' ')
}

test "a picked sock leaves its place, with stars that soon go" {
  var chase = Chase.new(landing)
  var without_it = Chase.new(Room { ..landing, socks: landing.socks[1..] })
  for command in [Command.throw_or_let_go(:right), :reel_in, :reel_in] {
    take_turn(edit chase, command, 30)
    take_turn(edit without_it, command, 30)
  }

  while chase.ticks < 220 {
    shown = differences(without_it, chase).map(((_, now)) => now)
    if chase.ticks < 138 {
      expect shown.any(cell => cell is '▀' | '█') and not shown.has('*')
    } else {
      expect shown.all(cell => cell == '*') and shown.is_empty() == (chase.ticks >= 183)
    }

    chase.tick()
    without_it.tick()
  }
}

test "the bedroom has a sign that explains socks" {
  expect text_of(Chase.new(bedroom), columns: 184).contains("To pick a sock, wrap the")
}
