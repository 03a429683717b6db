import extra/tui { Frame }
import ./geometry { rect }
import ./house

fn text_of(chase: Chase, columns: Size = 80, rows: Size = 21) -> Text {
  var frame = Frame.new((columns, rows))
  draw_scene(chase, columns, rows).show(edit frame, 0, 0)
  frame.text()
}

test "the bedroom shows its signs, its puddle and the hook that a throw would catch" {
  text = text_of(Chase.new(house.rooms[0]))
  expect text.contains("GYM CLASS TODAY") and text.contains("~≈")
  expect text.lines()[2].contains("[J]")
}

test "a target that's out of reach is marked differently" {
  var chase = Chase.new(house.rooms[0])
  chase.obey(:aim_farther)
  chase.obey(:aim_farther)
  text = text_of(chase, columns: 120)
  expect text.contains("(J)") and not text.contains("[J]")
}

test "so is one that's behind furniture" {
  var room = copy house.rooms[0]
  room.furniture.push(rect(30, 8, 40, 18))
  text = text_of(Chase.new(room))
  expect text.contains("(J)") and not text.contains("[J]")
}

test "the hand is in sight even when it's far behind" {
  var chase = Chase.new(house.rooms[0])
  chase.obey(:throw_or_let_go(:right))
  chase.obey(:lean(:forward))
  for _ in 0..145 { chase.tick() }  // The fingers are spread at this tick.
  expect chase.shoe.at.x - chase.hand.x > 40 * pixel
  expect text_of(chase)
    .lines()[..20]
    .any(line => line.starts_with("▀▀▀") or line.starts_with("▄▄▄"))
}

test "the scene can be drawn at any size, at any moment of a swing" (
  columns: u8,
  rows: u8,
  ticks: u8,
) {
  var chase = Chase.new(house.rooms[0])
  chase.obey(:throw_or_let_go(:right))
  chase.obey(:lean(:forward))
  for _ in 0..ticks { chase.tick() }
  picture = draw_scene(chase, Size(columns), Size(rows))
  expect picture.columns <= columns and picture.rows <= rows
}
