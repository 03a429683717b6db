// These tests read the colors that a terminal is really sent.
import colors { ColorSupport }
import json
import tasks
import extra/tui { Color, Display, Frame, Modes, Pane }
import server/scenarios { start_command, write_file }
import ./chase { Chase }
import ./geometry { pixel, point }
import ./house
import ./main
import ./picture { Picture }
import ./records { Records, Score }
import ./room { Look, Room }
import ./scene { draw_scene, lace_color, scene_rows }
import ./testing/chases { after_steady_turns, wait }
import ./testing/machine { records_path }

data Cell { letter: Char, ink: Color, background: Color }

// One of the 16 colors and its brighter shade count as the same.
fn hue(color: Color) -> Color {
  hues: [Color; 8] = [:black, :red, :green, :yellow, :blue, :magenta, :cyan, :white]
  if color is :numbered(number) and number < 16 { hues[number % 8] } else { color }
}

// The cells of a terminal of 360 by 24 after this output, row by row.
fn cells_after(output: Str) -> List<List<Cell>> {
  var pane = Pane.new(360, 24, 0)
  _ = pane.push(output.bytes)

  // A row's runs leave out the spaces at its end.
  for row in 1..=24 { _ = pane.push("\x1b[{row};360H|".bytes) }
  pane.frame(0).runs().map(runs => runs.flat_map(run => run.text.char_list().map(letter => Cell {
    letter,
    ink: hue(run.style.color),
    background: hue(run.style.background),
  })))
}

// A room as it starts in the real game, without the status line or the margin.
fn opened_in_16_colors(number: Int) -> List<List<Cell>> {
  var records = Records.new()
  for room in house.rooms {
    records.add(room.name, Score { milliseconds: 20_000, throws: 12, socks: 3 })
  }

  write_file(records_path, json.encode(records))
  game = start_command("", has_terminal: true)
  game.resize(360, 24)
  _ = tasks.sleep(1s)
  game.type_text("{"s".repeat(number)}\r")
  _ = tasks.sleep(1s)

  width = house.rooms[number].width / pixel
  cells_after(game.terminal_output())[1..22].map(row => copy row[(360 - width) / 2..][..width])
}

test "with TERM=xterm, furniture, hooks, puddles and the shoe differ from the wall" with scenarios {
  run_as_written()
  number = each(0..house.rooms.size)
  scenarios.run(
    main.main,
    autostart: false,
    settings: ["XDG_STATE_HOME=state", "TERM=xterm"],
    () => {
      (room, cells) = (house.rooms[number], opened_in_16_colors(number))
      for piece in room.furniture {
        for row in piece.top / pixel / 2..piece.bottom / pixel / 2 {
          (inside, beside) = (cells[row][piece.right / pixel - 1], cells[row][piece.right / pixel])
          expect inside.letter is '█' | '▀'
          if beside.letter == ' ' { expect inside.ink != beside.background }
        }
      }

      for row, line in cells {
        for column, cell in line {
          if cell.letter is 'J' | 'O' | '▄' { expect cell.ink != cell.background }
          if cell.letter == '≈' { expect cell.background != cells[row - 1][column].background }
        }
      }

      (heel, row) = (room.start.x / pixel - 5, room.start.y / pixel / 2 - 1)
      expect cells[row][heel].ink == :red and cells[row][heel - 1].background != :red
    },
  )
}

fn cells_of(picture: Picture, palette: ColorSupport) -> List<List<Cell>> {
  var frame = Frame.new((360, 24)), display = Display.new(Modes { palette })
  picture.show(edit frame, 0, 0)
  cells_after(display.draw(frame))[..picture.rows].map(row => copy row[..picture.columns])
}

fn whole_room(chase: Chase, palette: ColorSupport) -> List<List<Cell>> {
  cells_of(draw_scene(chase, 360, scene_rows, palette), palette)
}

const floor_row = scene_rows - 1

// The colors of the wall and the scenery, with nothing in front of them.
fn backdrop_of(room: Room, palette: ColorSupport) -> List<List<Color>> {
  look = Look { ..room.look, surfaces: [] }
  emptied = Room { ..room, look, socks: [], start: point(0, -100) }
  rows = whole_room(Chase.new(emptied, :practice), palette)
  rows[..floor_row].map(row => row.map(cell => cell.background))
}

// Whether this color differs from the backdrop in a cell, and in the four that are next to it.
fn stands_out(color: Color, backdrop: [List<Color>], column: Int, row: Int) -> Bool {
  [(0, 0), (-1, 0), (1, 0), (0, -1), (0, 1)].all(((across, down)) => {
    not (backdrop.get(row + down) is some(line) and line.get(column + across) == color)
  })
}

type RoomNumber = Int where 0 <= it < house.rooms.size
type Keys = Int where 0 <= it <= 40
type Ticks = Int where 0 <= it <= 300

// The shoe's pupil is the one thing that needn't stand out, since the shoe is all around it.
fn is_pupil(cell: Cell) -> Bool { cell.ink == :rgb(0x10, 0x10, 0x18) }

fn expect_all_in_sight(chase: Chase, palette: ColorSupport) {
  (cells, backdrop) = (whole_room(chase, palette), backdrop_of(chase.room, palette))
  in_true_color = whole_room(chase, :true_color)
  for row, line in cells {
    for column, cell in line {
      middle = point(column, 2 * row + 1)
      is_solid = chase.room.furniture.any(piece => {
        piece.left <= middle.x < piece.right and piece.top < middle.y < piece.bottom
      })

      if is_solid { expect cell.letter is '█' | '▀' }
      if row == floor_row { expect cell.letter != ' ' }
      if palette is :no_color or cell.letter == ' ' or is_pupil(in_true_color[row][column]) {
        continue
      }

      has_clear_ink = stands_out(cell.ink, backdrop, column, row)
      has_clear_background = stands_out(cell.background, backdrop, column, row)
      if row == floor_row {
        if cell.letter is '~' | '≈' { expect has_clear_background }
      } else if not is_solid {
        expect has_clear_ink
      } else if palette is :ansi16 {
        expect has_clear_ink and has_clear_background
      } else {
        // With more colors, a speck on the willow can match a strand that hangs beside it.
        expect has_clear_ink or has_clear_background
      }
    }
  }
}

test "in any colors, all that's in a room stands out from the wall and the scenery at the start" {
  set_time_limit(120s)
  palette = each<ColorSupport>(:true_color, :ansi256, :ansi16, :no_color)
  expect_all_in_sight(Chase.new(house.rooms[each(0..house.rooms.size)]), palette)
}

test "in 16 colors, it all stands out at any moment of a chase" (
  number: RoomNumber,
  keys: Keys,
  ticks: Ticks,
) {
  set_time_limit(120s)

  // The steady player presses some keys, and then leaves the shoe to the hand or the puddles.
  var chase = after_steady_turns(house.rooms[number], keys)
  wait(edit chase, ticks)
  expect_all_in_sight(chase, :ansi16)
}

test "the lace's two ends differ in color" {
  var picture = Picture.new(2, 1, 0)
  picture.set_dot(0, 0, lace_color(:left))
  picture.set_dot(2, 0, lace_color(:right))
  ends = cells_of(picture, each<ColorSupport>(:true_color, :ansi256, :ansi16))[0]
  expect ends[0].ink != ends[1].ink
}
