// These tests read the colors that a terminal is really sent.
import json
import tasks
import extra/tui { Color, Pane }
import server/scenarios { start_command, write_file }
import ./geometry { pixel }
import ./house
import ./main
import ./records { Records, Score }

data Cell { letter: Char, ink: Color, background: Color }

// One of the 16 colors and its brighter shade count as the same.
fn hue(color: Color) -> Color {
  hues: [Color; 8] = [:black, :red, :green, :yellow, :blue, :magenta, :cyan, :white]
  if color is :numbered(number) and number < 16 { hues[number % 8] } else { color }
}

// The cells of a terminal of 360 by 24 after this output, row by row.
fn cells_after(output: Str) -> List<List<Cell>> {
  var pane = Pane.new(360, 24, 0)
  _ = pane.push(output.bytes)

  // A row's runs leave out the spaces at its end.
  for row in 1..=24 { _ = pane.push("\x1b[{row};360H|".bytes) }
  pane.frame(0).runs().map(runs => runs.flat_map(run => run.text.char_list().map(letter => Cell {
    letter,
    ink: hue(run.style.color),
    background: hue(run.style.background),
  })))
}

// A room as it starts in the real game, without the status line or the margin.
fn opened_in_16_colors(number: Int) -> List<List<Cell>> {
  var records = Records.new()
  for room in house.rooms {
    records.add(room.name, Score { milliseconds: 20_000, throws: 12, socks: 3 })
  }

  write_file("state/runaway-shoe/records.json", json.encode(records))
  game = start_command("", has_terminal: true)
  game.resize(360, 24)
  _ = tasks.sleep(1s)
  game.type_text("{"s".repeat(number)}\r")
  _ = tasks.sleep(1s)

  width = house.rooms[number].width / pixel
  cells_after(game.terminal_output())[1..22].map(row => copy row[(360 - width) / 2..][..width])
}

test "with TERM=xterm, furniture, hooks, puddles and the shoe differ from the wall" with scenarios {
  run_as_written()
  number = each(0..house.rooms.size)
  scenarios.run(
    main.main,
    autostart: false,
    settings: ["XDG_STATE_HOME=state", "TERM=xterm"],
    () => {
      (room, cells) = (house.rooms[number], opened_in_16_colors(number))
      for piece in room.furniture {
        for row in piece.top / pixel / 2..piece.bottom / pixel / 2 {
          (inside, beside) = (cells[row][piece.right / pixel - 1], cells[row][piece.right / pixel])
          expect inside.letter is '█' | '▀'
          if beside.letter == ' ' { expect inside.ink != beside.background }
        }
      }

      for row, line in cells {
        for column, cell in line {
          if cell.letter is 'J' | 'O' | '▄' { expect cell.ink != cell.background }
          if cell.letter == '≈' { expect cell.background != cells[row - 1][column].background }
        }
      }

      (heel, row) = (room.start.x / pixel - 5, room.start.y / pixel / 2 - 1)
      expect cells[row][heel].ink == :red and cells[row][heel - 1].background != :red
    },
  )
}
