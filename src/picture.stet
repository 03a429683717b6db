// A grid of terminal cells to paint on. Each cell is two pixels, one above the other, or else eight
// Braille dots for thin lines, or else a letter. Pixels hide letters, and letters hide dots.
//
// Scenery is only ever a cell's background color, so that on a terminal with no colors it
// disappears and leaves the things that matter.
import extra/tui { Color, Frame, Style }

// A color as 0xRRGGBB.
pub type Rgb = Int where 0 <= it <= 0xffffff

pub fn color(rgb: Rgb) -> Color { :rgb(u8(rgb >> 16), u8.wrap(rgb >> 8), u8.wrap(rgb)) }

data Cell {
  background: Rgb,
  top: Rgb? = none,
  bottom: Rgb? = none,
  letter: Char? = none,
  dots: u8 = 0,
  ink: Rgb = 0,
}

// Unicode's bit for each dot, by row and column.
const dot_bits: [[u8; 2]; 4] = [[0x01, 0x08], [0x02, 0x10], [0x04, 0x20], [0x40, 0x80]]

pub type Picture { pub readonly columns: Size, pub readonly rows: Size, cells: List<Cell> }

pub fn Picture.new(columns: Size, rows: Size, background: Rgb) -> Picture {
  Picture { columns, rows, cells: List.filled(columns * rows, Cell { background }) }
}

// Whatever is drawn outside the picture is left out.
fn Picture.cell(self, column: Int, row: Int) -> edit Cell? {
  if 0 <= column < @columns and 0 <= row < @rows { @cells[row * @columns + column] } else { none }
}

pub fn Picture.set_background(edit self, x: Int, y: Int, rgb: Rgb) {
  edit cell = @cell(x, y.floor_div(2)) else return
  cell.background = rgb
}

pub fn Picture.set_pixel(edit self, x: Int, y: Int, rgb: Rgb) {
  edit cell = @cell(x, y.floor_div(2)) else return
  if y.floor_mod(2) == 0 { cell.top = rgb } else { cell.bottom = rgb }
}

// Dots are twice as fine as pixels, in both directions.
pub fn Picture.set_dot(edit self, x: Int, y: Int, rgb: Rgb) {
  edit cell = @cell(x.floor_div(2), y.floor_div(4)) else return
  cell.dots |= dot_bits[y.floor_mod(4)][x.floor_mod(2)]
  if cell.letter is none { cell.ink = rgb }
}

pub fn Picture.write(edit self, x: Int, y: Int, text: Str, rgb: Rgb) {
  for offset, letter in text.char_list() {
    edit cell = @cell(x + offset, y.floor_div(2)) else continue
    (cell.letter, cell.ink) = (letter, rgb)
  }
}

// Puts a letter in front of whatever has been drawn in its cell.
pub fn Picture.stamp(edit self, x: Int, y: Int, letter: Char, ink: Rgb, background: Rgb) {
  edit cell = @cell(x, y.floor_div(2)) else return
  cell = Cell { background, letter, ink }
}

// The character that shows this cell, its color, and the color behind it.
fn Cell.look(self) -> (Char, Rgb, Rgb) {
  match (@top, @bottom) {
    (some(top), some(bottom)) => (if top == bottom { '█' } else { '▀' }, top, bottom)
    (some(top), none) => ('▀', top, @background)
    (none, some(bottom)) => ('▄', bottom, @background)
    (none, none) => (@letter else braille(@dots), @ink, @background)
  }
}

fn braille(dots: u8) -> Char {
  if dots == 0 {
    ' '
  } else {
    Char.of(0x2800 + u32(dots)) else panic("Braille has 256 patterns")
  }
}

pub fn Picture.show(self, edit frame: Frame, left: Int, top: Int) {
  for index, cell in @cells {
    (letter, ink, background) = cell.look()
    style = Style { color: color(ink), background: color(background) }
    frame.put(left + index % @columns, top + index / @columns, "{letter}", style)
  }
}
