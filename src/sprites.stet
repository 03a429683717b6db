// Small pictures, with a letter for each pixel.
import ./picture { Picture, Rgb }

table ink(letter: u8) -> Rgb? {
  'R'  => 0xe8392f  // canvas
  'W'  => 0xffffff  // rubber, and the eye
  'K'  => 0x101018  // pupil
  'T'  => 0xff8fc0  // tongue
  'B'  => 0x8fd0ff  // water
  'H'  => 0xe0a47c  // skin
  'h'  => 0xb87a58  // creases
  'S'  => 0x3f9c5a  // sleeve
  's'  => 0x2c7342  // cuff
  'M'  => 0xff4fe0  // a sock's stripes
  else => none
}

// Two frames, between which the tongue flaps.
pub const shoe = [
  [
    ".....TTT...",
    "RR..TT.TT..",
    "RRRRRR.....",
    "RRRRWKRRR..",
    "RRRRRRRRRWW",
    "WWWWWWWWWWW",
  ],
  [
    "......TTT..",
    "RR..TTT....",
    "RRRRRR.....",
    "RRRRWKRRR..",
    "RRRRRRRRRWW",
    "WWWWWWWWWWW",
  ],
]

pub const splash = [
  "...B.........B...",
  "B.......B.......B",
  "..B...........B..",
  ".................",
  "B...............B",
  ".B.............B.",
  ".BB...........BB.",
  "..BB.........BB..",
  "BBBBBBBBBBBBBBBBB",
]

pub const sock = [
  "WWW..",
  "MMM..",
  "WWW..",
  "MMM..",
  "MMMMW",
  ".MMMW",
]

pub const sleeve = [".", ".", ".", "S", "S", "S", "S", "S", "s", ".", "."]

pub const open_hand = [
  "......HHH.......",
  ".....HHH........",
  "ss..HHHHHHHHHHH.",
  "ssHHHHHHHh......",
  "ssHHHHHHHHHHHHHH",
  "ssHHHHHHHh......",
  "ssHHHHHHHHHHHHH.",
  "ssHHHHHHHh......",
  "ss..hHHHHHHHH...",
  "ss..............",
]

pub const closed_hand = [
  "................",
  "......HHHHH.....",
  "ss..HHHHHHHHHH..",
  "ssHHHHHHHhhhhHH.",
  "ssHHHHHHHHHHHHH.",
  "ssHHHHHHHhhhhHH.",
  "ssHHHHHHHHHHHHH.",
  "ssHHHHHHHhhhhH..",
  "ss..hHHHHHHHH...",
  "ss..............",
]

// The sprite's first column is at `x`. It's mirrored if `direction` is -1.
pub fn draw(edit picture: Picture, sprite: [Str], x: Int, y: Int, direction: Int = 1) {
  for row, line in sprite {
    for column, letter in line.bytes {
      if ink(letter) is some(color) { picture.set_pixel(x + column * direction, y + row, color) }
    }
  }
}
