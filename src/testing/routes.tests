// Keys, and known ways through the rooms. A route has one key for every 0.3 s, and its arrows are
// written as <, >, ^ and v.

pub const up = "\x1b[A"
pub const down = "\x1b[B"
pub const right = "\x1b[C"
pub const left = "\x1b[D"

// What a terminal sends for each key of a route.
pub fn keys_of(route: Str) -> List<Text> {
  route.char_list().map(key => match key {
    '<' => "{left}"
    '>' => "{right}"
    '^' => "{up}"
    'v' => "{down}"
    else => "{key}"
  })
}

// Escapes the Bedroom in 6.10 s, with 5 throws and no socks.
pub const bedroom_route = "dwwawwdwwdwawaddwad>>"

// Escapes the Landing in 8.41 s, with 7 throws and one sock.
pub const landing_route = "dww>awdwwdawawdwwdwawaddwawwd"

// Escapes the Porch with two socks.
pub const porch_route = ">a>  a>aaa> aas>dwa>sw waww>daa<a>a>aa>a"

// Escapes the room with all three socks.
pub fn all_socks_route(room: Str) -> Text {
  match room {
    "Bedroom" => "awwaaw>wd>saawwddw>d>a>"
    "Landing" => ">a> dw>wwwdaaw^aa<w w<dwwwaawda"
    "Bathroom" => ">a^va^awwww>dwadawdaawwwdda<d"
    "Dining room" => " aw^^>^dw>d<<avv> aw>wdwwwdwaa^a<a>>s<dwwdaawa"
    "Kitchen" => ">as>>>^dwww>w><waawd<dwwwwd> a^aw>s^dwad>aa"
    "Porch" => ">awaawaa aaswdwwasaw>aawwddwa<w< awwwsssds>>vvaa"
    "Garden" => ">a>aa> d>aa<waadaawdw>w>aaddaw>d>> waaaw<a"
    else => panic("{room} has no route")
  }
}
