// A room, seen from the side. The shoe starts at the left, and the door is at the right.
import ./geometry { Point, Rect, pixel, span }
import ./picture { Rgb }
import ./wrapping { Snag }

// How far the floor is below the ceiling, which is at 0. Rooms are furnished in pixels, and played
// in units.
pub const floor_in_pixels = 40
pub const floor = floor_in_pixels * pixel

pub const door_width = 10 * pixel

// A stretch of wet floor.
pub data Puddle { left: Int, right: Int }

pub data Patch { area: Rect, color: Rgb }
pub data Sign { at: Point, text: Text, color: Rgb }

// How a room is drawn, which has no effect on play. Later patches cover earlier ones.
pub data Look {
  wall: Rgb = 0,
  board_color: Rgb = 0xa87c4a,
  board_shade: Rgb = 0x6b4a2b,
  scenery: List<Patch> = [],
  surfaces: List<Patch> = [],
  signs: List<Sign> = [],
}

// `hooks` are in order from left to right. `hand_speed` is in units a tick. Each of `socks` is the
// corner or hook where one hangs.
pub data Room {
  name: Text = "",
  width: Int,
  start: Point,
  hand_speed: Int = 0,
  furniture: List<Rect> = [],
  hooks: List<Point> = [],
  puddles: List<Puddle> = [],
  socks: List<Point> = [],
  look: Look = Look {},
}

pub fn Room.door(self) -> Int { @width - door_width }

pub spec fn Room.has_corner(self, at: Point) -> Bool {
  any piece in @furniture {
    (at.x == piece.left or at.x == piece.right) and (at.y == piece.top or at.y == piece.bottom)
  }
}

pub fn Room.snags(self) -> List<Snag> {
  // The lace can bend around every hook and every corner of furniture, and around nothing else.
  claim every at in @hooks { result.has(Snag { at, is_hook: true }) }
  claim every piece in @furniture {
    result.has(Snag { at: Point { x: piece.left, y: piece.top } })
      and result.has(Snag { at: Point { x: piece.right, y: piece.top } })
      and result.has(Snag { at: Point { x: piece.left, y: piece.bottom } })
      and result.has(Snag { at: Point { x: piece.right, y: piece.bottom } })
  }

  claim every snag in result {
    if snag.is_hook { @hooks.has(snag.at) } else { @has_corner(snag.at) }
  }

  corners = @furniture.flat_map(piece => piece.corners().map(at => Snag { at }))
  corners + @hooks.map(at => Snag { at, is_hook: true })
}

// Moves a ball's center out of the walls and furniture that the ball overlaps.
pub fn Room.push_clear(self, center: Point, radius: Int) -> Point {
  open = Rect { left: radius, top: radius, right: @width - radius, bottom: floor - radius }
  var moved = open.nearest_point(center)
  for piece in @furniture {
    surface = piece.nearest_point(moved)
    gap = moved.distance(surface)
    if 0 < gap < radius {
      moved = surface.plus(moved.minus(surface).scaled(radius, gap))
    }
  }

  moved
}

// Whether every wall, and every point of every piece of furniture, is at least `gap` from `center`.
pub spec fn Room.is_clear(self, center: Point, gap: Int) -> Bool {
  gap <= center.x <= @width - gap and gap <= center.y <= floor - gap and every piece in @furniture {
    every place: Point {
      if piece.covers(place) { span(place, center) >= gap }
    }
  }
}

// Whether a ball fits here without overlapping a wall or any furniture.
pub fn Room.fits(self, center: Point, radius: Int) -> Bool {
  claim result == @is_clear(center, radius)

  radius <= center.x <= @width - radius
    and radius <= center.y <= floor - radius
    and @furniture.all(piece => piece.nearest_point(center).distance(center) >= radius)
}
