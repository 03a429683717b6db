// Which hook a throw catches, and how far it gets if there's none.
import ./geometry { Point, Rect, pixel, span, touches }

// How close the tip has to pass to a hook.
const catch_radius = 2 * pixel

// The way that a throw would go, whether or not it's made: straight from `from` through `toward`,
// until it has used `reach` of lace.
pub data ThrowPath { from: Point, toward: Point, reach: Int }

// The rule for a throw's path. It's kept apart from the code, so that one slip can't change both.
pub spec fn is_on_path(
  hook: Point,
  from: Point,
  toward: Point,
  reach: Int,
  furniture: [Rect],
) -> Bool {
  (aim_x, aim_y) = (toward.x - from.x, toward.y - from.y)
  (x, y) = (hook.x - from.x, hook.y - from.y)
  is_ahead = aim_x * x + aim_y * y > 0
  width = 2 * pixel * span(toward, from)
  is_near_line = -width <= aim_x * y - aim_y * x <= width
  is_ahead
    and is_near_line
    and span(hook, from) <= reach
    and every piece in furniture { not touches(piece, from, hook) }
}

// Whether `caught` is the nearest hook on the path, or is none because the path has no hooks.
pub spec fn is_first_hook(
  caught: Point?,
  from: Point,
  toward: Point,
  reach: Int,
  hooks: [Point],
  furniture: [Rect],
) -> Bool {
  first = caught
    else return every hook in hooks { not is_on_path(hook, from, toward, reach, furniture) }

  hooks.has(first) and is_on_path(first, from, toward, reach, furniture) and every hook in hooks {
    if is_on_path(hook, from, toward, reach, furniture) { span(first, from) <= span(hook, from) }
  }
}

// Whether the hook is along the throw's path: ahead, near the line, in reach and not hidden.
fn ThrowPath.passes(self, hook: Point, furniture: [Rect]) -> Bool {
  claim result == is_on_path(hook, @from, @toward, @reach, furniture)

  line = @toward.minus(@from)
  offset = hook.minus(@from)
  line.dot(offset) > 0
    and line.cross(offset).abs() <= catch_radius * line.length()
    and offset.length() <= @reach
    and not furniture.any(piece => piece.blocks(@from, hook))
}

pub fn ThrowPath.first_hook(self, hooks: [Point], furniture: [Rect]) -> Point? {
  claim is_first_hook(result, @from, @toward, @reach, hooks, furniture)

  var first: Point? = none
  for at, hook in hooks {
    invariant is_first_hook(first, @from, @toward, @reach, hooks[..at], furniture)

    if not @passes(hook, furniture) { continue }
    if first is some(best) and best.distance(@from) <= hook.distance(@from) { continue }
    first = hook
  }

  first
}

// Where the tip stops if it catches nothing, to within a pixel.
pub fn ThrowPath.farthest_point(self, furniture: [Rect]) -> Point {
  line = @toward.minus(@from)
  if line.length() == 0 { return @from }

  var tip = @from
  for pixels in 1..=@reach / pixel {
    next = @from.plus(line.scaled(pixels * pixel, line.length()))
    if furniture.any(piece => piece.blocks(@from, next)) { break }
    tip = next
  }

  tip
}
