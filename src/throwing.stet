// Which hook a throw catches.
import ./geometry { Point, Rect, pixel }

// How close the tip has to pass to a hook.
const catch_radius = 2 * pixel

// A throw flies straight from `from` through `toward`, until it has used `reach` of lace.
pub data Throw { from: Point, toward: Point, reach: Int }

// Whether the hook is along the throw's path: ahead, near the line, in reach and not hidden.
fn Throw.passes(self, hook: Point, furniture: [Rect]) -> Bool {
  line = @toward.minus(@from)
  offset = hook.minus(@from)
  line.dot(offset) > 0
    and line.cross(offset).abs() <= catch_radius * line.length()
    and offset.length() <= @reach
    and not furniture.any(piece => piece.blocks(@from, hook))
}

pub fn Throw.first_hook(self, hooks: [Point], furniture: [Rect]) -> Point? {
  claim (result is none) == every hook in hooks { not @passes(hook, furniture) }
  claim if result is some(caught) { hooks.has(caught) and @passes(caught, furniture) }
  claim if result is some(caught) {
    every hook in hooks {
      if @passes(hook, furniture) { caught.distance(@from) <= hook.distance(@from) }
    }
  }

  // A throw never catches something that's out of reach, or behind the thrower.
  claim if result is some(caught) {
    caught.distance(@from) <= @reach
      and (caught.x - @from.x) * (@toward.x - @from.x)
          + (caught.y - @from.y) * (@toward.y - @from.y)
        > 0
  }

  var first: Point? = none
  for at, hook in hooks {
    invariant match first {
      none => every seen in hooks[..at] { not @passes(seen, furniture) }
      some(best) => hooks.has(best) and @passes(best, furniture) and every seen in hooks[..at] {
        if @passes(seen, furniture) { best.distance(@from) <= seen.distance(@from) }
      }
    }

    if not @passes(hook, furniture) { continue }
    if first is some(best) and best.distance(@from) <= hook.distance(@from) { continue }
    first = hook
  }

  first
}
