// A player with no tricks, who goes hand over hand from each hook to the next.
import ../chase { Chase, Command }
import ../geometry { pixel }

pub fn next_command(chase: Chase) -> Command {
  shoe = chase.shoe
  target = chase.target()
  lead = chase.lead() else {
    can_catch = shoe.would_catch(:right, target, chase.room) is not none
    return if can_catch and target.x > shoe.at.x {
      :throw_or_let_go(:right)
    } else {
      :lean(:forward)
    }
  }

  end = shoe.lace.end(lead)
  pivot = end.pivot() else panic("the lead is hooked")
  if pivot.y + end.free > 35 * pixel { return :reel_in }
  if shoe.is_hooked(lead.other()) { return :throw_or_let_go(lead.other()) }

  // It only lets go in mid-swing when the lace can't span the gap to any hook that's ahead.
  hook = end.hook else panic("the lead is hooked")
  if not chase.room.hooks.any(next => next.x > hook.x and next.distance(hook) <= 56 * pixel) {
    if shoe.at.x > pivot.x + 6 * pixel and shoe.velocity.x > 1000 { return :throw_or_let_go(lead) }
  } else {
    if end.hook == target { return :aim_farther }
    is_close = target.y + target.distance(shoe.at) < 44 * pixel
    if is_close and shoe.would_catch(lead.other(), target, chase.room) == target {
      return :throw_or_let_go(lead.other())
    }
  }

  is_blocked = shoe.at.x < pivot.x and shoe.velocity.x == 0
  if is_blocked or end.free > 18 * pixel { return :reel_in }
  :lean(if shoe.velocity.x < -300 { :backward } else { :forward })
}
