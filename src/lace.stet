// The one lace, which slides through the shoe's eyelets. This module only keeps the accounts, and
// is the only one that can change them.
import ./geometry { Point, pixel, span }

pub const lace_length = 56 * pixel

pub type Length = Int where 0 <= it <= lace_length
pub type Side = left | right
pub type Turn = clockwise | counterclockwise

pub fn Side.other(self) -> Side {
  if self is :left { :right } else { :left }
}

// A bend in the lace. `length` is the lace that's tied up between `at` and the bend or hook before
// it, and `heading` is the direction in which that stretch runs.
pub data Wrap { at: Point, heading: Point, turn: Turn, length: Length }

// `free` is the part between the shoe and the newest wrap, or the tip if there are no wraps.
pub data End { free: Length, hook: Point? = none, wraps: List<Wrap> = [] }

type Event = made(Wrap) | undone(Wrap)

// An end's history has every wrap that it has made or undone, in order. `wrapped_places` has each
// place where either end has ever made one, however briefly, with the newest place last.
pub type Lace {
  pub readonly left: End,
  pub readonly right: End,
  pub readonly wrapped_places: List<Point> = [],
  left_history: ProofOnly<List<Event>> = proof_only([]),
  right_history: ProofOnly<List<Event>> = proof_only([]),
}
  // The two free ends and the wrapped parts always add up to the same length.
  claim @left.free
      + @left.wraps.sum(wrap => wrap.length)
      + @right.free
      + @right.wraps.sum(wrap => wrap.length)
    == lace_length

  // Only an end that has caught something has wraps.
  claim if @left.hook is none { @left.wraps.is_empty() }
  claim if @right.hook is none { @right.wraps.is_empty() }

  // The accounts are true: a wrap ties up just the lace between it and the bend or hook before it.
  claim is_measured(@left) and is_measured(@right)

  // Each wrap that has ever come undone was the newest that its end had at the time.
  claim leads_to(@left_history, @left.wraps) and leads_to(@right_history, @right.wraps)
  claim every method { continues(old self, self) }

  // A place is remembered exactly when a wrap has been made there, so no wrap is overlooked.
  claim every at: Point { @wrapped_places.has(at) == has_wrapped(self, at) }
  claim every wrap in @left.wraps { @wrapped_places.has(wrap.at) }
  claim every wrap in @right.wraps { @wrapped_places.has(wrap.at) }

  // Only making a wrap changes what's remembered.
  claim every method except [wrap] { @wrapped_places == old @wrapped_places }

  // Wraps are only ever added or removed at the newest end of the list.
  claim every method {
    is_stack_change(old @left.wraps, @left.wraps)
      and is_stack_change(old @right.wraps, @right.wraps)
  }

// Two laces are equal if they lie the same way, however they got there.
pub Lace is Equal {
  fn equals(self, other: Lace) -> Bool { @left == other.left and @right == other.right }
}

spec fn is_measured(end: End) -> Bool {
  hook = end.hook else return true
  every i, wrap in end.wraps {
    wrap.length == span(wrap.at, if i == 0 { hook } else { end.wraps[i - 1].at })
  }
}

spec fn is_stack_change(before: [Wrap], after: [Wrap]) -> Bool {
  every i in 0..min(before.size, after.size) { before[i] == after[i] }
}

// Whether these events leave just these wraps, when they start from none and undo only the newest.
spec fn leads_to(history: [Event], wraps: [Wrap]) -> Bool {
  latest = history.last() else return wraps.is_empty()
  earlier = history[..history.size - 1]
  match latest {
    :made(wrap) => wraps.last() == wrap and leads_to(earlier, wraps[..wraps.size - 1])
    :undone(wrap) => leads_to(earlier, wraps + [wrap])
  }
}

// Whether either end has ever made a wrap at this place.
pub spec fn has_wrapped(lace: Lace, at: Point) -> Bool {
  has_made(lace.left_history, at) or has_made(lace.right_history, at)
}

spec fn has_made(history: [Event], at: Point) -> Bool {
  any event in history { event is :made(wrap) and wrap.at == at }
}

// Whether `after` is the same lace at a later time, and not a new one or a copy from the past.
pub spec fn continues(before: Lace, after: Lace) -> Bool {
  before.left_history.is_prefix_of(after.left_history)
    and before.right_history.is_prefix_of(after.right_history)
}

pub spec fn has_same_hooks(before: Lace, after: Lace) -> Bool {
  before.left.hook == after.left.hook and before.right.hook == after.right.hook
}

pub fn Lace.new() -> Lace {
  Lace { left: End { free: lace_length / 2 }, right: End { free: lace_length / 2 } }
}

pub fn Lace.end(self, side: Side) -> read End {
  if side is :left { @left } else { @right }
}

// The point that the shoe swings around, or none if this end is loose.
pub fn End.pivot(self) -> Point? { @wraps.last()?.at else @hook }

// The lace on this side of the eyelets, whether it's free or wrapped.
pub spec fn share(end: End) -> Int { end.free + end.wraps.sum(wrap => wrap.length) }

// Slides lace through the eyelets, so that `side` gets longer.
pub fn Lace.pay_out(edit self, side: Side, amount: Length) {
  require amount <= @end(side.other()).free
  claim @end(side) == End { ..old @end(side), free: (old @end(side)).free + amount }
  claim @end(side.other())
    == End { ..old @end(side.other()), free: (old @end(side.other())).free - amount }

  change = if side is :left { amount } else { -amount }
  @left.free += change
  @right.free -= change
}

pub fn Lace.attach(edit self, side: Side, hook: Point) {
  require @end(side).hook is none
  claim @end(side) == End { ..old @end(side), hook }
  claim @end(side.other()) == old @end(side.other())

  edit end = if side is :left { @left } else { @right }
  end.hook = hook
}

// A wrap shortens the free part, which is what tightens the swing.
pub fn Lace.wrap(edit self, side: Side, wrap: Wrap) {
  require @end(side).hook is not none, wrap.length <= @end(side).free
  proved require @end(side).pivot() is some(pivot) and wrap.length == span(wrap.at, pivot)
  claim @end(side).wraps == (old @end(side)).wraps + [wrap]
  claim @end(side).free == (old @end(side)).free - wrap.length
  claim @end(side.other()) == old @end(side.other())

  edit end = if side is :left { @left } else { @right }
  end.free -= wrap.length
  end.wraps.push(wrap)
  @wrapped_places.push_unique(wrap.at)

  edit history = if side is :left { @left_history } else { @right_history }
  history = proof_only(history + [:made(wrap)])
}

// Undoes the newest wrap, and returns it.
pub fn Lace.unwrap(edit self, side: Side) -> Wrap {
  require not @end(side).wraps.is_empty()
  claim @end(side).wraps + [result] == (old @end(side)).wraps
  claim @end(side).free == (old @end(side)).free + result.length
  claim @end(side.other()) == old @end(side.other())

  edit end = if side is :left { @left } else { @right }
  wrap = end.wraps.pop() else panic("there's a wrap")
  end.free += wrap.length

  edit history = if side is :left { @left_history } else { @right_history }
  history = proof_only(history + [:undone(wrap)])
  wrap
}

pub fn Lace.let_go(edit self, side: Side) {
  claim @end(side).hook is none and @end(side).wraps.is_empty()
  claim @end(side.other()) == old @end(side.other())

  while not @end(side).wraps.is_empty() { _ = @unwrap(side) }

  edit end = if side is :left { @left } else { @right }
  end.hook = none
}
