// Where beams cross on the page, and which crossings block the runner.
import ./space { Beam, Point }

// A blocked runner stops this many steps short of the crossing, which is 12 pixels.
pub const clearance = 288

// A place on the page that two beams share, as a step along each of them.
pub data Crossing { own_step: Int, other_step: Int }

// The rule, stated without any geometry: `other` crosses `own` at these steps, and is in front.
pub spec fn is_barred(own: Beam, own_step: Int, other: Beam, other_step: Int) -> Bool {
  cross_at(own, own_step, other, other_step)
    and other.start.depth + other.tilt * other_step < own.start.depth + own.tilt * own_step
}

pub spec fn cross_at(own: Beam, own_step: Int, other: Beam, other_step: Int) -> Bool {
  own.axis != other.axis
    and 0 <= own_step <= own.axis.steps
    and 0 <= other_step <= other.axis.steps
    and lines_meet_at(own, own_step, other, other_step)
}

pub spec fn lines_meet_at(own: Beam, own_step: Int, other: Beam, other_step: Int) -> Bool {
  own.start.x + own.axis.dx * own_step == other.start.x + other.axis.dx * other_step
    and own.start.y + own.axis.dy * own_step == other.start.y + other.axis.dy * other_step
}

// The two beams meet at these steps, in depth as well as on the page.
pub spec fn touch_at(own: Beam, own_step: Int, other: Beam, other_step: Int) -> Bool {
  lines_meet_at(own, own_step, other, other_step)
    and own.start.depth + own.tilt * own_step == other.start.depth + other.tilt * other_step
}

// A Crossing whose steps may be of any size.
pub spec data Meeting { own_step: Int, other_step: Int }

// Two lines meet only once, so no crossing falls between steps, where the claims would miss it.
pub proof fn lines_meet_on_whole_steps(own: Beam, other: Beam) {
  require own.is_regular() and other.is_regular() and own.axis != other.axis
  claim any at: Meeting { lines_meet_at(own, at.own_step, other, at.other_step) }

  (x, y) = (other.start.x - own.start.x, other.start.y - own.start.y)
  determinant = own.axis.dx * other.axis.dy - own.axis.dy * other.axis.dx
  found = Meeting {
    own_step: (x * other.axis.dy - y * other.axis.dx) / determinant,
    other_step: (x * own.axis.dy - y * own.axis.dx) / determinant,
  }

  prove lines_meet_at(own, found.own_step, other, found.other_step) by {
    cases own.axis, other.axis
  }
}

pub fn find_crossing(own: Beam, other: Beam) -> Crossing? {
  claim if result is some(found) { cross_at(own, found.own_step, other, found.other_step) }
  claim every found: Crossing {
    if cross_at(own, found.own_step, other, found.other_step) { result == found }
  }

  if own.axis == other.axis { return none }

  // This is Cramer's rule, for the two lines' equations.
  (x, y) = (other.start.x - own.start.x, other.start.y - own.start.y)
  determinant = own.axis.dx * other.axis.dy - own.axis.dy * other.axis.dx
  own_step = (x * other.axis.dy - y * other.axis.dx) / determinant
  if not own.has_step(own_step) { return none }
  other_step = (x * own.axis.dy - y * own.axis.dx) / determinant
  if not other.has_step(other_step) { return none }
  if not own.at(own_step).overlaps(other.at(other_step)) { return none }
  Crossing { own_step, other_step }
}

// The step at which `other` lies across `own` and in front of it, if there is one.
pub fn barred_step(own: Beam, other: Beam) -> Int? {
  claim every at: Crossing {
    if is_barred(own, at.own_step, other, at.other_step) { result == at.own_step }
  }

  claim if result is some(step) {
    any other_step: Int { is_barred(own, step, other, other_step) }
  }

  Crossing { own_step, other_step } = try find_crossing(own, other)
  if other.at(other_step).depth < own.at(own_step).depth { own_step } else { none }
}

// Whether a move from `from` to `to` comes to `bar`. A runner who's already on a bar, because of a
// flip, can leave it either way.
pub spec fn reaches(from: Int, to: Int, bar: Int) -> Bool { from < bar <= to or to <= bar < from }

pub spec fn is_between(from: Int, at: Int, to: Int) -> Bool { from <= at <= to or to <= at <= from }

// Cuts a move short so that it ends `margin` before `bar`. It never pushes the runner back.
pub fn stop_short(from: Int, to: Int, bar: Int, margin: Int) -> Int {
  if from < to and from < bar { return max(from, min(to, bar - margin)) }
  if to < from and bar < from { return min(from, max(to, bar + margin)) }
  to
}

// The step that a runner gets to, who tries to go along `own` from one step to another.
pub fn travel(beams: [Beam], own: Beam, from: Int, to: Int) -> Int {
  claim is_between(from, result, to)

  // The runner never goes through a beam that's in front.
  claim is_clear(beams, own, from, result)

  // Nothing else stops the runner: there's a beam in front, just ahead.
  claim result == to or is_barred_ahead(beams, own, from, to, result)

  var reached = to
  for other in beams {
    if barred_step(own, other) is some(bar) { reached = stop_short(from, reached, bar, clearance) }
  }

  reached
}

// A move along `own` comes to no beam that's in front.
pub spec fn is_clear(beams: [Beam], own: Beam, from: Int, to: Int) -> Bool {
  every other in beams {
    every at: Crossing {
      if is_barred(own, at.own_step, other, at.other_step) { not reaches(from, to, at.own_step) }
    }
  }
}

// A move along `own` that was stopped at `stop` has a beam in front, just ahead.
pub spec fn is_barred_ahead(beams: [Beam], own: Beam, from: Int, to: Int, stop: Int) -> Bool {
  any other in beams {
    any at: Crossing {
      is_barred(own, at.own_step, other, at.other_step)
        and is_just_ahead(from, to, stop, at.own_step, clearance)
    }
  }
}

pub spec fn is_just_ahead(from: Int, to: Int, at: Int, bar: Int, margin: Int) -> Bool {
  if from < to { at < bar <= at + margin } else { at - margin <= bar < at }
}

// Of two beams that cross without touching, the other blocks in exactly one of the two readings.
pub proof fn a_flip_opens_or_closes_each_crossing(own: Beam, other: Beam, at: Crossing) {
  require cross_at(own, at.own_step, other, at.other_step)
  require own.at(at.own_step).depth != other.at(at.other_step).depth
  claim (barred_step(own, other) is none) != (barred_step(own.flipped(), other.flipped()) is none)
}

pub proof fn a_shared_corner_never_blocks(own: Beam, other: Beam) {
  require own.has_corner(other.start) or own.has_corner(other.end())
  claim barred_step(own, other) is none
}
