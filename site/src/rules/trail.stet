// The route that the runner has taken through the scaffold.
//
// Its depths are those from before any flip. A flip turns the runner over along with the scaffold,
// so it takes them nowhere on it, and adds nothing to the route.
import ./block { side, slant_x, slant_y }
import ./crossing { touch_at }
import ./runner { Stance }
import ./space { Axis, Beam, Point, are_regular, units_per_pixel }

const mark_spacing = 14 * units_per_pixel
const meters_per_side = 7.0

// `is_leap` means that the runner came here straight through depth, by landing on a nearer or a
// farther rail, or by going into a nearer or a farther door.
pub data Mark { at: Point, is_leap: Bool = false }

pub type Trail { pub readonly marks: List<Mark> }
  claim @marks.size > 0

pub fn Trail.new(start: Point) -> Trail {
  claim result.marks == [Mark { at: start }] and every beams: List<Beam> { result.is_fair(beams) }

  Trail { marks: [Mark { at: start }] }
}

// The rule: a route changes depth only along a ramp, or by a leap, which does nothing else.
pub spec fn Trail.is_fair(self, beams: [Beam]) -> Bool {
  opaque
  not @marks[0].is_leap
    and every i in 1..@marks.size { is_fair_piece(beams, @marks[i - 1].at, @marks[i]) }
}

pub spec fn is_fair_piece(beams: [Beam], from: Point, mark: Mark) -> Bool {
  to = mark.at
  if mark.is_leap {
    return from.x == to.x and from.y == to.y and from.depth != to.depth
  }

  from.depth == to.depth or any ramp in beams { is_on_ramp(from, ramp) and is_on_ramp(to, ramp) }
}

pub spec fn is_on_ramp(point: Point, beam: Beam) -> Bool {
  beam.axis == :ramp and beam.has_point((point.x - beam.start.x) / Axis.ramp.dx, point)
}

pub spec fn Trail.leap_count(self) -> Int { @marks.count(mark => mark.is_leap) }

// The two ends of each leap, in order.
pub spec fn leaps_among(marks: [Mark]) -> [[Point]] {
  if marks.size < 2 { return [] }
  (from, mark) = (marks[marks.size - 2].at, marks[marks.size - 1])
  leaps_among(marks[..marks.size - 1]) + if mark.is_leap { [[from, mark.at]] } else { [] }
}

pub spec fn Trail.tip(self) -> Point { @marks[@marks.size - 1].at }

// The last mark is on the runner's ramp, or if they aren't on one, at their depth.
pub spec fn Trail.leads_to(self, stance: Stance) -> Bool {
  match stance {
    :on_beam(footing) if footing.beam.axis == :ramp => is_on_ramp(@tip(), footing.beam)
    :on_beam(footing) => footing.beam.start.depth == @tip().depth
    :in_air(flight) => flight.at.depth == @tip().depth
  }
}

// All that the route needs to know of a tick. Unlike what blocks, it's the same in both readings.
pub spec fn is_unbroken(before: Stance, after: Stance) -> Bool {
  match (before, after) {
    (:on_beam(from), :on_beam(to)) => from.beam == to.beam
      or any turn in [0, from.step, from.beam.axis.steps] {
        touch_at(from.beam, turn, to.beam, to.entry_step())
      }
    (:on_beam(from), :in_air(to)) => to.at.depth
        == from.beam.start.depth + from.beam.tilt * from.step
      or from.beam.has_point(0, to.at)
      or from.beam.has_point(from.beam.axis.steps, to.at)
    (:in_air(from), :in_air(to)) => to.at.depth == from.at.depth
    (:in_air(_), :on_beam(to)) => to.beam.axis == :rail
  }
}

pub spec fn lands_at_another_depth(before: Stance, after: Stance) -> Bool {
  before is :in_air(from) and after is :on_beam(to) and to.beam.start.depth != from.at.depth
}

// Adds one tick's move. Each end of a run on a ramp gets a mark, or a piece of the route would cut
// the corner, and go through depth where there's no ramp.
pub fn Trail.follow(edit self, before: Stance, after: Stance, beams: ProofOnly<List<Beam>>) {
  proved require are_regular(beams) and before.is_among(beams) and after.is_among(beams)
  proved require @is_fair(beams) and @leads_to(before) and is_unbroken(before, after)
  claim @is_fair(beams) and @leads_to(after) and @marks.starts_with(old @marks)
  claim @leap_count()
    == old @leap_count() + if lands_at_another_depth(before, after) { 1 } else { 0 }

  (from, to) = (before.point(), after.point())
  if ramp_under(before) != ramp_under(after) {
    turn = turning_point(from, after)
    prove if before is :on_beam(footing) and footing.beam.axis == :ramp {
      is_on_ramp(turn, footing.beam)
    }

    prove is_fair_piece(beams, @tip(), Mark { at: turn })
    @mark(turn)
  }

  prove @is_fair(beams)
  prove lands_at_another_depth(before, after) == (before is :in_air(_) and from.depth != to.depth)
  prove @leads_to(if lands_at_another_depth(before, after) { before } else { after })
  if before is :in_air(_) and from.depth != to.depth { @leap(from.depth, to) } else { @pass(to) }
}

fn ramp_under(stance: Stance) -> Beam? {
  if stance is :on_beam(footing) and footing.beam.axis == :ramp { footing.beam } else { none }
}

// Where a runner who was at `from` a tick ago came onto a ramp, or left one.
fn turning_point(from: Point, after: Stance) -> Point {
  match after {
    :on_beam(footing) => footing.entrance()
    // They've either jumped from where they were, or run on to the end and off it.
    :in_air(flight) => if flight.at.depth == from.depth { from } else { flight.at }
  }
}

// Adds a mark if the last one is far enough behind.
fn Trail.pass(edit self, at: Point) {
  last = @marks[@marks.size - 1].at
  if (at.x - last.x).abs() + (at.y - last.y).abs() >= mark_spacing { @mark(at) }
}

fn Trail.mark(edit self, at: Point, is_leap: Bool = false) {
  claim @tip() == at and @marks.starts_with(old @marks)
  claim @leap_count() == old @leap_count() + if is_leap { 1 } else { 0 }
  claim every beams: List<Beam> {
    if (old self).is_fair(beams) and is_fair_piece(beams, old @tip(), Mark { at, is_leap }) {
      @is_fair(beams)
    }
  }

  @marks.push(Mark { at, is_leap })
}

fn Trail.leap(edit self, from_depth: Int, to: Point) {
  @mark(Point { ..to, depth: from_depth })
  @mark(to, is_leap: true)
}

// The door takes a runner who looks near enough, so it may be at any depth from them.
pub fn Trail.finish(edit self, stance: Stance, door: Point, beams: ProofOnly<List<Beam>>) {
  proved require are_regular(beams) and stance.is_among(beams)
  proved require @is_fair(beams) and @leads_to(stance)
  claim @is_fair(beams) and @tip() == door and @marks.starts_with(old @marks)

  if ramp_under(stance) is not none { @mark(stance.point()) }
  depth = stance.point().depth
  is_led_there = stance is :on_beam(footing) and footing.beam.has_corner(door)
  if is_led_there or depth == door.depth { @mark(door) } else { @leap(depth, door) }
}

// Forgets the marks that led to a fall.
pub fn Trail.rewind(edit self, size: Int) {
  require size > 0
  claim @marks == old @marks[..min(size, @marks.size)]
  claim every beams: List<Beam> {
    if (old self).is_fair(beams) { @is_fair(beams) }
  }

  @marks.truncate(size)
}

pub fn Trail.meters_on_paper(self) -> F64 { @meters((x, y, _) => x.hypot(y)) }

pub fn Trail.meters_in_space(self) -> F64 {
  @meters((x, y, depth) => (x - slant_x * depth).hypot(y - slant_y * depth).hypot(depth))
}

fn Trail.meters(self, length: fn(F64, F64, F64) -> F64) -> F64 {
  var units = 0.0
  for i in 1..@marks.size {
    (from, to) = (@marks[i - 1].at, @marks[i].at)
    units += length(F64(to.x - from.x), F64(to.y - from.y), F64(to.depth - from.depth))
  }

  units / F64(side * units_per_pixel) * meters_per_side
}

// The parts of the route between its leaps.
pub fn Trail.stretches(self) -> List<List<Point>> {
  var stretches: List<List<Point>> = [[]]
  for mark in @marks {
    if mark.is_leap { stretches.push([]) }
    stretches[stretches.size - 1].push(mark.at)
  }

  stretches
}

pub fn Trail.leaps(self) -> List<List<Point>> {
  claim if not @marks[0].is_leap { result.size == @leap_count() }
  claim result == leaps_among(@marks)

  var leaps = List<List<Point>>()
  for i in 1..@marks.size {
    if @marks[i].is_leap { leaps.push([@marks[i - 1].at, @marks[i].at]) }
  }

  leaps
}

// The route as the reveal draws it, straightened until it has at most `most` marks. It has more
// only if its leaps and ramps need them.
pub fn Trail.abridged(self, most: Int, beams: [Beam]) -> Trail {
  require most > 0
  claim if @marks.size <= most { result == self }
  claim result.marks[0] == @marks[0] and result.tip() == @tip()
  claim leaps_among(result.marks) == leaps_among(@marks)
  claim if @is_fair(beams) { result.is_fair(beams) }

  // Once the slack has passed the route's whole length, more of it wouldn't help.
  length = @meters_on_paper() / meters_per_side * F64(side * units_per_pixel)
  var route = self, slack = F64(units_per_pixel)
  while route.marks.size > most and slack < 2.0 * length {
    route = route.straightened(slack, beams)
    slack *= 2.0
  }

  route
}

// Takes each shortcut that saves at most `slack` on paper, skips no leap and changes depth fairly.
fn Trail.straightened(self, slack: F64, beams: [Beam]) -> Trail {
  claim result.marks[0] == @marks[0] and result.tip() == @tip()
  claim leaps_among(result.marks) == leaps_among(@marks)
  claim if @is_fair(beams) { result.is_fair(beams) }

  var route = Trail { marks: [@marks[0]] }, walked = 0.0
  for i in 1..@marks.size {
    invariant route.marks[0] == @marks[0] and leaps_among(route.marks) == leaps_among(@marks[..i])
    invariant if i == @marks.size or @marks[i].is_leap { route.tip() == @marks[i - 1].at }
    invariant if @is_fair(beams) {
      route.is_fair(beams) and (i == @marks.size or is_fair_piece(beams, route.tip(), @marks[i]))
    }

    (kept, mark) = (route.marks[route.marks.size - 1].at, @marks[i])
    walked += distance(@marks[i - 1].at, mark.at)
    is_skipped = @marks.get(i + 1) is some(next)
      and not (mark.is_leap or next.is_leap)
      and walked + distance(mark.at, next.at) <= distance(kept, next.at) + slack
      and can_join(beams, kept, next.at)
    if not is_skipped {
      route.mark(mark.at, is_leap: mark.is_leap)
      walked = 0.0
    }
  }

  route
}

fn distance(from: Point, to: Point) -> F64 { F64(to.x - from.x).hypot(F64(to.y - from.y)) }

// Whether a straight line between the two keeps its depth, or goes along one ramp.
fn can_join(beams: [Beam], from: Point, to: Point) -> Bool {
  from.depth == to.depth or beams.any(beam => lies_on_ramp(from, beam) and lies_on_ramp(to, beam))
}

fn lies_on_ramp(point: Point, beam: Beam) -> Bool {
  step = (point.x - beam.start.x) / Axis.ramp.dx
  beam.axis == :ramp and beam.has_step(step) and beam.at(step) == point
}

// The last `count` marks.
pub fn Trail.latest(self, count: Int) -> Trail {
  require count > 0

  Trail { marks: @marks[max(0, @marks.size - count)..] }
}
