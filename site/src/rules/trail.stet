// The route that the runner has taken through the scaffold.
//
// Its depths are those from before any flip. A flip turns the runner over along with the scaffold,
// so it takes them nowhere on it, and adds nothing to the route.
import ./block { side, slant_x, slant_y }
import ./runner { Stance }
import ./space { Beam, Point, units_per_pixel }

const mark_spacing = 14 * units_per_pixel
const meters_per_side = 7.0

// `is_leap` means that the runner came here straight through depth, by landing on a nearer or a
// farther rail, or by going into a nearer or a farther door.
pub data Mark { at: Point, is_leap: Bool = false }

pub type Trail { pub readonly marks: List<Mark> }
  claim @marks.size > 0

pub fn Trail.new(start: Point) -> Trail { Trail { marks: [Mark { at: start }] } }

// Adds one tick's move. Each end of a run on a ramp gets a mark, or a piece of the route would cut
// the corner, and go through depth where there's no ramp.
pub fn Trail.follow(edit self, before: Stance, after: Stance) {
  (from, to) = (before.point(), after.point())
  if ramp_under(before) != ramp_under(after) { @mark(turning_point(from, after)) }
  if before is :in_air(_) and from.depth != to.depth { @leap(from.depth, to) } else { @pass(to) }
}

fn ramp_under(stance: Stance) -> Beam? {
  if stance is :on_beam(footing) and footing.beam.axis == :ramp { footing.beam } else { none }
}

// Where a runner who was at `from` a tick ago came onto a ramp, or left one.
fn turning_point(from: Point, after: Stance) -> Point {
  match after {
    :on_beam(footing) => footing.entrance()
    // They've either jumped from where they were, or run on to the end and off it.
    :in_air(flight) => if flight.at.depth == from.depth { from } else { flight.at }
  }
}

// Adds a mark if the last one is far enough behind.
fn Trail.pass(edit self, at: Point) {
  last = @marks[@marks.size - 1].at
  if (at.x - last.x).abs() + (at.y - last.y).abs() >= mark_spacing { @mark(at) }
}

fn Trail.mark(edit self, at: Point) { @marks.push(Mark { at }) }

fn Trail.leap(edit self, from_depth: Int, to: Point) {
  @mark(Point { ..to, depth: from_depth })
  @marks.push(Mark { at: to, is_leap: true })
}

// The door takes a runner who looks near enough, so it may be at any depth from them.
pub fn Trail.finish(edit self, stance: Stance, exit: Point) {
  if ramp_under(stance) is not none { @mark(stance.point()) }
  depth = stance.point().depth
  is_led_there = stance is :on_beam(footing) and footing.beam.has_corner(exit)
  if is_led_there or depth == exit.depth { @mark(exit) } else { @leap(depth, exit) }
}

// Forgets the marks that led to a fall.
pub fn Trail.rewind(edit self, size: Int) {
  require size > 0

  @marks.truncate(size)
}

pub fn Trail.meters_on_paper(self) -> F64 { @meters((x, y, _) => x.hypot(y)) }

pub fn Trail.meters_in_space(self) -> F64 {
  @meters((x, y, depth) => (x - slant_x * depth).hypot(y - slant_y * depth).hypot(depth))
}

fn Trail.meters(self, length: fn(F64, F64, F64) -> F64) -> F64 {
  var units = 0.0
  for i in 1..@marks.size {
    (from, to) = (@marks[i - 1].at, @marks[i].at)
    units += length(F64(to.x - from.x), F64(to.y - from.y), F64(to.depth - from.depth))
  }

  units / F64(side * units_per_pixel) * meters_per_side
}

// The parts of the route between its leaps.
pub fn Trail.stretches(self) -> List<List<Point>> {
  var stretches: List<List<Point>> = [[]]
  for mark in @marks {
    if mark.is_leap { stretches.push([]) }
    stretches[stretches.size - 1].push(mark.at)
  }

  stretches
}

pub fn Trail.leaps(self) -> List<List<Point>> {
  var leaps = List<List<Point>>()
  for i in 1..@marks.size {
    if @marks[i].is_leap { leaps.push([@marks[i - 1].at, @marks[i].at]) }
  }

  leaps
}

// The last `count` marks.
pub fn Trail.latest(self, count: Int) -> Trail {
  require count > 0

  Trail { marks: @marks[max(0, @marks.size - count)..] }
}
