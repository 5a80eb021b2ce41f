// Points and beams, and what a flip does to them.
//
// Everything is a whole number, so that a flip loses nothing and a crossing is found exactly.

// 120 divides by 3, 4 and 5, so beams that start on whole pixels cross on whole steps.
pub const units_per_pixel = 120

// x runs right and y runs up the page. A greater depth is farther from the player.
pub data Point { x: Int, y: Int, depth: Int }

pub fn Point.from_pixels(x: Int, y: Int, depth: Int = 0) -> Point {
  Point { x: x * units_per_pixel, y: y * units_per_pixel, depth: depth * units_per_pixel }
}

// Whether the two are drawn at the same place, however far apart they are in depth.
pub fn Point.overlaps(self, other: Point) -> Bool { @x == other.x and @y == other.y }

pub spec fn Point.mirrors(self, other: Point) -> Bool {
  @x == other.x and @y == other.y and @depth == -other.depth
}

pub fn Point.flipped(self) -> Point {
  claim result.x == @x and result.y == @y and result.depth == -@depth

  Point { ..self, depth: -@depth }
}

// The two ways to see a drawing of a wire cube. Every level starts out as seen from above.
pub type Reading = from_above | from_below

pub fn Reading.other(self) -> Reading {
  if self == :from_above { :from_below } else { :from_above }
}

// Converts between a point's depth before any flip and its depth in this reading, either way.
pub fn Reading.convert(self, point: Point) -> Point {
  if self == :from_above { point } else { point.flipped() }
}

// The three kinds of edge that a cube has. A step along any of them is 5 units long on the page.
pub table Axis | dx: Int | dy: Int | steps: Int {
  rail         | 5       | 0       | 3840
  post         | 0       | 5       | 3840
  ramp         | 4       | 3       | 1920
}

// One edge of a cube. `tilt` is the depth that it gains with each step from its start.
pub data Beam { start: Point, axis: Axis, tilt: Int = 0 }

// What the rules of movement take for granted: a beam starts on a whole pixel, and only ramps
// slope.
pub spec fn Beam.is_regular(self) -> Bool {
  @start.x % units_per_pixel == 0
    and @start.y % units_per_pixel == 0
    and (@axis == :ramp) == (@tilt != 0)
}

pub spec fn are_regular(beams: [Beam]) -> Bool {
  every beam in beams { beam.is_regular() }
}

pub fn Beam.at(self, step: Int) -> Point {
  Point {
    x: @start.x + @axis.dx * step,
    y: @start.y + @axis.dy * step,
    depth: @start.depth + @tilt * step,
  }
}

pub fn Beam.end(self) -> Point { @at(@axis.steps) }

pub fn Beam.has_step(self, step: Int) -> Bool { 0 <= step <= @axis.steps }

pub spec fn Beam.has_point(self, step: Int, point: Point) -> Bool {
  0 <= step <= @axis.steps
    and point.x == @start.x + @axis.dx * step
    and point.y == @start.y + @axis.dy * step
    and point.depth == @start.depth + @tilt * step
}

// Each tick asks this of every beam, so most are ruled out before their end is worked out.
pub fn Beam.has_corner(self, corner: Point) -> Bool {
  claim result == (@start == corner or @end() == corner)

  @start == corner or (@start.x + @axis.dx * @axis.steps == corner.x and @end() == corner)
}

// Downhill is toward the player. This is 1 if that's the beam's end, -1 if it's the start, and 0 if
// the beam is level.
pub fn Beam.downhill(self) -> Int {
  claim (result == 1) == (@end().depth < @start.depth)
  claim (result == -1) == (@end().depth > @start.depth)

  -@tilt.sign()
}

pub fn Beam.flipped(self) -> Beam { Beam { start: @start.flipped(), axis: @axis, tilt: -@tilt } }

// The two are one line on the page, with opposite depths all along it.
pub spec fn Beam.mirrors(self, other: Beam) -> Bool {
  @axis == other.axis and @start.mirrors(other.start) and @tilt == -other.tilt
}

// `seen` is how the beams that were `built` look in this reading.
pub spec fn Reading.shows(self, built: [Beam], seen: [Beam]) -> Bool {
  if self == :from_above { return seen == built }
  seen.size == built.size and every i in 0..seen.size { seen[i].mirrors(built[i]) }
}

pub proof fn a_flip_moves_no_line(beam: Beam, step: Int) {
  claim beam.flipped().has_step(step) == beam.has_step(step)
  claim beam.flipped().at(step).x == beam.at(step).x
  claim beam.flipped().at(step).y == beam.at(step).y
}

pub proof fn a_flip_swaps_near_and_far(beam: Beam, step: Int) {
  claim beam.flipped().at(step).depth == -beam.at(step).depth
  claim beam.flipped().downhill() == -beam.downhill()
}

pub proof fn a_flip_keeps_corners(a: Beam, b: Beam) {
  claim a.flipped().has_corner(b.flipped().start) == a.has_corner(b.start)
  claim a.flipped().has_corner(b.flipped().end()) == a.has_corner(b.end())
}
