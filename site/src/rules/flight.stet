// Moving through the air. A runner keeps the depth that they took off at, and lands on the first
// rail that's under their feet on the page, however near or far it is.
import ./crossing { is_between, is_just_ahead, reaches, stop_short }
import ./footing { Footing }
import ./space { Axis, Beam, Point, units_per_pixel }
import ./steering { Steering, approach }

// Speeds are in units per tick, which is the same number as pixels per second.
const gravity = 12
const fastest_fall = 1000
const air_speed = 300
const air_control = 12
const wall_clearance = 12 * units_per_pixel

pub data Flight { at: Point, x_speed: Int, y_speed: Int, is_blocked: Bool = false }

pub fn Flight.flipped(self) -> Flight { Flight { ..self, at: @at.flipped() } }

// Leaves a beam with the speed that the runner had on it.
pub fn Flight.leaving(footing: Footing) -> Flight {
  speed = if footing.is_blocked { 0 } else { footing.speed }
  axis = footing.beam.axis
  Flight { at: footing.point(), x_speed: speed * axis.dx, y_speed: speed * axis.dy }
}

// Moves the runner for one tick, and returns their footing if they land.
pub fn Flight.fly(edit self, beams: [Beam], steering: Steering) -> Footing? {
  is_launched = steering.x * @x_speed > air_speed
  if not is_launched {
    @x_speed = approach(@x_speed, steering.x * air_speed, air_control)
  }

  @y_speed = max(@y_speed - gravity, -fastest_fall)

  from = @at
  x = drift(beams, from, from.x + @x_speed)
  @is_blocked = x != from.x + @x_speed
  @at = Point { x, y: from.y + @y_speed, depth: from.depth }

  // A fast fall can come to several rails in one tick. The highest is first, and then the nearest.
  rails = beams.filter(beam => catches(beam, from, @at))
  floor = try rails.min_by(rail => (-rail.start.y, rail.start.depth))
  Footing { beam: floor, step: landing_step(beams, floor, x), speed: @x_speed / floor.axis.dx }
}

// Rounds x down to a step, unless that puts the runner on a post, which they could leave either
// way.
fn landing_step(beams: [Beam], floor: Beam, x: Int) -> Int {
  step = (x - floor.start.x) / Axis.rail.dx
  rounded = floor.at(step).x
  is_onto_post = rounded < x and beams.any(beam => beam.axis == :post and beam.start.x == rounded)
  if is_onto_post { step + 1 } else { step }
}

// In the air, a post is a wall if it's in front of the runner and level with their feet.
fn is_wall(beam: Beam, runner: Point) -> Bool {
  beam.axis == :post
    and beam.start.depth < runner.depth
    and beam.start.y <= runner.y <= beam.end().y
}

// There's no wall that a flip doesn't open.
pub proof fn a_flip_opens_every_wall(beam: Beam, runner: Point) {
  claim not (is_wall(beam, runner) and is_wall(beam.flipped(), runner.flipped()))
}

// The x that a runner in the air gets to, who tries to go sideways to `to`.
fn drift(beams: [Beam], from: Point, to: Int) -> Int {
  claim is_between(from.x, result, to)
  claim every beam in beams {
    if is_wall(beam, from) { not reaches(from.x, result, beam.start.x) }
  }

  claim result == to or any beam in beams {
    is_wall(beam, from) and is_just_ahead(from.x, to, result, beam.start.x, wall_clearance)
  }

  var reached = to
  for beam in beams {
    if is_wall(beam, from) {
      reached = stop_short(from.x, reached, beam.start.x, wall_clearance)
    }
  }

  reached
}

// Whether a move comes down through a rail. Ramps catch nobody, since each cube's first ramp would
// roof over the rail that a jump from the left is aimed at.
fn catches(beam: Beam, from: Point, to: Point) -> Bool {
  beam.axis == :rail and beam.start.x <= to.x <= beam.end().x and to.y < beam.start.y <= from.y
}
