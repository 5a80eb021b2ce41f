// Moving through the air. A runner keeps the depth that they took off at, and lands on the first
// rail that's under their feet on the page, however near or far it is.
import ./crossing { is_between, is_just_ahead, reaches, stop_short }
import ./footing { Footing }
import ./space { Axis, Beam, Point, are_regular, units_per_pixel }
import ./steering { Steering, approach, obeys }

// Speeds are in units per tick, which is the same number as pixels per second.
const gravity = 12
const fastest_fall = 1000
const air_speed = 300
const air_control = 12
const air_clearance = 12 * units_per_pixel

pub data Flight { at: Point, x_speed: Int, y_speed: Int, is_blocked: Bool = false }

pub fn Flight.flipped(self) -> Flight { Flight { ..self, at: @at.flipped() } }

// Leaves a beam with the speed that the runner had on it.
pub fn Flight.leaving(footing: Footing) -> Flight {
  speed = if footing.is_blocked { 0 } else { footing.speed }
  axis = footing.beam.axis
  Flight { at: footing.point(), x_speed: speed * axis.dx, y_speed: speed * axis.dy }
}

// The rule for a tick in the air. The runner keeps their depth, never comes to a wall or a ceiling,
// and goes just where their speed takes them, unless one of those is just ahead.
pub spec fn is_fair_flight(beams: [Beam], before: Flight, after: Flight) -> Bool {
  (from, to, wanted_x) = (before.at, after.at, before.at.x + after.x_speed)
  to.depth == from.depth
    and is_fair_height(beams, before, after)
    and is_between(from.x, to.x, wanted_x)
    and after.is_blocked == (to.x != wanted_x)
    and (every post in beams {
      not (walls_off(post, from) and reaches(from.x, to.x, post.start.x))
    })
    and (not after.is_blocked or any post in beams {
      walls_off(post, from) and is_just_ahead(from.x, wanted_x, to.x, post.start.x, air_clearance)
    })
}

// Only gravity slows a rise, until the feet would come too close to a ceiling. Then they stop short
// of it, or where they are if that's closer, and the rise is over.
pub spec fn is_fair_height(beams: [Beam], before: Flight, after: Flight) -> Bool {
  (from, to) = (before.at, after.at)
  speed = max(before.y_speed - gravity, -fastest_fall)
  is_free = after.y_speed == speed and to.y == from.y + speed
  is_stopped = after.y_speed == 0 and to.y < from.y + speed and any rail in beams {
    roofs_over(rail, from, to.x) and to.y == max(from.y, rail.start.y - air_clearance)
  }

  (is_free or is_stopped) and every rail in beams {
    if roofs_over(rail, from, to.x) { to.y <= max(from.y, rail.start.y - air_clearance) }
  }
}

// Gravity acts, and the player can steer.
pub spec fn accelerates(before: Flight, steering: Steering, after: Flight) -> Bool {
  obeys(-1, before.y_speed, after.y_speed) and obeys(steering.x, before.x_speed, after.x_speed)
}

pub spec fn walls_off(post: Beam, feet: Point) -> Bool {
  post.axis == :post
    and post.start.depth < feet.depth
    and 0 <= feet.y - post.start.y <= Axis.post.dy * Axis.post.steps
}

// `x` is where the feet get to across the page, as it is for a landing.
pub spec fn roofs_over(rail: Beam, feet: Point, x: Int) -> Bool {
  rail.axis == :rail
    and rail.start.depth < feet.depth
    and rail.start.y > feet.y
    and 0 <= x - rail.start.x <= Axis.rail.dx * Axis.rail.steps
}

pub spec fn comes_down_to(rail: Beam, from: Point, to: Point) -> Bool {
  rail.axis == :rail
    and 0 <= to.x - rail.start.x <= Axis.rail.dx * Axis.rail.steps
    and to.y < rail.start.y <= from.y
}

pub spec fn misses_every_rail(beams: [Beam], from: Point, to: Point) -> Bool {
  every rail in beams { not comes_down_to(rail, from, to) }
}

// The rule for a landing. Of the rails that a move comes down to, the runner is on the highest, and
// of those the nearest. They're less than a step from where they came down, and on the same side of
// every post.
pub spec fn is_fair_landing(beams: [Beam], from: Point, to: Point, landed: Footing) -> Bool {
  floor = landed.beam.start
  x = floor.x + Axis.rail.dx * landed.step
  landed.is_on(beams)
    and not landed.is_blocked
    and comes_down_to(landed.beam, from, to)
    and (every rail in beams {
      if comes_down_to(rail, from, to) {
        rail.start.y < floor.y or (rail.start.y == floor.y and rail.start.depth >= floor.depth)
      }
    })
    and -Axis.rail.dx < x - to.x < Axis.rail.dx
    and every post in beams { not (post.axis == :post and reaches(to.x, x, post.start.x)) }
}

// Moves the runner for one tick, and returns their footing if they land.
pub fn Flight.fly(edit self, beams: [Beam], steering: Steering) -> Footing? {
  claim accelerates(old self, steering, self)
  claim is_fair_flight(beams, old self, self)
  claim (result is none) == misses_every_rail(beams, old @at, @at)
  claim if result is some(landed) and are_regular(beams) {
    is_fair_landing(beams, old @at, @at, landed)
  }

  // Rising feet never come to a rail that's in front of them.
  claim every rail in beams {
    if rail.axis == :rail and rail.start.x <= @at.x <= rail.end().x {
      rail.start.depth >= @at.depth or not (old @at.y < rail.start.y <= @at.y)
    }
  }

  is_launched = steering.x * @x_speed > air_speed
  if not is_launched {
    @x_speed = approach(@x_speed, steering.x * air_speed, air_control)
  }

  @y_speed = max(@y_speed - gravity, -fastest_fall)

  from = @at
  x = drift(beams, from, from.x + @x_speed)
  @is_blocked = x != from.x + @x_speed
  y = rise(beams, Point { ..from, x }, from.y + @y_speed)
  if y != from.y + @y_speed { @y_speed = 0 }
  @at = Point { x, y, depth: from.depth }

  // A fast fall can come to several rails in one tick. The highest is first, and then the nearest.
  rails = beams.filter(beam => catches(beam, from, @at))
  floor = try rails.min_by(rail => (-rail.start.y, rail.start.depth))
  Footing { beam: floor, step: landing_step(beams, floor, x), speed: @x_speed / floor.axis.dx }
}

// Rounds x down to a step, unless that puts the runner on a post, which they could leave either
// way.
fn landing_step(beams: [Beam], floor: Beam, x: Int) -> Int {
  step = (x - floor.start.x) / Axis.rail.dx
  rounded = floor.at(step).x
  is_onto_post = rounded < x and beams.any(beam => beam.axis == :post and beam.start.x == rounded)
  if is_onto_post { step + 1 } else { step }
}

// In the air, a post is a wall if it's in front of the runner and level with their feet.
fn is_wall(beam: Beam, runner: Point) -> Bool {
  beam.axis == :post
    and beam.start.depth < runner.depth
    and beam.start.y <= runner.y <= beam.end().y
}

// There's no wall that a flip doesn't open.
pub proof fn a_flip_opens_every_wall(beam: Beam, runner: Point) {
  claim not (is_wall(beam, runner) and is_wall(beam.flipped(), runner.flipped()))
}

// The x that a runner in the air gets to, who tries to go sideways to `to`.
fn drift(beams: [Beam], from: Point, to: Int) -> Int {
  claim is_between(from.x, result, to)
  claim every beam in beams {
    if is_wall(beam, from) { not reaches(from.x, result, beam.start.x) }
  }

  claim result == to or any beam in beams {
    is_wall(beam, from) and is_just_ahead(from.x, to, result, beam.start.x, air_clearance)
  }

  var reached = to
  for beam in beams {
    if is_wall(beam, from) {
      reached = stop_short(from.x, reached, beam.start.x, air_clearance)
    }
  }

  reached
}

// A rail is a ceiling if it's in front of the runner and over their feet.
fn is_ceiling(beam: Beam, runner: Point) -> Bool {
  beam.axis == :rail
    and beam.start.depth < runner.depth
    and beam.start.y > runner.y
    and beam.start.x <= runner.x <= beam.end().x
}

// The y that a runner in the air gets to, who tries to go up or down to `to`.
fn rise(beams: [Beam], from: Point, to: Int) -> Int {
  claim is_between(from.y, result, to)
  claim every beam in beams {
    if is_ceiling(beam, from) { result <= max(from.y, beam.start.y - air_clearance) }
  }

  claim result == to
    or (result < to and any beam in beams {
      is_ceiling(beam, from) and result == max(from.y, beam.start.y - air_clearance)
    })

  var reached = to
  for beam in beams {
    if is_ceiling(beam, from) {
      reached = stop_short(from.y, reached, beam.start.y, air_clearance)
    }
  }

  reached
}

// Whether a move comes down through a rail. Ramps catch nobody, since each cube's first ramp would
// roof over the rail that a jump from the left is aimed at.
fn catches(beam: Beam, from: Point, to: Point) -> Bool {
  beam.axis == :rail and beam.start.x <= to.x <= beam.end().x and to.y < beam.start.y <= from.y
}
