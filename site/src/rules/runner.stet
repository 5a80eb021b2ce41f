// The runner, who's either on a beam or in the air.
import ./crossing { is_clear }
import ./flight { Flight, accelerates, is_fair_flight, is_fair_landing, misses_every_rail }
import ./footing { Footing, is_fair_run, keeps_going, last_step }
import ./space { Beam, Point, Reading, are_regular }
import ./steering { Sign, Steering }

const jump_speed = 500

// A jump still counts if it's pressed this many ticks before landing, or after leaving an edge.
const jump_leeway = 12

pub type Stance = on_beam(Footing) | in_air(Flight)

pub fn Stance.point(self) -> Point {
  match self {
    :on_beam(footing) => footing.point()
    :in_air(flight) => flight.at
  }
}

pub spec fn Stance.is_at(self, point: Point) -> Bool {
  match self {
    :on_beam(footing) => footing.beam.has_point(footing.step, point)
    :in_air(flight) => flight.at == point
  }
}

// A runner who isn't in the air is on one of these beams.
pub spec fn Stance.is_among(self, beams: [Beam]) -> Bool {
  match self {
    :on_beam(footing) => footing.is_on(beams)
    :in_air(_) => true
  }
}

// The two differ only in having opposite depths.
pub spec fn Stance.mirrors(self, other: Stance) -> Bool {
  match (self, other) {
    (:on_beam(a), :on_beam(b)) => a.mirrors(b)
    (:in_air(a), :in_air(b)) => a.at.mirrors(b.at) and a == Flight { ..b, at: a.at }
    else => false
  }
}

pub fn Stance.flipped(self) -> Stance {
  match self {
    :on_beam(footing) => :on_beam(footing.flipped())
    :in_air(flight) => :in_air(flight.flipped())
  }
}

// Converts between depths before any flip and depths in this reading, either way.
pub fn Stance.converted(self, reading: Reading) -> Stance {
  if reading == :from_above { self } else { @flipped() }
}

pub data Runner {
  stance: Stance,
  facing: Sign = 1,
  jump_wanted_ticks: Int = 0,
  jump_allowed_ticks: Int = 0,
}

pub fn Runner.point(self) -> Point { @stance.point() }

pub fn Runner.is_blocked(self) -> Bool {
  match @stance {
    :on_beam(footing) => footing.is_blocked
    :in_air(flight) => flight.is_blocked
  }
}

pub fn Runner.flipped(self) -> Runner {
  claim result.point() == @point().flipped()

  Runner { ..self, stance: @stance.flipped() }
}

pub fn Runner.ask_to_jump(edit self) { @jump_wanted_ticks = jump_leeway }

// Every way that a runner may move in a tick.
pub spec fn is_fair_tick(beams: [Beam], before: Runner, steering: Steering, after: Runner) -> Bool {
  is_fair_move(beams, before.stance, steering, after.stance)
    or (before.jump_wanted_ticks > 0 and is_fair_jump(beams, before.stance, after.stance))
}

pub spec fn is_fair_move(beams: [Beam], before: Stance, steering: Steering, after: Stance) -> Bool {
  match (before, after) {
    (:on_beam(from), :on_beam(to)) =>
      is_fair_run(beams, from, to) and keeps_going(beams, from, steering, to)
    (:on_beam(from), :in_air(to)) => runs_off(beams, from, steering.x, to)
    (:in_air(from), :in_air(to)) =>
      flies(beams, from, steering, to) and misses_every_rail(beams, from.at, to.at)
    (:in_air(from), :on_beam(landed)) => any to: Flight {
      flies(beams, from, steering, to) and is_fair_landing(beams, from.at, to.at, landed)
    }
  }
}

pub spec fn flies(beams: [Beam], from: Flight, steering: Steering, to: Flight) -> Bool {
  accelerates(from, steering, to) and is_fair_flight(beams, from, to)
}

// The runner has a clear way to an end that nothing continues, and pushes on over it.
pub spec fn runs_off(beams: [Beam], from: Footing, way: Int, to: Flight) -> Bool {
  edge = Footing { ..from, step: last_step(from.beam, way) }
  from.beam.axis != :post
    and is_clear(beams, from.beam, from.step, edge.step)
    and edge.is_at_dead_end(beams, way)
    and from.beam.has_point(edge.step, to.at)
    and not to.is_blocked
}

// A jump is a flight upward, from just where the runner was.
pub spec fn is_fair_jump(beams: [Beam], before: Stance, after: Stance) -> Bool {
  after is :in_air(to) and any takeoff: Flight {
    before.is_at(takeoff.at)
      and takeoff.y_speed >= jump_speed
      and is_fair_flight(beams, takeoff, to)
  }
}

// Moves the runner for one tick. Returns true if they jumped.
pub fn Runner.tick(edit self, beams: [Beam], steering: Steering) -> Bool {
  claim if are_regular(beams) and (old @stance).is_among(beams) {
    @stance.is_among(beams) and is_fair_tick(beams, old self, steering, self)
  }

  if steering.x != 0 { @facing = steering.x }
  if @stance is :on_beam(_) { @jump_allowed_ticks = jump_leeway }

  // A rush is over too soon to time a jump in, so one that's pressed then waits for the ramp's end.
  is_rushing = @stance is :on_beam(footing) and footing.is_rushing()
  is_jumping = @jump_wanted_ticks > 0 and @jump_allowed_ticks > 0 and not is_rushing
  if is_jumping { @jump() }
  if not is_rushing { @jump_wanted_ticks = max(0, @jump_wanted_ticks - 1) }
  @jump_allowed_ticks = max(0, @jump_allowed_ticks - 1)
  @stance = moved(@stance, beams, steering)
  is_jumping
}

// A jump from a rush up a ramp goes higher, by a third of the speed that it was rising at.
fn Runner.jump(edit self) {
  flight = match @stance {
    :on_beam(footing) => Flight.leaving(footing)
    :in_air(flight) => flight
  }

  @stance = :in_air(Flight { ..flight, y_speed: jump_speed + max(0, flight.y_speed) / 3 })
  @jump_wanted_ticks = 0
  @jump_allowed_ticks = 0
}

fn moved(stance: Stance, beams: [Beam], steering: Steering) -> Stance {
  claim if are_regular(beams) and stance.is_among(beams) {
    result.is_among(beams) and is_fair_move(beams, stance, steering, result)
  }

  match stance {
    :on_beam(before) => {
      var footing = before
      if footing.run(beams, steering) {
        :on_beam(footing)
      } else {
        :in_air(Flight.leaving(footing))
      }
    }
    :in_air(before) => {
      var flight = before
      if flight.fly(beams, steering) is some(footing) { :on_beam(footing) } else { :in_air(flight) }
    }
  }
}
