// The runner, who's either on a beam or in the air.
import ./flight { Flight }
import ./footing { Footing }
import ./space { Beam, Point, Reading }
import ./steering { Sign, Steering }

const jump_speed = 500

// A jump still counts if it's pressed this many ticks before landing, or after leaving an edge.
const jump_leeway = 12

pub type Stance = on_beam(Footing) | in_air(Flight)

pub fn Stance.point(self) -> Point {
  match self {
    :on_beam(footing) => footing.point()
    :in_air(flight) => flight.at
  }
}

pub fn Stance.flipped(self) -> Stance {
  match self {
    :on_beam(footing) => :on_beam(footing.flipped())
    :in_air(flight) => :in_air(flight.flipped())
  }
}

// Converts between depths before any flip and depths in this reading, either way.
pub fn Stance.converted(self, reading: Reading) -> Stance {
  if reading == :from_above { self } else { @flipped() }
}

pub data Runner {
  stance: Stance,
  facing: Sign = 1,
  jump_wanted_ticks: Int = 0,
  jump_allowed_ticks: Int = 0,
}

pub fn Runner.point(self) -> Point { @stance.point() }

pub fn Runner.is_blocked(self) -> Bool {
  match @stance {
    :on_beam(footing) => footing.is_blocked
    :in_air(flight) => flight.is_blocked
  }
}

pub fn Runner.flipped(self) -> Runner {
  claim result.point() == @point().flipped()

  Runner { ..self, stance: @stance.flipped() }
}

pub fn Runner.ask_to_jump(edit self) { @jump_wanted_ticks = jump_leeway }

// Moves the runner for one tick. Returns true if they jumped.
pub fn Runner.tick(edit self, beams: [Beam], steering: Steering) -> Bool {
  if steering.x != 0 { @facing = steering.x }
  if @stance is :on_beam(_) { @jump_allowed_ticks = jump_leeway }

  // A rush is over too soon to time a jump in, so one that's pressed then waits for the ramp's end.
  is_rushing = @stance is :on_beam(footing) and footing.is_rushing()
  is_jumping = @jump_wanted_ticks > 0 and @jump_allowed_ticks > 0 and not is_rushing
  if is_jumping { @jump() }
  if not is_rushing { @jump_wanted_ticks = max(0, @jump_wanted_ticks - 1) }
  @jump_allowed_ticks = max(0, @jump_allowed_ticks - 1)
  @stance = moved(@stance, beams, steering)
  is_jumping
}

// A jump from a rush up a ramp goes higher, by a third of the speed that it was rising at.
fn Runner.jump(edit self) {
  flight = match @stance {
    :on_beam(footing) => Flight.leaving(footing)
    :in_air(flight) => flight
  }

  @stance = :in_air(Flight { ..flight, y_speed: jump_speed + max(0, flight.y_speed) / 3 })
  @jump_wanted_ticks = 0
  @jump_allowed_ticks = 0
}

fn moved(stance: Stance, beams: [Beam], steering: Steering) -> Stance {
  match stance {
    :on_beam(before) => {
      var footing = before
      if footing.run(beams, steering) {
        :on_beam(footing)
      } else {
        :in_air(Flight.leaving(footing))
      }
    }
    :in_air(before) => {
      var flight = before
      if flight.fly(beams, steering) is some(footing) { :on_beam(footing) } else { :in_air(flight) }
    }
  }
}
