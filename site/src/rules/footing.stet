// Running along the beams.
import ./crossing { travel }
import ./space { Beam, Point }
import ./steering { Branch, Steering, approach, choose_branch }

// A turn that's asked for within 40 pixels of a corner takes the runner to that corner.
const corner_reach = 960

// Speeds are in steps per tick, and a step per tick is 5 pixels a second.
table Gait | top_speed: Int | acceleration: Int {
  braking  | 0              | 5
  running  | 60             | 4
  climbing | 48             | 6
  trudging | 18             | 4
  slipping | 36             | 1
  rushing  | 160            | 8
}

// A place on a beam. A blocked runner keeps their speed, so a flip lets them go at once.
pub data Footing { beam: Beam, step: Int, speed: Int = 0, is_blocked: Bool = false }

pub fn Footing.point(self) -> Point { @beam.at(@step) }

pub spec fn Footing.is_on(self, beams: [Beam]) -> Bool {
  beams.has(@beam) and 0 <= @step <= @beam.axis.steps
}

// The corner where a runner who has just turned onto this beam did so.
pub fn Footing.entrance(self) -> Point {
  if @speed == 0 { return @point() }
  if @speed > 0 { @beam.start } else { @beam.end() }
}

pub fn Footing.flipped(self) -> Footing { Footing { ..self, beam: @beam.flipped() } }

pub fn Footing.is_rushing(self) -> Bool {
  not @is_blocked and @speed * @beam.downhill() > Gait.running.top_speed
}

// Moves the runner for one tick. Returns false if they've run off the end of the scaffold.
pub fn Footing.run(edit self, beams: [Beam], steering: Steering) -> Bool {
  if @speed == 0 and choose_branch(beams, @point(), steering) is some(branch) { @turn_onto(branch) }
  effort = @effort(beams, steering)
  @speed = next_speed(@beam, @speed, effort)
  steps_left = @slide(beams, @speed)
  if steps_left == 0 { return true }

  direction = @speed.sign()
  is_pushing = effort == direction
  straight_on = Steering { x: direction * @beam.axis.dx.sign() }
  if choose_branch(beams, @point(), if is_pushing { steering } else { straight_on })
      is some(branch) {
    @turn_onto(branch)
    if @speed != 0 { _ = @slide(beams, steps_left) }
    return true
  }

  // Only a runner who means to goes over the edge.
  if steering.x != 0 and steering.x == straight_on.x { return false }
  @speed = 0
  true
}

// The way that the runner is pushing along the beam: 1, -1 or 0.
fn Footing.effort(self, beams: [Beam], steering: Steering) -> Int {
  pull = steering.pull_along(@beam.axis)
  if pull != 0 { return pull.sign() }
  if @step <= corner_reach and choose_branch(beams, @beam.start, steering) is not none { return -1 }
  is_near_end = @beam.axis.steps - @step <= corner_reach
  if is_near_end and choose_branch(beams, @beam.end(), steering) is not none { 1 } else { 0 }
}

fn next_speed(beam: Beam, speed: Int, effort: Int) -> Int {
  // A runner who's let go starts to slide toward the near end, and stays put on a level beam.
  claim if speed == 0 and effort == 0 { result.sign() == beam.downhill() }

  gait = gait_on(beam, effort)
  direction = if effort == 0 { beam.downhill() } else { effort }
  approach(speed, direction * gait.top_speed, gait.acceleration)
}

fn gait_on(beam: Beam, effort: Int) -> Gait {
  downhill = beam.downhill()
  if effort == 0 {
    return if downhill == 0 { :braking } else { :slipping }
  }

  if downhill != 0 {
    return if effort == downhill { :rushing } else { :trudging }
  }

  if beam.axis == :post { :climbing } else { :running }
}

// Goes along the beam, and returns the steps that are left over at its end.
fn Footing.slide(edit self, beams: [Beam], steps: Int) -> Int {
  wanted = @step + steps
  goal = wanted.clamp(0, @beam.axis.steps)
  @step = travel(beams, @beam, @step, goal)
  @is_blocked = @step != goal
  if @is_blocked { 0 } else { wanted - goal }
}

// A gentle turn keeps the runner's speed, and a sharp one loses it.
fn Footing.turn_onto(edit self, branch: Branch) {
  is_gentle =
    branch.direction == @speed.sign() and (branch.beam.axis == :post) == (@beam.axis == :post)
  if not is_gentle { @speed = 0 }
  @beam = branch.beam
  @step = branch.first_step()
}
