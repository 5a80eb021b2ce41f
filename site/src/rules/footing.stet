// Running along the beams.
import ./crossing { is_barred_ahead, is_between, is_clear, touch_at, travel }
import ./space { Beam, Point }
import ./steering { Branch, Steering, approach, choose_branch, obeys }

// A turn that's asked for within 40 pixels of a corner takes the runner to that corner.
const corner_reach = 960

// Speeds are in steps per tick, and a step per tick is 5 pixels a second.
table Gait | top_speed: Int | acceleration: Int {
  braking  | 0              | 5
  running  | 60             | 4
  climbing | 48             | 6
  trudging | 18             | 4
  slipping | 36             | 1
  rushing  | 160            | 8
}

// A place on a beam. A blocked runner keeps their speed, so a flip lets them go at once.
pub data Footing { beam: Beam, step: Int, speed: Int = 0, is_blocked: Bool = false }

pub fn Footing.point(self) -> Point { @beam.at(@step) }

pub spec fn Footing.is_on(self, beams: [Beam]) -> Bool {
  beams.has(@beam) and 0 <= @step <= @beam.axis.steps
}

// The two differ only in having opposite depths.
pub spec fn Footing.mirrors(self, other: Footing) -> Bool {
  @beam.mirrors(other.beam) and self == Footing { ..other, beam: @beam }
}

// The corner where a runner who has just turned onto this beam did so.
pub fn Footing.entrance(self) -> Point {
  if @speed == 0 { return @point() }
  if @speed > 0 { @beam.start } else { @beam.end() }
}

pub spec fn Footing.entry_step(self) -> Int {
  if @speed == 0 { @step } else { last_step(@beam, -@speed) }
}

pub fn Footing.flipped(self) -> Footing { Footing { ..self, beam: @beam.flipped() } }

pub fn Footing.is_rushing(self) -> Bool {
  not @is_blocked and @speed * @beam.downhill() > Gait.running.top_speed
}

// The rule for a tick on the scaffold. The runner slides along their beam, or comes to its end, or
// turns onto another. None of those takes them through a beam in front.
pub spec fn is_fair_run(beams: [Beam], before: Footing, after: Footing) -> Bool {
  if after.beam != before.beam {
    return is_fair_turn(beams, before, before.step, after)
      or is_fair_turn(beams, before, 0, after)
      or is_fair_turn(beams, before, before.beam.axis.steps, after)
  }

  is_fair_slide(beams, before.step, before.step + after.speed, after)
    or (after.is_free_at_corner() and is_clear(beams, before.beam, before.step, after.step))
}

// The runner gets from one step to another, unless there's a beam in front, just ahead.
pub spec fn is_fair_slide(beams: [Beam], from: Int, to: Int, after: Footing) -> Bool {
  is_between(from, after.step, to)
    and is_clear(beams, after.beam, from, after.step)
    and after.is_blocked == (after.step != to)
    and (not after.is_blocked or is_barred_ahead(beams, after.beam, from, to, after.step))
}

// The runner leaves their beam at the step `turn`, where it touches an end of the next. They either
// stop there, or spend the rest of their speed on that one.
pub spec fn is_fair_turn(beams: [Beam], before: Footing, turn: Int, after: Footing) -> Bool {
  entry = after.entry_step()
  steps_left = after.speed - (turn - before.step)
  goal = max(0, min(entry + steps_left, after.beam.axis.steps))
  is_clear(beams, before.beam, before.step, turn)
    and touch_at(before.beam, turn, after.beam, entry)
    and if after.speed == 0 {
      after.is_free_at_corner()
    } else {
      is_fair_slide(beams, entry, goal, after)
    }
}

// A runner who pushes along their beam keeps some speed that way, even while they're blocked. The
// exceptions are a turn that a diagonal asks for, and a post that no other continues.
pub spec fn keeps_going(
  beams: [Beam],
  before: Footing,
  steering: Steering,
  after: Footing,
) -> Bool {
  is_climbing = before.beam.axis == :post
  obeys(if is_climbing { steering.y } else { steering.x }, before.speed, after.speed)
    or (steering.x != 0 and steering.y != 0 and after.beam != before.beam)
    or (is_climbing and after.is_at_dead_end(beams, steering.y))
}

// The runner has come to this end of their beam, and nothing goes on from it the same way.
pub spec fn Footing.is_at_dead_end(self, beams: [Beam], way: Int) -> Bool {
  way != 0 and @step == last_step(@beam, way) and every next in beams {
    (next.axis == :post) != (@beam.axis == :post)
      or not touch_at(@beam, @step, next, last_step(next, -way))
  }
}

pub spec fn Footing.is_free_at_corner(self) -> Bool {
  not @is_blocked and (@step == 0 or @step == @beam.axis.steps)
}

pub spec fn last_step(beam: Beam, way: Int) -> Int {
  if way > 0 { beam.axis.steps } else { 0 }
}

// Moves the runner for one tick. Returns false if they've run off the end of the scaffold.
pub fn Footing.run(edit self, beams: [Beam], steering: Steering) -> Bool {
  spec was_on = (old self).is_on(beams)
  claim if was_on { @is_on(beams) }
  claim if was_on { is_fair_run(beams, old self, self) }
  claim if was_on { keeps_going(beams, old self, steering, self) }
  claim if was_on and not result {
    @beam == old @beam and @beam.axis != :post and @is_at_dead_end(beams, steering.x)
  }

  if @speed == 0 and choose_branch(beams, @point(), steering) is some(branch) { @turn_onto(branch) }
  effort = @effort(beams, steering)
  @speed = next_speed(@beam, @speed, effort)
  steps_left = @slide(beams, @speed)
  if steps_left == 0 { return true }

  direction = @speed.sign()
  is_pushing = effort == direction
  straight_on = Steering { x: direction * @beam.axis.dx.sign() }
  if choose_branch(beams, @point(), if is_pushing { steering } else { straight_on })
      is some(branch) {
    @turn_onto(branch)
    if @speed != 0 { _ = @slide(beams, steps_left) }
    return true
  }

  // Only a runner who means to goes over the edge.
  if steering.x != 0 and steering.x == straight_on.x { return false }
  @speed = 0
  true
}

// The way that the runner is pushing along the beam: 1, -1 or 0.
fn Footing.effort(self, beams: [Beam], steering: Steering) -> Int {
  pull = steering.pull_along(@beam.axis)
  if pull != 0 { return pull.sign() }
  if @step <= corner_reach and choose_branch(beams, @beam.start, steering) is not none { return -1 }
  is_near_end = @beam.axis.steps - @step <= corner_reach
  if is_near_end and choose_branch(beams, @beam.end(), steering) is not none { 1 } else { 0 }
}

fn next_speed(beam: Beam, speed: Int, effort: Int) -> Int {
  // A runner who's let go starts to slide toward the near end, and stays put on a level beam.
  claim if speed == 0 and effort == 0 { result.sign() == beam.downhill() }

  gait = gait_on(beam, effort)
  direction = if effort == 0 { beam.downhill() } else { effort }
  approach(speed, direction * gait.top_speed, gait.acceleration)
}

fn gait_on(beam: Beam, effort: Int) -> Gait {
  downhill = beam.downhill()
  if effort == 0 {
    return if downhill == 0 { :braking } else { :slipping }
  }

  if downhill != 0 {
    return if effort == downhill { :rushing } else { :trudging }
  }

  if beam.axis == :post { :climbing } else { :running }
}

// Goes along the beam, and returns the steps that are left over at its end.
fn Footing.slide(edit self, beams: [Beam], steps: Int) -> Int {
  wanted = @step + steps
  goal = wanted.clamp(0, @beam.axis.steps)
  @step = travel(beams, @beam, @step, goal)
  @is_blocked = @step != goal
  if @is_blocked { 0 } else { wanted - goal }
}

// A gentle turn keeps the runner's speed, and a sharp one loses it.
fn Footing.turn_onto(edit self, branch: Branch) {
  is_gentle =
    branch.direction == @speed.sign() and (branch.beam.axis == :post) == (@beam.axis == :post)
  if not is_gentle { @speed = 0 }
  @beam = branch.beam
  @step = branch.first_step()
}
