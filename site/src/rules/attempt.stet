// One attempt at a level, from its start to its door.
import ./footing { Footing }
import ./level { Level }
import ./runner { Runner, is_fair_move, is_fair_tick }
import ./space { Beam, Point, Reading, are_regular, units_per_pixel }
import ./steering { Steering }
import ./trail { Trail, lands_at_another_depth }

pub const ticks_per_second = 120

pub const first_step = 720
pub const touching_distance = 30 * units_per_pixel
pub const waist_height = 18 * units_per_pixel
pub const door_height = 58 * units_per_pixel
const longest_drop = 280 * units_per_pixel

// After a fall, the runner waits for a moment, so that the player can find them again.
const recovery_ticks = 48

// Something that happened during a tick, for the page to react to.
pub type Happening = jumped | bumped | found_spark | fell | finished

// The beams, the runner and the checkpoint always have their current depths. So the rules of
// movement never have to ask which reading this is.
pub type Attempt {
  pub readonly level: Level,
  pub readonly reading: Reading = :from_above,
  pub readonly beams: List<Beam>,
  pub readonly runner: Runner,
  pub readonly sparks_left: List<Point>,
  pub readonly route: Trail,
  pub readonly ticks: Int = 0,
  pub readonly flips: Int = 0,
  pub readonly falls: Int = 0,
  pub readonly is_finished: Bool = false,
  flipped_beams: List<Beam>,
  checkpoint: Footing,
  marks_at_checkpoint: Int = 1,
  resting_ticks: Int = 0,
}
  // The beams are the level's, in the current reading, and only a flip changes them.
  claim @reading.shows(@level.beams(), @beams) and are_regular(@beams)
  claim every method { @level == old @level }
  claim every method except [flip] { @beams == old @beams and @reading == old @reading }

  // The other reading is kept ready, since checking a link can take a flip on every tick.
  claim Reading.from_below.shows(@beams, @flipped_beams)

  // The runner is on one of them or in the air, and the checkpoint is on their latest rail.
  claim @runner.stance.is_among(@beams)
  claim @checkpoint.is_on(@beams) and @checkpoint.beam.axis == :rail
  claim if @runner.stance is :on_beam(footing) and footing.beam.axis == :rail {
    @checkpoint.beam == footing.beam
  }

  // A rest never waits for the clock to start.
  claim @ticks > 0 or (@ticks == 0 and @resting_ticks == 0)

  // The route changes depth only along a ramp or by a leap, and ends at the door.
  claim @route.is_fair(@level.beams())
  claim if @is_finished {
    @route.tip() == @level.door
  } else {
    @route.leads_to(@runner.stance.converted(@reading))
  }
  claim 0 < @marks_at_checkpoint <= @route.marks.size
    and @route.marks[@marks_at_checkpoint - 1].at.depth
      == if @reading == :from_above {
        @checkpoint.beam.start.depth
      } else {
        -@checkpoint.beam.start.depth
      }

pub fn Attempt.new(take course: Level) -> Attempt {
  start = Footing { beam: Beam { start: course.start, axis: :rail }, step: first_step }
  beams = course.beams()
  if not beams.has(start.beam) { panic("a level has to start on one of its rails") }
  Attempt {
    flipped_beams: beams.map(beam => beam.flipped()),
    beams,
    runner: Runner { stance: :on_beam(start) },
    sparks_left: course.sparks,
    route: Trail(start.point()),
    checkpoint: start,
    level: course,
  }
}

pub fn Attempt.sparks_found(self) -> Int { @level.sparks.size - @sparks_left.size }

pub fn Attempt.flip(edit self) {
  claim @beams == (old @beams).map(beam => beam.flipped())
  claim @reading != old @reading
  claim @runner.stance.mirrors(old @runner.stance) and @checkpoint.mirrors(old @checkpoint)
  claim @runner == Runner { ..old @runner, stance: @runner.stance }
  claim @runner.point() == (old @runner).point().flipped()

  // A flip is always safe to try: it costs no time and no spark, and never ends the attempt.
  claim @ticks == old @ticks and @falls == old @falls and @is_finished == old @is_finished
  claim @sparks_left == old @sparks_left and @route == old @route
  claim @resting_ticks == old @resting_ticks and @marks_at_checkpoint == old @marks_at_checkpoint

  @reading = @reading.other()
  swap(edit @beams, edit @flipped_beams)
  @runner = @runner.flipped()
  @checkpoint = @checkpoint.flipped()
  @flips += 1
}

pub proof fn two_flips_restore_everything(before: Attempt) {
  claim identical(flipped_twice(before), Attempt { ..before, flips: flipped_twice(before).flips })
}

fn flipped_twice(take attempt: Attempt) -> Attempt {
  attempt.flip()
  attempt.flip()
  attempt
}

// Two flips restore everything, so any number of pairs only has to be counted.
pub fn Attempt.count_pairs_of_flips(edit self, pairs: u32) {
  claim identical(self, Attempt { ..old self, flips: @flips }) and @flips == old @flips + 2 * pairs

  @flips += 2 * Int(pairs)
}

pub fn Attempt.ask_to_jump(edit self) {
  claim identical(self, Attempt { ..old self, runner: @runner })
  claim @runner.stance == old @runner.stance

  if @resting_ticks == 0 { @runner.ask_to_jump() }
}

// Readies the attempt for a player who takes over from Show me. A jump can wait for a landing or
// for the end of a rush, and one that's still waiting isn't theirs.
pub fn Attempt.hand_over(edit self) {
  claim identical(self, Attempt { ..old self, runner: @runner })
  claim @runner == Runner { ..old @runner, jump_wanted_ticks: 0 }

  @runner.jump_wanted_ticks = 0
}

// The tick after that goes on from the same place and speed, and has no jump in it.
pub proof fn no_jump_is_inherited(before: Attempt, push: Steering, after: Runner) {
  spec handed = handed_over(before)
  claim if is_fair_tick(handed.beams, handed.runner, push, after) {
    is_fair_move(before.beams, before.runner.stance, push, after.stance)
  }
}

fn handed_over(take attempt: Attempt) -> Attempt {
  attempt.hand_over()
  attempt
}

pub spec fn drops_out(beams: [Beam], before: Runner, push: Steering) -> Bool {
  any after: Runner {
    is_fair_tick(beams, before, push, after)
      and after.stance is :in_air(flight)
      and every beam in beams { flight.at.y < beam.start.y }
  }
}

// The waist, which is 18 pixels above the feet, is within 30 pixels of the spark, across and up.
pub spec fn is_within_reach(feet: Point, spark: Point) -> Bool {
  reach = 30 * units_per_pixel
  -reach <= spark.x - feet.x <= reach and -reach <= spark.y - feet.y - 18 * units_per_pixel <= reach
}

// The feet are within 30 pixels of the door's middle, and from 30 below its sill to 58 above.
pub spec fn is_in_doorway(feet: Point, sill: Point) -> Bool {
  -30 * units_per_pixel <= feet.x - sill.x <= 30 * units_per_pixel
    and -30 * units_per_pixel <= feet.y - sill.y <= 58 * units_per_pixel
}

pub fn Attempt.tick(edit self, push: Steering) -> Happening? {
  spec is_paused = old @is_finished
    or old @resting_ticks > 0
    or (old @ticks == 0 and push == Steering {} and old @runner.jump_wanted_ticks == 0)
  claim if is_paused { @runner == old @runner and result is none }
  claim if not is_paused and result != :fell { is_fair_tick(@beams, old @runner, push, @runner) }

  // The clock counts every tick from the first move to the door, rests included.
  claim @ticks
    == old @ticks + if old @is_finished or (is_paused and old @ticks == 0) { 0 } else { 1 }

  // Only the door ends an attempt. A runner within reach of a spark finds it, and otherwise one
  // in the doorway goes in.
  claim @is_finished == (old @is_finished or result == :finished)
  claim if not is_paused and result != :fell {
    (result == :found_spark)
      == any spark in old @sparks_left { is_within_reach(@runner.point(), spark) }
  }

  claim if not is_paused and result != :fell and result != :found_spark {
    (result == :finished) == is_in_doorway(@runner.point(), @level.door)
  }

  // Only a fall starts a rest, which runs out.
  claim if not old @is_finished {
    @resting_ticks <= if result == :fell { recovery_ticks } else { max(0, old @resting_ticks - 1) }
  }

  // Only a runner who has dropped below the whole scaffold falls. They go back to the checkpoint.
  claim @falls == old @falls + if result == :fell { 1 } else { 0 }
  claim if result == :fell { drops_out(@beams, old @runner, push) }
  claim if result == :fell { @runner.stance == :on_beam(old @checkpoint) }

  // That moves only to where the runner comes onto another rail.
  claim @checkpoint == old @checkpoint
    or (@checkpoint.beam != old @checkpoint.beam
      and @runner.stance is :on_beam(Footing { beam, step, .. })
      and @checkpoint == Footing { beam, step })

  // Neither a fall nor anything else gives a spark back.
  claim if result == :found_spark {
    @sparks_left.size == old @sparks_left.size - 1
  } else {
    @sparks_left == old @sparks_left
  }

  // The route only grows, unless a fall takes it back to what it was at the checkpoint.
  claim if result == :fell {
    @route.marks == old @route.marks[..@marks_at_checkpoint]
  } else {
    @route.marks.starts_with(old @route.marks)
  }

  claim if @checkpoint == old @checkpoint {
    @marks_at_checkpoint == old @marks_at_checkpoint
  } else {
    @is_finished or @marks_at_checkpoint == @route.marks.size
  }

  // Before the door, each landing at another depth is a leap, and nothing else is.
  claim if result != :fell and result != :finished {
    has_leaped = lands_at_another_depth(old @runner.stance, @runner.stance)
    @route.leap_count() == old @route.leap_count() + if has_leaped { 1 } else { 0 }
  }

  // The clock doesn't start until the player does.
  is_waiting = @ticks == 0 and push == Steering {} and @runner.jump_wanted_ticks == 0
  if @is_finished or is_waiting { return none }
  @ticks += 1
  if @resting_ticks > 0 {
    @resting_ticks -= 1
    return none
  }

  before = @runner
  has_jumped = @move_runner(push)
  prove is_fair_tick(@beams, before, push, @runner)

  // Without these two steps, showing that the route stays fair takes a long search.
  prove @route.is_fair(@level.beams())
  met = @meet_level()
  prove @route.is_fair(@level.beams())
  if met is some(happening) { return happening }
  if has_jumped { return :jumped }
  if @runner.is_blocked() and not before.is_blocked() { :bumped } else { none }
}

// The route and the checkpoint keep up with the runner. Returns true if they jumped.
fn Attempt.move_runner(edit self, push: Steering) -> Bool {
  proved require not @is_finished

  before = @runner.stance
  has_jumped = @runner.tick(@beams, push)
  @route.follow(
    before.converted(@reading),
    @runner.stance.converted(@reading),
    proof_only(@level.beams()),
  )

  // A fall goes back to where the runner came onto their latest rail, to leave room for a run-up.
  if @runner.stance is :on_beam(Footing { beam, step, .. })
      and beam.axis == :rail
      and beam != @checkpoint.beam {
    @checkpoint = Footing { beam, step }
    @marks_at_checkpoint = @route.marks.size
  }

  has_jumped
}

fn Attempt.meet_level(edit self) -> Happening? {
  proved require @ticks > 0 and not @is_finished

  feet = @runner.point()
  if @sparks_left.find_where(spark => is_touching(feet, spark)) is some(index) {
    _ = @sparks_left.remove(index)
    return :found_spark
  }

  if is_at_door(feet, @level.door) {
    @is_finished = true
    @route.finish(@runner.stance.converted(@reading), @level.door, proof_only(@level.beams()))
    return :finished
  }

  if feet.y >= @level.bounds().bottom - longest_drop { return none }
  @runner = Runner { stance: :on_beam(@checkpoint) }
  @resting_ticks = recovery_ticks
  @route.rewind(@marks_at_checkpoint)
  @falls += 1
  :fell
}

// Things touch if they look as if they do, whatever their depths are.
pub fn is_touching(feet: Point, thing: Point) -> Bool {
  max((thing.x - feet.x).abs(), (thing.y - feet.y - waist_height).abs()) <= touching_distance
}

fn is_at_door(feet: Point, sill: Point) -> Bool {
  (feet.x - sill.x).abs() <= touching_distance
    and -touching_distance <= feet.y - sill.y <= door_height
}
