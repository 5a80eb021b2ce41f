// One attempt at a level, from its start to its exit.
import ./footing { Footing }
import ./level { Level }
import ./runner { Runner }
import ./space { Beam, Point, Reading, units_per_pixel }
import ./steering { Steering }
import ./trail { Trail }

pub const ticks_per_second = 120

const first_step = 720
const touching_distance = 30 * units_per_pixel
const waist_height = 18 * units_per_pixel
const longest_drop = 280 * units_per_pixel

// After a fall, the runner waits for a moment, so that the player can find them again.
const recovery_ticks = 48

// Something that happened during a tick, for the page to react to.
pub type Happening = jumped | bumped | found_spark | fell | finished

// The beams, the runner and the checkpoint always have their current depths. So the rules of
// movement never have to ask which reading this is.
pub type Attempt {
  pub readonly level: Level,
  pub readonly reading: Reading = :from_above,
  pub readonly beams: List<Beam>,
  pub readonly runner: Runner,
  pub readonly sparks_left: List<Point>,
  pub readonly route: Trail,
  pub readonly ticks: Int = 0,
  pub readonly flips: Int = 0,
  pub readonly falls: Int = 0,
  pub readonly is_finished: Bool = false,
  checkpoint: Footing,
  marks_at_checkpoint: Int = 1,
  resting_ticks: Int = 0,
}

pub fn Attempt.new(take course: Level) -> Attempt {
  start = Footing { beam: Beam { start: course.start, axis: :rail }, step: first_step }
  Attempt {
    beams: course.beams(),
    runner: Runner { stance: :on_beam(start) },
    sparks_left: course.sparks,
    route: Trail(start.point()),
    checkpoint: start,
    level: course,
  }
}

pub fn Attempt.sparks_found(self) -> Int { @level.sparks.size - @sparks_left.size }

pub fn Attempt.flip(edit self) {
  claim @beams == (old @beams).map(beam => beam.flipped())
  claim @runner.point() == (old @runner).point().flipped()

  // A flip is always safe to try: it costs no time and no spark, and never ends the attempt.
  claim @ticks == old @ticks and @falls == old @falls and @is_finished == old @is_finished
  claim @sparks_left == old @sparks_left

  @reading = @reading.other()
  @beams = @beams.map(beam => beam.flipped())
  @runner = @runner.flipped()
  @checkpoint = @checkpoint.flipped()
  @flips += 1
}

pub proof fn two_flips_restore_everything(before: Attempt) {
  claim identical(flipped_twice(before), Attempt { ..before, flips: flipped_twice(before).flips })
}

fn flipped_twice(take attempt: Attempt) -> Attempt {
  attempt.flip()
  attempt.flip()
  attempt
}

pub fn Attempt.ask_to_jump(edit self) {
  if @resting_ticks == 0 { @runner.ask_to_jump() }
}

pub fn Attempt.tick(edit self, push: Steering) -> Happening? {
  // Only a flip changes the scaffold.
  claim @beams == old @beams and @reading == old @reading

  // The clock doesn't start until the player does.
  is_waiting = @ticks == 0 and push == Steering {} and @runner.jump_wanted_ticks == 0
  if @is_finished or is_waiting { return none }
  @ticks += 1
  if @resting_ticks > 0 {
    @resting_ticks -= 1
    return none
  }

  before = @runner
  has_jumped = @runner.tick(@beams, push)
  @route.follow(before.stance.converted(@reading), @runner.stance.converted(@reading))
  @update_checkpoint()
  if @meet_level() is some(happening) { return happening }
  if has_jumped { return :jumped }
  if @runner.is_blocked() and not before.is_blocked() { :bumped } else { none }
}

// A fall goes back to where the runner came onto their latest rail, which leaves room for a run-up.
fn Attempt.update_checkpoint(edit self) {
  :on_beam(Footing { beam, step, .. }) = @runner.stance else return
  if beam.axis != :rail or beam == @checkpoint.beam { return }
  @checkpoint = Footing { beam, step }
  @marks_at_checkpoint = @route.marks.size
}

fn Attempt.meet_level(edit self) -> Happening? {
  feet = @runner.point()
  if @sparks_left.find_where(spark => is_touching(feet, spark)) is some(index) {
    _ = @sparks_left.remove(index)
    return :found_spark
  }

  if is_touching(feet, Point { ..@level.exit, y: @level.exit.y + waist_height }) {
    @is_finished = true
    @route.finish(@runner.stance.converted(@reading), @level.exit)
    return :finished
  }

  if feet.y >= @level.bounds().bottom - longest_drop { return none }
  @runner = Runner { stance: :on_beam(@checkpoint) }
  @resting_ticks = recovery_ticks
  @route.rewind(@marks_at_checkpoint)
  @falls += 1
  :fell
}

// Things touch if they look as if they do, whatever their depths are.
fn is_touching(feet: Point, thing: Point) -> Bool {
  max((thing.x - feet.x).abs(), (thing.y - feet.y - waist_height).abs()) <= touching_distance
}
