import ./block { Block }
import ./levels
import ./pilot { piloted_until }

const pair = Block { x: 0, y: 0, layer: 1, wide: 2 }
const right = Steering { x: 1 }
const left = Steering { x: -1 }

const course = Level {
  name: "Test",
  blocks: [pair],
  start: pair.corner(0, 0, 0),
  door: pair.corner(2, 0, 0),
  sparks: [Point.from_pixels(150, 20), Point.from_pixels(150, 120)],
}

fn Attempt.hold(edit self, ticks: Int, push: Steering) -> List<Happening> {
  var happenings = List<Happening>()
  for _ in 0..ticks {
    if @tick(push) is some(happening) { happenings.push(happening) }
  }

  happenings
}

test "the clock waits for the first move" {
  var attempt = Attempt(course)
  expect attempt.hold(50, Steering {}) == [] and attempt.ticks == 0
  attempt.ask_to_jump()
  expect attempt.hold(5, Steering {}) == [:jumped] and attempt.ticks == 5
}

test "the runner finds the spark on the way, and everything stops at the door" {
  var attempt = Attempt(course)
  expect attempt.hold(600, right) == [:found_spark, :finished]
  expect attempt.sparks_left == [Point.from_pixels(150, 120)]

  // It takes 15 ticks to speed up over 20 pixels, and 96 for the other 240.
  expect attempt.ticks == 111
}

test "a fall goes back to the rail, at the depth that it has by then" {
  var attempt = Attempt(course)
  _ = attempt.hold(40, left)
  attempt.flip()
  expect attempt.hold(80, left) == [:fell]
  expect attempt.runner.point() == Point.from_pixels(30, 0, depth: -160)
  expect attempt.falls == 1
}

test "a jump that's pressed while recovering from a fall isn't saved up" {
  var attempt = Attempt(course)
  expect attempt.hold(110, left) == [:fell]
  attempt.ask_to_jump()
  expect attempt.hold(100, Steering {}) == []
}

test "the route leaves out a fall" {
  var attempt = Attempt(course)
  expect attempt.hold(110, left) == [:fell]
  expect attempt.route.marks.map(mark => mark.at) == [Point.from_pixels(30, 0, depth: 160)]
}

test "a fall keeps the route as far as the rail that the runner comes back to" {
  var attempt = Attempt(Level { ..course, door: pair.corner(0, 1, 1) })
  while attempt.falls == 0 { _ = attempt.tick(right) }
  expect attempt.route.meters_on_paper().is_near(130.0 / 160.0 * 7.0, 0.65)
}

test "a landing at another depth is a leap, and a flip isn't" {
  var attempt = Attempt(course)
  _ = attempt.hold(30, right)
  attempt.ask_to_jump()
  _ = attempt.hold(30, Steering {})
  attempt.flip()
  _ = attempt.hold(60, Steering {})
  leaps = attempt.route.marks.filter(mark => mark.is_leap)
  expect leaps.map(mark => (mark.at.y, mark.at.depth)) == [(48 * 120, 320 * 120)]
}

// Figure 1, played by its solution until the runner is 104 pixels from the door.
fn near_first_door() -> Attempt {
  piloted_until(levels.all[0], it => it.runner.point().x >= 1100 * units_per_pixel)
}

test "a jump into a door at another depth is a leap" {
  var attempt = near_first_door()
  attempt.ask_to_jump()
  expect attempt.hold(200, right).last() == :finished
  [_, last_leap] = attempt.route.leaps() else panic("there should be two leaps")
  expect last_leap == [-480, -320].map(depth => Point.from_pixels(1204, 108, depth: depth))
}

test "a run up the ramp to the door isn't a leap" {
  var attempt = near_first_door()
  expect attempt.hold(200, right) == [:finished]
  expect attempt.route.leaps().size == 1
}

test "the route keeps its depth up to the foot of a ramp" {
  var attempt = near_first_door()
  _ = attempt.hold(200, right)
  expect attempt.route.marks.any(mark => mark.at == Point.from_pixels(1140, 60, depth: -480))
}

test "a jump into a door at the same depth isn't a leap" {
  var attempt = Attempt(Level { ..course, door: Point.from_pixels(30, 100, depth: 160) })
  attempt.ask_to_jump()
  expect attempt.hold(60, Steering {}) == [:jumped, :finished]
  expect attempt.route.leaps() == []
}

test "a run into a door that only looks as if it's on the runner's rail is a leap" {
  var attempt = Attempt(Level { ..course, door: Point.from_pixels(320, 0, depth: 800) })
  expect attempt.hold(200, right).last() == :finished
  expect attempt.route.leaps() == [[course.door, attempt.level.door]]
}

// Lets go of the keys for two seconds. Returns the greatest height of the feet and their last, in
// whole pixels.
fn Attempt.peak_and_rest(edit self) -> (Int, Int) {
  var peak = @runner.point().y
  for _ in 0..240 {
    _ = @tick(Steering {})
    peak = max(peak, @runner.point().y)
  }

  (peak / units_per_pixel, @runner.point().y / units_per_pixel)
}

// Figure 1, climbed as far as the red rail at 160.
fn under_first_red_rail() -> Attempt {
  var attempt = Attempt(levels.all[0])
  _ = attempt.hold(120, Steering { y: 1 })
  expect attempt.runner.point().y == 148 * units_per_pixel
  attempt
}

test "a climber can't jump through the red rail that has stopped them" {
  var attempt = under_first_red_rail()
  attempt.ask_to_jump()
  expect attempt.peak_and_rest() == (148, 48)
}

test "a climber who flips first jumps through that rail" {
  var attempt = under_first_red_rail()
  attempt.flip()
  attempt.ask_to_jump()
  expect attempt.peak_and_rest() == (232, 208)
}

// Figure 2, as a jump is pressed under the rail at 48, which a flip turns red.
fn jumping_under_back_rail(is_flipped: Bool) -> Attempt {
  var attempt = Attempt(levels.all[1])
  if is_flipped { attempt.flip() }
  _ = attempt.hold(30, right)
  _ = attempt.hold(30, Steering {})
  attempt.ask_to_jump()
  attempt
}

test "a jump stops 12 pixels under a red rail, and goes through a blue one" {
  var under_red = jumping_under_back_rail(true), under_blue = jumping_under_back_rail(false)
  expect under_red.peak_and_rest() == (36, 0)
  expect under_blue.peak_and_rest() == (84, 48)
}

test "a flip on the way up opens a red rail, but one after it has stopped the jump is too late" {
  for (ticks, heights) in [(4, (84, 48)), (10, (36, 0))] {
    var attempt = jumping_under_back_rail(true)
    _ = attempt.hold(ticks, Steering {})
    attempt.flip()
    expect attempt.peak_and_rest() == heights
  }
}

test "a red rail stops a jump in The Tower too" {
  var attempt = piloted_until(levels.all[3], it => it.runner.point().y >= 200 * units_per_pixel)
  expect attempt.hold(240, Steering { y: 1 }).last() == :bumped
  stopped_at = attempt.runner.point().y / units_per_pixel
  attempt.ask_to_jump()
  expect attempt.peak_and_rest().0 == stopped_at
}

test "a jump through the top of figure 2's door goes in" {
  var attempt = piloted_until(levels.all[1], it => it.ticks == 651)
  expect attempt.runner.point().x / units_per_pixel == 2570
  attempt.ask_to_jump()
  expect attempt.hold(200, right) == [:jumped, :finished]
  expect (attempt.ticks, attempt.falls) == (661, 0)
}

// Whether a door takes a runner who stands this many pixels to the right of its middle, and above
// its sill.
fn goes_in(across: Int, up: Int) -> Bool {
  var attempt = Attempt(Level { ..course, door: Point.from_pixels(30 - across, -up, depth: 800) })
  attempt.tick(Steering { y: -1 }) == :finished
}

test goes_in {
  30, 58   => true
  -30, 58  => true
  30, -30  => true
  -30, -30 => true
  0, 59    => false
  31, 0    => false
  -31, 0   => false
  0, -31   => false
}
