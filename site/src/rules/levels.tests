import ./attempt { Attempt }
import ./crossing { clearance, find_crossing }
import ./pilot { piloted_until }
import ./space { Beam, units_per_pixel }

fn play_solution(course: Level) -> Attempt { piloted_until(course, it => it.is_finished) }

test "each level's solution finds all three sparks and the door, without a fall" {
  played = play_solution(all[each(0..all.size)])
  expect (played.is_finished, played.sparks_found(), played.falls) == (true, 3, 0)
}

test "each level's solution takes its usual time" {
  expect all.map(course => play_solution(course).ticks) == [436, 661, 802, 755, 914, 509, 793, 1358]
}

test "each level starts on one of its rails and ends at one of its corners" {
  course = all[each(0..all.size)]
  expect course.beams().has(Beam { start: course.start, axis: :rail })
  expect course.beams().any(beam => beam.has_corner(course.door))
}

// A tick that finds a spark doesn't try the door, and each reaches 30 pixels across.
test "no spark can be found from the doorway, where it could make the runner miss the door" {
  course = all[each(0..all.size)]
  expect course.sparks.all(it => (it.x - course.door.x).abs() > 60 * units_per_pixel)
}

// For each beam that crosses `own`, where it does so and how far behind it is.
fn crossings_on(own: Beam, beams: [Beam]) -> List<(Int, Int)> {
  beams.filter_map(other => {
    found = try find_crossing(own, other)
    (found.own_step, other.at(found.other_step).depth - own.at(found.own_step).depth)
  })
}

test "beams touch only at their corners, so one is in front at every crossing" {
  beams = all[each(0..all.size)].beams()
  for own in beams {
    for (step, gap) in crossings_on(own, beams) { expect gap != 0 or own.has_corner(own.at(step)) }
  }
}

test "there's room to stand and flip between a crossing in front and one behind" {
  beams = all[each(0..all.size)].beams()
  for own in beams {
    crossings = crossings_on(own, beams)
    for (step, gap) in crossings {
      for (other_step, other_gap) in crossings {
        if gap < 0 < other_gap { expect (step - other_step).abs() >= 2 * clearance }
      }
    }
  }
}

test "no level's solution works without its flips" {
  course = all[each(0..all.size)]
  expect not play_solution(Level {
    ..course,
    solution: course.solution.filter(cue => cue != :flip),
  }).is_finished
}
