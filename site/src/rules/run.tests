import ./block { Block }
import ./layout { Corner, Layout, Place, plank, plank_block }
import ./levels
import ./pilot
import ./runner { Runner }
import ./space { units_per_pixel }

pub fn level_of(built: Layout) -> Level { built.level("Plank") else panic("it has no level") }

pub fn right_for(ticks: u32) -> Run { Run { stretches: [Stretch { x: 1, ticks }] } }

// Holds down, which only starts the clock, and then runs to Plank's door.
pub fn plank_run_of(ticks: u32) -> Run {
  Run { stretches: [Stretch { y: -1, ticks: ticks - 175 }, Stretch { x: 1, ticks: 175 }] }
}

// The moves of a level's Show me, as a player's.
pub fn solution_run(course: Level) -> Run {
  var piloted = Attempt(course), cues = copy course.solution
  var run = Run {}
  while not piloted.is_finished {
    (flips, wanted) = (piloted.flips, piloted.runner.jump_wanted_ticks)
    push = pilot.follow(edit cues, edit piloted)
    jumps = piloted.runner.jump_wanted_ticks > wanted
    run.add(Input { flips: u32(piloted.flips - flips), jumps, push })
    _ = piloted.tick(push)
  }

  run
}

test "holding right finishes Plank on tick 175, with no leap" {
  played = replayed(level_of(plank), right_for(999).inputs())
  expect (played.is_finished, played.ticks, played.route.leaps()) == (true, 175, [])
  expect played.route.meters_on_paper().round() == 20.0
  expect played.route.meters_in_space().round() == 20.0
}

test "a cube in layer -2 stops the runner at x = 68, until they flip" {
  course = level_of(Layout { ..plank, blocks: [plank_block, Block { x: 80, y: 0, layer: -2 }] })
  var played = replayed(course, right_for(500).inputs())
  expect played.runner.point().x == 68 * units_per_pixel
  _ = Input { flips: 1, push: Steering { x: 1 } }.play(edit played)
  expect played.runner.point().x > 68 * units_per_pixel
}

test "the runner goes on over a shared corner, and a shared beam acts as one" {
  end_cube = Block { x: 480, y: 0, layer: 0 }
  longer = Layout { ..plank, blocks: [plank_block, end_cube], door: Corner { block: 1, across: 1 } }
  expect right_for(239).qualifies(level_of(longer))
  expect right_for(175).qualifies(level_of(Layout { ..plank, blocks: [plank_block, plank_block] }))
}

test "a run qualifies only if it ends at the door, with every spark" {
  expect right_for(175).qualifies(level_of(plank))
  expect not right_for(each(0, 174, 176, 4_000_000_000)).qualifies(level_of(plank))
  expect right_for(175).qualifies(level_of(Layout { ..plank, sparks: [Place { x: 240, y: 24 }] }))
  missed = Layout { ..plank, sparks: [Place { x: 240, y: 300 }] }
  expect not right_for(175).qualifies(level_of(missed))
}

test "a run of 14,400 ticks qualifies, and one of 14,401 doesn't" {
  expect plank_run_of(14_400).qualifies(level_of(plank))
  expect not plank_run_of(14_401).qualifies(level_of(plank))
  expect replayed(level_of(plank), plank_run_of(14_401).inputs()).is_finished
}

test "each level's moves take the same time in a copy of it" {
  course = levels.all[each(0..levels.all.size)]
  expect solution_run(course).qualifies(level_of(Layout.of(course)))
}

test "a billion flips between two ticks are all counted, and take no time to play" {
  var played = Attempt(level_of(plank))
  _ = Input { flips: 1_000_000_001 }.play(edit played)
  expect (played.flips, played.reading) == (1_000_000_001, :from_below)
}

// One thing that a player does: steer for some ticks, or press a key.
pub type Move = steer(Steering, u8) | jump | flip

test "any play is replayed tick for tick" (level_number: u8, moves: List<Move>) {
  set_time_limit(120s)
  course = levels.all[Int(level_number) % levels.all.size]
  var played = Attempt(course), recorder = Recorder()
  var seen = List<(Runner, Int, Int)>(), latest = Attempt(course)
  for move in moves {
    if played.is_finished { break }
    match move {
      :jump => recorder.ask_to_jump(edit played)
      :flip => recorder.flip(edit played)
      :steer(push, count) => for _ in 0..count {
        _ = recorder.tick(edit played, push)
        if played.ticks == seen.size { continue }
        seen.push((played.runner, played.flips, played.falls))
        latest = played
      }
    }
  }

  var again = Attempt(course)
  for tick, input in recorder.run.inputs() {
    _ = input.play(edit again)
    expect (again.runner, again.flips, again.falls) == seen[tick]
  }

  expect again == latest
}
