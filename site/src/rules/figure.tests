import ./block { Block }
import ./layout { Place, plank, plank_block }
import ./levels
import ./run { Stretch, plank_run_of, replayed, right_for, solution_run }

const nudge = Change.set_block(0, Block { ..plank_block, x: 1 })

pub fn play(edit mine: Figure, moves: Run) {
  mine.finish(replayed(mine.playable() else panic("it's flawed"), moves.inputs()), moves)
}

pub fn finished_plank() -> Figure {
  var plain = Figure("Plank", plank)
  play(edit plain, right_for(175))
  plain
}

test "a name has 1 to 40 characters, however many bytes they take" {
  var mine = Figure("Ж".repeat(40), plank)
  expect mine.rename(each("", "x".repeat(41))) fails Refusal.name_length
  expect mine.name == "Ж".repeat(40)
  expect name_of_copy(mine.name) == "Copy of " + "Ж".repeat(32)
  expect name_of_copy("Slalom") == "Copy of Slalom"
}

test "a figure keeps its fastest run, and the earlier of two that tie" {
  var mine = Figure("Plank", plank)
  flipping = Run { stretches: [Stretch { flips: 2, x: 1, ticks: 175 }] }
  for (moves, kept) in [
    (plank_run_of(300), plank_run_of(300)),
    (plank_run_of(301), plank_run_of(300)),
    (right_for(175), right_for(175)),
    (flipping, right_for(175)),
  ] {
    play(edit mine, moves)
    expect mine.run == kept
  }

  expect mine.record == Record { ticks: 175, sparks: 0 }
}

test "a run of 14,401 ticks sets a record but isn't kept, and one of 14,400 is" {
  var mine = Figure("Plank", plank)
  play(edit mine, plank_run_of(14_401))
  expect mine.record?.ticks == 14_401 and mine.run is none
  play(edit mine, plank_run_of(14_400))
  expect mine.record?.ticks == 14_400 and mine.run == plank_run_of(14_400)
}

test "a run that misses a spark sets a record but isn't kept" {
  var mine = Figure("Plank", Layout { ..plank, sparks: [Place { x: 240, y: 300 }] })
  play(edit mine, right_for(175))
  expect mine.record == Record { ticks: 175, sparks: 0 } and mine.run is none
}

test "figure 1's moves end on tick 436 in a copy of it, with 3 sparks and 3 flips" {
  var mine = Figure("The Underpass", Layout.of(levels.all[0]))
  play(edit mine, solution_run(levels.all[0]))
  expect mine.record == Record { ticks: 436, sparks: 3 }
  expect mine.run?.inputs().sum(it => Int(it.flips)) == 3
}

test "any change but a new name takes away the run and the record" {
  var mine = finished_plank()
  mine.rename("Board")
  mine.change(:set_block(0, plank_block))
  expect mine.change(:set_block(0, Block { ..plank_block, layer: 21 })) fails :layer_too_far
  expect mine == Figure { ..finished_plank(), name: "Board" }
  mine.change(nudge)
  expect mine.run is none and mine.record is none
}

test "an attempt counts under a new name, but not in a new layout" {
  var mine = Figure("Plank", plank)
  played = replayed(mine.playable() else panic("it's flawed"), right_for(175).inputs())
  is_moved = each(false, true)
  if is_moved { mine.change(nudge) } else { mine.rename("Board") }
  mine.finish(played, right_for(175))
  expect (mine.run is none, mine.record is none) == (is_moved, is_moved)
}

test "a flawed figure can't be played" {
  expect Figure("Plank", Layout { ..plank, sparks: [Place { x: 420, y: 24 }] }).playable() is none
}

test "a saved figure that breaks a limit isn't read" {
  saved = json.encode(finished_plank())
  expect json.try_decode<Figure>(saved) == finished_plank()
  expect json.try_decode<Figure>(saved.replace(`"wide":3`, `"wide":1000000000`)) is none
}
