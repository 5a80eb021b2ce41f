// Random play, in the figures and in made-up scaffolds, with a referee watching.
import random
import ./block { Block }
import ./level { Level }
import ./levels
import ./pilot
import ./referee { Referee, Sight }
import ./run { Move }
import ./steering { Steering }

fn play(edit judge: Referee, moves: [Move]) {
  for move in moves {
    match move {
      :steer(push, count) => for _ in 0..count { judge.tick(push) }
      :jump => judge.ask_to_jump()
      :flip => judge.flip()
    }
  }

  size = judge.played.route.marks.size
  for room in [1, size / 4 + 1, size / 2 + 1, size] { judge.judge_drawing(room) }
}

// Follows a level's solution for a while, so that play can start anywhere.
fn partway(course: Level, ticks: Int) -> Referee {
  var judge = Referee(course), cues = copy course.solution
  for _ in 0..ticks {
    // The pilot presses its keys on a copy, and they're pressed again in front of the referee.
    var piloted = copy judge.played
    push = pilot.follow(edit cues, edit piloted)
    if piloted.flips > judge.played.flips { judge.flip() }
    if piloted.runner != judge.played.runner { judge.ask_to_jump() }
    judge.tick(push)
  }

  judge
}

test "each level's solution keeps the rules" {
  expect partway(levels.all[each(0..levels.all.size)], 1500).played.is_finished
}

test "any play in any level keeps the rules" (level_number: u8, ticks: u16, moves: List<Move>) {
  set_time_limit(120s)
  var judge = partway(levels.all[Int(level_number) % levels.all.size], Int(ticks) % 1400)
  play(edit judge, moves)
}

// Five cubes that overlap on the page, at depths where none touches another. Their rails are often
// a few pixels apart, or level, which no figure's are.
fn tangle(edit rng: random.Rng) -> Level {
  var layers: List<Int> = [-4, -2, 0, 2, 4]
  rng.shuffle(edit layers)
  blocks =
    layers.map(layer => Block { x: rng.below(320), y: 40 * rng.below(3) + rng.below(6), layer })
  Level {
    name: "Tangle",
    start: blocks[0].corner(0, 0, 0),
    door: blocks[1].corner(1, 1, 1),
    blocks,
  }
}

fn random_move(edit rng: random.Rng) -> Move {
  match rng.below(6) {
    0 => :jump
    1 | 2 => :flip
    else => :steer(Steering { x: rng.below(3) - 1, y: rng.below(3) - 1 }, u8(rng.below(60)))
  }
}

fn sights_in_tangle(seed: u32) -> Set<Sight> {
  var rng = random.new(seed), judge = Referee(tangle(edit rng))
  play(edit judge, List.filled_by(100, _ => random_move(edit rng)))
  judge.sights
}

test "any play in a tangle of cubes keeps the rules" (seed: u32) {
  set_time_limit(120s)
  _ = sights_in_tangle(seed)
}

test "play in the tangles puts every rule to the referee" {
  seen = List.filled_by(20, seed => sights_in_tangle(u32(seed)))
  expect Sight.all.filter(sight => not seen.any(it => it.has(sight))) == []
}
