// A run is all that a player did in an attempt, tick by tick, so that it can be played again.
import ./attempt { Attempt, Happening, ticks_per_second }
import ./level { Level }
import ./steering { Sign, Steering }

pub const longest_run = 120 * ticks_per_second

// What was pressed since the tick before, and the way that the player steered in this one.
pub data Input { flips: u32 = 0, jumps: Bool = false, push: Steering = Steering {} }

fn Input.press(self, edit played: Attempt) {
  if @flips % 2 == 1 { played.flip() }
  played.count_pairs_of_flips(@flips / 2)
  if @jumps { played.ask_to_jump() }
}

pub fn Input.play(self, edit played: Attempt) -> Happening? {
  @press(edit played)
  played.tick(@push)
}

// One input, for some ticks in a row. It's flat, since that makes a link half as long.
pub data Stretch { flips: u32 = 0, jumps: Bool = false, x: Sign = 0, y: Sign = 0, ticks: u32 }

fn Stretch.input(self) -> Input {
  Input { flips: @flips, jumps: @jumps, push: Steering { x: @x, y: @y } }
}

// Only the ticks that the clock counted are in it.
pub data Run { stretches: List<Stretch> = [] }

pub fn Run.ticks(self) -> Int { @stretches.sum(it => Int(it.ticks)) }

pub fn Run.inputs(self) -> List<Input> {
  @stretches.flat_map(it => List.filled(Int(it.ticks), it.input()))
}

fn Run.add(edit self, input: Input) {
  claim @inputs() == old @inputs() + [input] and @ticks() == old @ticks() + 1

  if @stretches.last() is some(last) and last.input() == input {
    @stretches[@stretches.size - 1].ticks += 1
    return
  }

  Input { flips, jumps, push } = input
  @stretches.push(Stretch { flips, jumps, x: push.x, y: push.y, ticks: 1 })
}

pub fn replayed(course: Level, inputs: [Input]) -> Attempt {
  var played = Attempt(course)
  for input in inputs { _ = input.play(edit played) }
  played
}

// Whether an attempt is good enough to be a figure's run.
pub fn is_complete(played: Attempt) -> Bool {
  played.is_finished and played.sparks_left.is_empty() and played.ticks <= longest_run
}

pub spec fn takes_every_spark(played: Attempt, ticks: Int) -> Bool {
  played.is_finished and played.sparks_left.size == 0 and played.ticks == ticks
}

// The run has to take just as long as it says, so that a faster one can be told from a slower.
pub fn Run.qualifies(self, course: Level) -> Bool {
  claim result == (@ticks() <= 14_400 and takes_every_spark(replayed(course, @inputs()), @ticks()))

  if @ticks() > longest_run { return false }
  played = replayed(course, @inputs())
  is_complete(played) and played.ticks == @ticks()
}

// Passes a player's moves on to an attempt, and writes them down.
pub type Recorder { pub readonly run: Run = Run {}, next: Input = Input {} }

pub fn Recorder.new() -> Recorder { Recorder {} }

pub fn Recorder.flip(edit self, edit played: Attempt) {
  played.flip()
  @next.flips += 1
}

pub fn Recorder.ask_to_jump(edit self, edit played: Attempt) {
  played.ask_to_jump()
  @next.jumps = true
}

pub fn Recorder.tick(edit self, edit played: Attempt, push: Steering) -> Happening? {
  ticks_before = played.ticks
  happening = played.tick(push)
  if played.ticks > ticks_before {
    @run.add(Input { ..@next, push })
    @next = Input {}
  }

  happening
}
