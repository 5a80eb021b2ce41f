// Plays a level by following a list of cues. Each level comes with a list that finishes it.
import ./attempt { Attempt }
import ./space { Point, units_per_pixel }
import ./steering { Steering }

// The numbers are places on the page, in pixels.
pub type Cue = right_to(Int) | left_to(Int) | up_to(Int) | jump | flip

// Carries out the cues that are due, and returns the way to steer for the next tick.
pub fn follow(edit cues: List<Cue>, edit played: Attempt) -> Steering {
  while cues.first() is some(cue) {
    if steering_for(cue, played.runner.point()) is some(push) { return push }
    if cue == :jump { played.ask_to_jump() }
    if cue == :flip { played.flip() }
    _ = cues.remove(0)
  }

  Steering {}
}

// This is none once the runner has arrived.
fn steering_for(cue: Cue, at: Point) -> Steering? {
  match cue {
    :right_to(x) if at.x < x * units_per_pixel => Steering { x: 1 }
    :left_to(x) if at.x > x * units_per_pixel => Steering { x: -1 }
    :up_to(y) if at.y < y * units_per_pixel => Steering { y: 1 }
    else => none
  }
}
