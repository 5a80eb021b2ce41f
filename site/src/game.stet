// The attempt that's being played, and the clock that drives it.
import ./controls { Control }
import ./progress
import ./rules/attempt { Attempt, ticks_per_second }
import ./rules/levels
import ./rules/pilot { Cue }
import ./sound

const tick_ms = 1000.0 / F64(ticks_per_second)

// A hidden tab gets no frames, and shouldn't make up for them when it's shown again.
const longest_frame_ms = 100.0

pub type Panel = levels | help

pub var level_index = progress.first_unfinished()
pub var played = Attempt(levels.all[@level_index])
pub var panel: Panel? = none

// What's left of the level's solution, while that's being shown.
var cues: List<Cue>? = none
pub live is_showing = @cues is not none

pub fn start(index: Int) {
  @level_index = index
  @played = Attempt(levels.all[index])
  @cues = none
  close_panel()
}

pub fn restart() { start(@level_index) }

pub fn show_solution() {
  restart()
  @cues = @played.level.solution
}

pub fn open(which: Panel) {
  controls.release_all()
  @panel = which
}

pub fn close_panel() {
  @panel = none
  take_focus()
}

// A button that kept the focus would take the space bar from the runner.
pub fn take_focus() { Window.focus("game") }

pub fn press(source: Str, control: Control) {
  if @played.is_finished { return }
  if @is_showing { restart() }
  take_focus()
  match control {
    :jump => @played.ask_to_jump()
    :flip => @played.flip()
    :left | :right | :up | :down => controls.hold(source, control)
  }
}

task sound_flips {
  restart on @played.flips

  if @played.flips > 0 { sound.play_flip(@played.reading) }
}

task keep_time {
  run while not @played.is_finished and @panel is none

  var last_frame = await Window.next_frame(), owed_ms = 0.0
  loop {
    now = await Window.next_frame()
    owed_ms += min(now - last_frame, longest_frame_ms)
    last_frame = now

    // Rounding to the nearest tick keeps the count steady when frame times wobble a little.
    while owed_ms >= tick_ms / 2.0 {
      owed_ms -= tick_ms
      tick()
    }
  }
}

fn tick() {
  push = if edit @cues is some(cues) {
    pilot.follow(edit cues, edit @played)
  } else {
    controls.push
  }

  happening = @played.tick(push) else return
  sound.play(happening)
  if happening == :finished { finish() }
}

fn finish() {
  // The direction pad is about to go, and so will never hear the thumb lift.
  controls.release_all()
  if not @is_showing { progress.save(@played) }
}
