// The attempt that's being played, and the clock that drives it.
import widgets/toasts
import ./controls { Control }
import ./progress
import ./rules/attempt { Attempt, Happening, ticks_per_second }
import ./rules/figure { Figure }
import ./rules/levels
import ./rules/pilot { Cue }
import ./rules/run { Input, Recorder }
import ./shelf
import ./sound
import ./workshop

const tick_ms = 1000.0 / F64(ticks_per_second)

// A hidden tab gets no frames, and shouldn't make up for them when it's shown again.
const longest_frame_ms = 100.0

pub type Panel = all_figures | help | share

// One of the eight, by its index, or one of the player's own, by its id on the shelf.
pub type Choice = given(Int) | own(Text)

// What Show me has left to do.
type Guide = cues(List<Cue>) | inputs(Deque<Input>)

pub var chosen = Choice.given(progress.first_unfinished())
pub var played = Attempt(levels.all[progress.first_unfinished()])
pub var panel: Panel? = none
pub var is_building = false
var recorder = Recorder()
var guide: Guide? = none

// Whether Show me has played any of this attempt, which then isn't the player's to save.
pub var is_helped = false

pub live is_showing = @guide is not none
pub live own_figure: Figure? = if @chosen is :own(id) { shelf.get(id) } else { none }
pub live lacks_run = @chosen is :own(_) and @own_figure?.run is none

pub live no_run_reason = if @own_figure is some(mine) and mine.layout.sparks.is_empty() {
  "Show me and Share need a run. Reach the door in two minutes or less."
} else {
  "Show me and Share need a run. Reach the door with every spark, in two minutes or less."
}

// A figure with a flaw opens in the workshop instead.
pub fn start(choice: Choice) {
  @played = Attempt(match choice {
    :given(index) => levels.all[index]
    :own(id) => shelf.get(id)?.playable() else return workshop.open(id)
  })

  @chosen = choice
  @recorder = Recorder()
  @guide = none
  @is_helped = false
  @is_building = false
  close_panel()
}

pub fn leave_for_workshop(id: Str) {
  controls.release_all()
  @chosen = :own(id)
  @is_building = true
  close_panel()
}

pub fn start_afresh() { start(:given(progress.first_unfinished())) }

pub fn restart() { start(@chosen) }

pub fn show_solution() {
  if @lacks_run { return toasts.show(@no_run_reason) }
  restart()
  @guide = if @own_figure?.run is some(kept) {
    :inputs(Deque.of(kept.inputs()))
  } else {
    :cues(@played.level.solution)
  }
}

pub fn open(which: Panel) {
  controls.release_all()
  @panel = which
}

pub fn close_panel() {
  @panel = none
  take_focus()
}

// A button that kept the focus would take the space bar from the runner.
pub fn take_focus() {
  Window.focus(if @is_building { "draft" } else { "game" })
}

pub fn press(source: Str, control: Control) {
  if @played.is_finished { return }
  if @is_showing {
    @guide = none
    @played.hand_over()
  }

  take_focus()
  match control {
    :jump => @recorder.ask_to_jump(edit @played)
    :flip => @recorder.flip(edit @played)
    :left | :right | :up | :down => controls.hold(source, control)
  }
}

task sound_flips {
  restart on @played.flips

  if @played.flips > 0 { sound.play_flip(@played.reading) }
}

task keep_time {
  run while not @played.is_finished and not @is_building and @panel is none

  var last_frame = await Window.next_frame(), owed_ms = 0.0
  loop {
    now = await Window.next_frame()
    owed_ms += min(now - last_frame, longest_frame_ms)
    last_frame = now

    // Rounding to the nearest tick keeps the count steady when frame times wobble a little.
    while owed_ms >= tick_ms / 2.0 {
      owed_ms -= tick_ms
      tick()
    }
  }
}

fn tick() {
  happening = advance() else return
  sound.play(happening)
  if happening == :finished { finish() }
}

fn advance() -> Happening? {
  if @is_showing { @is_helped = true }
  match edit @guide {
    none => @recorder.tick(edit @played, controls.push)
    some(:inputs(inputs)) => (try inputs.pop_front()).play(edit @played)
    some(:cues(cues)) => {
      push = pilot.follow(edit cues, edit @played)
      @played.tick(push)
    }
  }
}

fn finish() {
  // The direction pad is about to go, and so will never hear the thumb lift.
  controls.release_all()
  if @is_helped { return }
  match @chosen {
    :given(_) => progress.save(@played)
    :own(id) => shelf.change(id, it => it.finish(@played, @recorder.run))
  }
}
