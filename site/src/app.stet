import widgets/dialog { ConfirmDialog }
import widgets/toasts { ToastList }
import widgets/tooltips { Tooltips }
import ./commands
import ./controls
import ./drawing/camera { Frame }
import ./game
import ./views/heading { Heading, KeyLegend }
import ./views/pads { Pads }
import ./views/panels { Help, LevelPicker }
import ./views/results { Results }
import ./views/stage { Stage }
import ./views/unveiling { Unveiling }

var window_size = Window.size()
live frame = Frame.of_window(@window_size.0, @window_size.1)

task follow_window_size {
  loop {
    await Window.wait_for(["resize"])
    @window_size = Window.size()
  }
}

fn press_key(key: KeyEvent) {
  control = controls.control_for(key) else return commands.press(key)
  key.prevent_default()
  if key.repeat and control is :jump | :flip { return }
  game.press(key.code, control)
}

view Page() {
  <main
    id="game"
    class="game"
    class.light={not game.played.is_finished}
    class.dark={game.played.is_finished}
    tabindex="-1"
    autofocus
    on.keydown={press_key(event)}
    on.keyup={controls.release(event.code)}
  >
    if game.played.is_finished {
      <Unveiling played={game.played} frame={@frame}/>
      <Results/>
    } else {
      <Stage played={game.played} frame={@frame}/>
      <KeyLegend/>
      <Pads/>
    }
    <Heading/>
    if game.panel == :levels { <LevelPicker/> }
    if game.panel == :help { <Help/> }
    <ConfirmDialog/>
    <Tooltips/>
    <ToastList/>
  </main>
}
