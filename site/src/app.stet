import ./controls
import ./drawing/camera { Frame }
import ./game
import ./views/stage { Stage }

var window_size = Window.size()
live frame = Frame.of_window(@window_size.0, @window_size.1)

task follow_window_size {
  loop {
    await Window.wait_for(["resize"])
    @window_size = Window.size()
  }
}

fn press_key(key: KeyEvent) {
  control = controls.control_for(key) else return
  key.prevent_default()
  if key.repeat and control is :jump | :flip { return }
  game.press(key.code, control)
}

view Page() {
  <main
    id="game"
    class="game light"
    tabindex="-1"
    autofocus
    on.keydown={press_key(event)}
    on.keyup={controls.release(event.code)}
  >
    <Stage played={game.played} frame={@frame}/>
  </main>
}
