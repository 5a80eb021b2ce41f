import ./drawing/camera { Frame }
import ./rules/attempt { Attempt }
import ./rules/levels
import ./views/stage { Stage }

var window_size = Window.size()
live frame = Frame.of_window(@window_size.0, @window_size.1)

task follow_window_size {
  loop {
    await Window.wait_for(["resize"])
    @window_size = Window.size()
  }
}

view Page() {
  <main class="game light">
    <Stage played={Attempt(levels.all[0])} frame={@frame}/>
  </main>
}
