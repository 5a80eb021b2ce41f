import browser
import widgets/dialog { ConfirmDialog }
import widgets/toasts { ToastList }
import widgets/tooltips { Tooltips }
import ./commands
import ./controls
import ./drawing/frame { Frame }
import ./game
import ./tools
import ./views/workshop { Workshop }
import ./views/heading { Heading, KeyLegend }
import ./views/pads { Pads }
import ./views/panels { Help, AllFigures, SharedLink }
import ./views/results { Results }
import ./views/stage { Stage }
import ./views/unveiling { Unveiling }

// pads.css shows the pads when this holds.
const touch_screen = "(pointer: coarse)"

var window_size = Window.size()
var has_pads = Window.matches_media(touch_screen)
live frame = Frame.of_window(@window_size.0, @window_size.1, has_pads: @has_pads)

task follow_window {
  window.match_media(touch_screen).on_change(change => @has_pads = change.matches)
  loop {
    await Window.wait_for(["resize"])
    @window_size = Window.size()
  }
}

fn press_key(key: KeyEvent) {
  if game.is_building { return tools.press(key) }
  control = controls.control_for(key, among: commands.available) else return commands.press(key)
  key.prevent_default()
  if key.repeat and control is :jump | :flip { return }
  game.press(key.code, control)
}

view Page() {
  live is_dark = game.played.is_finished and not game.is_building

  <main
    id="game"
    class="game"
    class.light={not @is_dark}
    class.dark={@is_dark}
    tabindex="-1"
    autofocus
    on.keydown={press_key(event)}
    on.keyup={controls.release(event.code)}
  >
    if game.is_building {
      <Workshop/>
    } else if game.played.is_finished {
      <Unveiling played={game.played} frame={@frame}/>
      <Results/>
    } else {
      <Stage played={game.played} frame={@frame} is_own={game.chosen is :own(_)}/>
      <KeyLegend/>
      <Pads/>
    }
    if not game.is_building { <Heading/> }
    if game.panel == :all_figures { <AllFigures/> }
    if game.panel == :help { <Help/> }
    if game.panel == :share { <SharedLink/> }
    <ConfirmDialog/>
    <Tooltips/>
    <ToastList/>
  </main>
}
