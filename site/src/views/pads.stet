// The controls for a touch screen.
import icons { Icon }
import ../controls { Control }
import ../game

pub view Pads() {
  <div class="pads">
    <Cross/>
    <Pad control={:flip} label="Flip"/>
    <Pad control={:jump} label="Jump"/>
  </div>
}

// The thumb can slide between directions without lifting, and a corner holds two at once.
view Cross() {
  var fingers = Set<Int>()

  fn steer(pointer: PointerEvent) {
    if not @fingers.has(pointer.id) { return }
    lean("{pointer.id} across", pointer.x / pointer.width, :left, :right)
    lean("{pointer.id} along", pointer.y / pointer.height, :up, :down)
  }

  fn lift(pointer: PointerEvent) {
    _ = @fingers.swap_remove(pointer.id)
    controls.release("{pointer.id} across")
    controls.release("{pointer.id} along")
  }

  <div
    class="cross"
    role="group"
    aria-label="Direction pad"
    on.pointerdown={
      @fingers.add(event.id)
      steer(event)
    }
    on.pointermove={steer(event)}
    on.pointerup={lift(event)}
    on.pointercancel={lift(event)}
  >
    <span class="up"><Icon name={icons.chevron_up}/></span>
    <span class="left"><Icon name={icons.chevron_left}/></span>
    <span class="right"><Icon name={icons.chevron_right}/></span>
    <span class="down"><Icon name={icons.chevron_down}/></span>
  </div>
}

// `share` is how far across the pad the thumb is, from 0 to 1.
fn lean(source: Str, share: F64, low: Control, high: Control) {
  if (share - 0.5).abs() < 0.2 { return controls.release(source) }
  game.press(source, if share < 0.5 { low } else { high })
}

// It acts as the finger lands, since a click would come too late.
view Pad(control: Control, label: Str) {
  <button
    class="plain pad {control.name}"
    tabindex="-1"
    on.pointerdown.prevent={game.press(label, control)}
  >
    {label}
  </button>
}
