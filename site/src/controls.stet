// What the keys do, and which directions are being held.
import widgets/shortcuts { Command }
import ./commands { Order }
import ./rules/steering { Sign, Steering }

pub table Control | x: Sign | y: Sign {
  left            | -1      | 0
  right           | 1       | 0
  up              | 0       | 1
  down            | 0       | -1
  jump            | 0       | 0
  flip            | 0       | 0
}

// Keys go by their place, so that WASD works in any layout. Those that say F or J flip as well.
pub fn control_for(key: KeyEvent, among: [Command<Order>] = commands.all) -> Control? {
  if key.ctrl or key.alt or key.meta { return none }
  letter = key.key.lower_ascii()
  match key.code {
    "ArrowLeft" | "KeyA" => :left
    "ArrowRight" | "KeyD" => :right
    "ArrowUp" | "KeyW" => :up
    "ArrowDown" | "KeyS" => :down
    // On a button, the space bar is left to press the button, unless the player is steering.
    "Space" if key.target_is_self or not @holds.is_empty() => :jump
    "KeyF" | "KeyJ" if among.all(command => command.keys != letter) => :flip
    else => if letter is "f" | "j" { :flip } else { none }
  }
}

// `source` names the key or the finger, since two of them may hold one direction.
data Hold { source: Text, control: Control }

var holds: List<Hold> = []

// Of two opposite directions, the one that was pressed later wins.
pub live push = Steering {
  x: @holds.last_where(it => it.control.x != 0)?.control.x else 0,
  y: @holds.last_where(it => it.control.y != 0)?.control.y else 0,
}

pub fn hold(source: Str, control: Control) {
  // A finger that wobbles hasn't been pressed again.
  if @holds.has(Hold { source, control }) { return }
  release(source)
  @holds.push(Hold { source, control })
}

pub fn release(source: Str) { @holds.retain(it => it.source != source) }

pub fn release_all() { @holds = [] }

// A key that's let go in another window is never reported.
task release_on_blur {
  loop {
    await Window.wait_for(["blur"])
    release_all()
  }
}
