// What the workshop's buttons and keys do.
import extra/gestures
import widgets/shortcuts { Command, Keys, Listener }
import ./commands { in_latin }
import ./game
import ./rules/changes { parts_of }
import ./rules/cycle { next_after }
import ./rules/measures { Measure }
import ./sharing
import ./workshop

pub table Tool  | label: Str              | keys: Literal {
  add_block     | "Add block"             | "b"
  place_start   | "Place start"           | "s"
  place_door    | "Place door"            | "d"
  add_spark     | "Add spark"             | "k"
  next_part     | "Select the next part"  | "n"
  previous_part | "Select the one before" | "shift+n"
  no_part       | "Select nothing"        | "escape"
  remove        | "Remove"                | "delete"
  wider         | "Wider"                 | "x"
  narrower      | "Narrower"              | "shift+x"
  higher        | "Higher"                | "y"
  lower         | "Lower"                 | "shift+y"
  deeper        | "Deeper"                | "z"
  shallower     | "Shallower"             | "shift+z"
  farther       | "A layer farther"       | "pageup"
  nearer        | "A layer nearer"        | "pagedown"
  undo          | "Undo"                  | "mod+z"
  redo          | "Redo"                  | "mod+shift+z"
  flip          | "Flip"                  | "f"
  play          | "Play"                  | "p"
  show          | "Show me"               | "h"
  share         | "Share"                 | "c"
  all_figures   | "All figures"           | "l"
  help          | "Help"                  | "?"
}

pub const listed: List<Command<Tool>> = Tool.all.map(tool => command(tool, tool.keys))

// These are for habit's sake, and the help leaves them out.
const second_keys: List<Command<Tool>> = [
  command(:remove, "backspace"), command(:redo, "mod+y"), command(:flip, "j"),
]

fn command(tool: Tool, keys: Str) -> Command<Tool> {
  Command { id: tool, label: tool.label, keys: Keys.of(keys) else panic("not a shortcut") }
}

var listener = Listener()

pub fn press(key: KeyEvent) {
  if key.in_text_field {
    if key.key == "Escape" { game.take_focus() }
    return
  }

  if nudge(key) or look(key) { return key.prevent_default() }
  tool = @listener.press(KeyEvent { ..in_latin(key), shift: key.shift }, listed + second_keys)
    else return
  if not key.repeat or tool is :undo | :redo { use(tool) }
}

// An arrow moves the start or the door by a cube, and anything else by a pixel, or 16 with Shift.
fn nudge(key: KeyEvent) -> Bool {
  part = workshop.selected else return false
  if key.ctrl or key.alt or key.meta { return false }
  (is_sideways, way) = match key.key {
    "ArrowLeft" => (true, -1)
    "ArrowRight" => (true, 1)
    "ArrowDown" => (false, -1)
    "ArrowUp" => (false, 1)
    else => return false
  }

  if part is :fixture(_) {
    workshop.step(if is_sideways { :across } else { :up }, way)
  } else {
    workshop.step(if is_sideways { :x } else { :y }, way * if key.shift { 16 } else { 1 })
  }

  true
}

// These keys are the drawing's even while a button has the focus, since they mean nothing to that.
fn look(key: KeyEvent) -> Bool {
  extent = workshop.shot.extent
  motion = gestures.key(KeyEvent { ..key, target_is_self: true }, extent.width, extent.height)
    else return false
  if key.key == "0" { workshop.show_all() } else { workshop.look(motion, extent) }
  true
}

pub fn use(tool: Tool) {
  if obstacle(tool) is some(why) { return workshop.refuse(why) }
  depth = if workshop.selected is :fixture(_) { Measure.back } else { Measure.layer }
  match tool {
    :add_block => workshop.add_block()
    :place_start => workshop.place(:start)
    :place_door => workshop.place(:door)
    :add_spark => workshop.add_spark()
    :next_part => workshop.select(next_after(parts_of(workshop.built), workshop.selected))
    :previous_part =>
      workshop.select(next_after(parts_of(workshop.built).reversed(), workshop.selected))
    :no_part => workshop.select(none)
    :remove => workshop.remove()
    :wider => workshop.step(:wide, 1)
    :narrower => workshop.step(:wide, -1)
    :higher => workshop.step(:high, 1)
    :lower => workshop.step(:high, -1)
    :deeper => workshop.step(:deep, 1)
    :shallower => workshop.step(:deep, -1)
    :farther => workshop.step(depth, 1)
    :nearer => workshop.step(depth, -1)
    :undo => workshop.undo()
    :redo => workshop.redo()
    :flip => workshop.flip()
    :play => game.restart()
    :show => game.show_solution()
    :share => sharing.share()
    :all_figures => game.open(:all_figures)
    :help => game.open(:help)
  }
}

// Why a tool can't be used now.
pub fn obstacle(tool: Tool) -> Text? {
  match tool {
    :undo if not workshop.versions.can_undo() => "There's nothing to undo."
    :redo if not workshop.versions.can_redo() => "There's nothing to redo."
    :play if not workshop.flaws.is_empty() => "A figure with a flaw can't be played."
    :show | :share if game.lacks_run => game.no_run_reason
    else => none
  }
}
