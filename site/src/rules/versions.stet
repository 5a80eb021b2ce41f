// The figure that's in the workshop, with every version that it has had since it was opened.
import extra/undo { History }
import ./figure { Figure }

pub type Versions { pub readonly current: Figure, history: History<Figure> }

pub fn Versions.new(take opened: Figure) -> Versions {
  Versions { current: opened, history: History<Figure>.new(max_steps: Size.max_items()) }
}

pub fn Versions.can_undo(self) -> Bool { @history.can_undo() }

pub fn Versions.can_redo(self) -> Bool { @history.can_redo() }

// A new name or layout is a step, whichever tab it came from. A new run or record isn't.
pub fn Versions.follow(edit self, take latest: Figure) {
  claim @current == latest

  if latest.name != @current.name or latest.layout != @current.layout { @history.record(@current) }
  @current = latest
}

pub fn Versions.undo(edit self) {
  var version = @current
  @history.undo(edit version)
  @current.go_to(version)
}

pub fn Versions.redo(edit self) {
  var version = @current
  @history.redo(edit version)
  @current.go_to(version)
}
