// What the workshop's buttons do.
import ./game
import ./workshop

pub table Tool | label: Str {
  add_block    | "Add block"
  add_spark    | "Add spark"
  place_start  | "Place start"
  place_door   | "Place door"
  undo         | "Undo"
  redo         | "Redo"
  flip         | "Flip"
  play         | "Play"
  show         | "Show me"
  choose_level | "All figures"
  help         | "Help"
}

pub fn use(tool: Tool) {
  if obstacle(tool) is some(why) { return workshop.refuse(why) }
  match tool {
    :add_block => workshop.add_block()
    :add_spark => workshop.add_spark()
    :place_start => workshop.place(:start)
    :place_door => workshop.place(:door)
    :undo => workshop.undo()
    :redo => workshop.redo()
    :flip => workshop.flip()
    :play => game.restart()
    :show => game.show_solution()
    :choose_level => game.open(:levels)
    :help => game.open(:help)
  }
}

// Why a tool can't be used now.
pub fn obstacle(tool: Tool) -> Text? {
  match tool {
    :undo if not workshop.bench.can_undo() => "There's nothing to undo."
    :redo if not workshop.bench.can_redo() => "There's nothing to redo."
    :play if not workshop.flaws.is_empty() => "A figure with a flaw can't be played."
    :show if game.lacks_run => game.no_run_reason
    else => none
  }
}
