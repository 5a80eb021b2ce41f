// The dialogs. The game is paused while one is open.
import icons { Icon }
import widgets/dialog { Dialog }
import widgets/shortcuts
import ../commands
import ../drawing/pen { path_of_beams }
import ../drawing/shot { Shot }
import ../game { Choice }
import ../progress
import ../rules/flaws { flaws_of }
import ../rules/layout { Layout }
import ../rules/levels
import ../rules/record { Record }
import ../sharing
import ../shelf
import ../tools
import ../workshop
import ./heading { Sparks }
import ./words { caption, time_text }

pub view AllFigures() {
  <Dialog class="all-figures" aria-label="Figures" on.close={game.close_panel()}>
    <h2>"Figures"</h2>
    <div class="plates">
      for index, course in levels.all key index {
        <Plate
          choice={:given(index)}
          name={course.name}
          built={Layout.of(course)}
          best={progress.best_at(course)}
        />
      }
    </div>
    <div class="row">
      <h2>"My figures"</h2>
      <button class="primary end" on.click={workshop.open_new()}>
        <Icon name={icons.plus}/>"New figure"
      </button>
    </div>
    if shelf.ids.is_empty() {
      <p class="muted">"Build your own, or copy one and change it."</p>
    }
    <div class="plates mine">
      for id in shelf.ids key id {
        mine = shelf.get(id) else continue
        <Plate choice={:own(id)} name={mine.name} built={mine.layout} best={mine.record}/>
      }
    </div>
    <footer><button on.click={game.close_panel()}>"Close"</button></footer>
  </Dialog>
}

view Plate(choice: Choice, name: Str, built: Layout, best: Record?) {
  <div class="plate" class.current={choice == game.chosen}>
    <button
      class="plain face"
      aria-current={choice == game.chosen}
      autofocus={choice == game.chosen}
      on.click={game.start(choice)}
    >
      <Thumbnail built={built}/>
      <span class="name">{caption(choice, name)}</span>
      <small>
        if best is some(record) {
          <Sparks found={record.sparks} total={built.sparks.size}/>
          "Best {time_text(record.ticks)}"
        } else if choice is :own(_) and not flaws_of(built).is_empty() {
          "Has a flaw to mend"
        } else {
          "Not finished"
        }
      </small>
    </button>
    <div class="deeds">
      <button
        class="ghost small"
        aria-label="Copy {name}"
        on.click={workshop.open_copy(name, built)}
      >
        <Icon name={icons.copy_icon}/>"Copy"
      </button>
      if choice is :own(id) {
        <button class="ghost small" aria-label="Edit {name}" on.click={workshop.open(id)}>
          <Icon name={icons.pencil}/>"Edit"
        </button>
        <button class="ghost small" aria-label="Delete {name}" on.click={ask_to_delete(id, name)}>
          <Icon name={icons.trash}/>"Delete"
        </button>
      }
    </div>
  </div>
}

action ask_to_delete(id: Text, name: Text) {
  skip if running

  is_sure = await dialog.confirm(
    "Delete “{name}”?",
    detail: "Its run and its record go with it.",
    accept: "Delete",
    is_destructive: true,
  )

  if not is_sure { return }
  shelf.remove(id)
  if game.chosen == :own(id) {
    game.start_afresh()
    game.open(:all_figures)
  }
}

view Thumbnail(built: Layout) {
  live shot = Shot.around(built.blocks.flat_map(it => it.outer_corners()))

  <svg viewBox={@shot.view_box()} aria-hidden="true">
    <path d={path_of_beams(built.beams())}/>
  </svg>
}

pub view SharedLink() {
  <Dialog class="share" aria-label="Share this figure" on.close={game.close_panel()}>
    <h2>"Share this figure"</h2>
    <p>"The link holds its name, its layout and its run. None of that goes to a server."</p>
    <textarea aria-label="Link" readonly rows="4" value={sharing.address}></textarea>
    <p role="status">
      match sharing.is_copied {
        none => "Copying it…"
        some(true) => "The link has been copied."
        some(false) => "This browser wouldn't copy it. Select the link, and copy it yourself."
      }
    </p>
    <footer><button autofocus on.click={game.close_panel()}>"Close"</button></footer>
  </Dialog>
}

// It begins with whatever the player is doing.
pub view Help() {
  <Dialog class="help" aria-label="How to play" on.close={game.close_panel()}>
    if game.is_building { <WorkshopHelp/> }
    <GameHelp/>
    if not game.is_building { <WorkshopHelp/> }
    <footer><button on.click={game.close_panel()}>"Close"</button></footer>
  </Dialog>
}

view GameHelp() {
  <h2 tabindex="-1" autofocus={not game.is_building}>"How to play"</h2>
  <p>
    "A drawing of a wire cube can be seen in two ways. Flip between them to reach the door. No line moves, but every near corner becomes a far one."
  </p>
  <ul>
    <li>
      <b class="front">"Red beams"</b>
      " are in front of you, and block you where they cross your beam. Red posts stop you in the air too, and red rails stop a jump."
    </li>
    <li><b class="behind">"Blue beams"</b> " are behind you, and pass underneath."</li>
    <li><b>"Ramps"</b> " run downhill to their near end, the way that the arrow points."</li>
    <li><b>"Level rails"</b> " catch you when you land, whatever their color."</li>
  </ul>
  <p>
    "Run and climb with the arrow keys or WASD, and hold a diagonal to turn onto a ramp. Jump with Space. Flip with F or J."
  </p>
  <p>
    "Stuck? Press Show me, and make any move to take over from where the runner is. An attempt that Show me helped with sets no record."
  </p>
  <p>"At the exit, drag the scaffold to look around, or Tab to it and use the arrows, + and -."</p>
  <shortcuts.Sheet commands={commands.available}/>
}

view WorkshopHelp() {
  <h2 tabindex="-1" autofocus={game.is_building}>"The workshop"</h2>
  <p>
    "Under All figures, make a new figure or copy any other. It needs blocks, a start on a rail and a door at a corner, and can have up to 60 cubes and three sparks."
  </p>
  <ul>
    <li>
      <b>"Select"</b>
      " a part by clicking or tapping it, and again for the next thing under it. Drag it to move it, and drag a block's knobs to resize it. The start and the door go to any gold dot."
    </li>
    <li>
      <b>"Layers"</b>
      " are depths, and a higher one is farther away. Red is in front of what's selected, and blue is behind. Flip previews the other reading."
    </li>
    <li>
      <b>"Look around"</b>
      " by dragging the paper, and zoom with the wheel or two fingers, or with +, - and 0."
    </li>
    <li>
      <b>"The arrow keys"</b>
      " move what's selected by a pixel, or by 16 with Shift, and the start or the door by a cube. With nothing selected, they pan. The panel has each number to type, and says which block the start or the door is on."
    </li>
    <li>
      <b class="flawed">"Flaws"</b>
      " are marked in purple, and stop a figure from being played. Beams may touch only at a corner of both, and no spark may be in reach of the doorway."
    </li>
    <li>
      <b>"To share it,"</b>
      " reach its door with every spark in two minutes or less. Your fastest such run becomes its Show me. Any change but a new name takes away the run and the record, and Undo brings them back."
    </li>
  </ul>
  <shortcuts.Sheet commands={tools.listed}/>
}
