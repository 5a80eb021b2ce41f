// The two dialogs. The game is paused while either is open.
import widgets/dialog { Dialog }
import widgets/shortcuts
import ../commands
import ../drawing/pen { path_of_beams, pixels }
import ../game
import ../progress
import ../rules/level { Level }
import ../rules/levels
import ./heading { Sparks }
import ./words { caption, time_text }

pub view LevelPicker() {
  <Dialog class="picker" aria-label="Figures" on.close={game.close_panel()}>
    <h2>"Figures"</h2>
    <div class="plates">
      for index, course in levels.all key index {
        <button
          class="plain plate"
          aria-current={index == game.level_index}
          autofocus={index == game.level_index}
          on.click={game.start(index)}
        >
          <Thumbnail course={course}/>
          <span class="name">{caption(index)}</span>
          <small>
            if progress.best_at(course) is some(best) {
              <Sparks found={best.sparks} total={course.sparks.size}/>
              "Best {time_text(best.ticks)}"
            } else {
              "Not finished"
            }
          </small>
        </button>
      }
    </div>
    <footer><button on.click={game.close_panel()}>"Close"</button></footer>
  </Dialog>
}

view Thumbnail(course: Level) {
  live bounds = course.bounds()
  live size = "{pixels(@bounds.right - @bounds.left)} {pixels(@bounds.top - @bounds.bottom)}"

  <svg viewBox="{pixels(@bounds.left)} {pixels(-@bounds.top)} {@size}" aria-hidden="true">
    <path d={path_of_beams(course.beams())}/>
  </svg>
}

pub view Help() {
  <Dialog class="help" aria-label="How to play" on.close={game.close_panel()}>
    <h2 tabindex="-1" autofocus>"How to play"</h2>
    <p>
      "A drawing of a wire cube can be seen in two ways. Flip between them to reach the door. No line moves, but every near corner becomes a far one."
    </p>
    <ul>
      <li>
        <b class="front">"Red beams"</b>
        " are in front of you, and block you where they cross your beam. Red posts stop you in the air too, and red rails stop a jump."
      </li>
      <li><b class="behind">"Blue beams"</b> " are behind you, and pass underneath."</li>
      <li><b>"Ramps"</b> " run downhill to their near end, the way that the arrow points."</li>
      <li><b>"Level rails"</b> " catch you when you land, whatever their color."</li>
    </ul>
    <p>
      "Run and climb with the arrow keys or WASD, and hold a diagonal to turn onto a ramp. Jump with Space. Flip with F or J."
    </p>
    <p>
      "At the exit, drag the scaffold to look around, or Tab to it and use the arrows, + and -."
    </p>
    <shortcuts.Sheet commands={commands.all}/>
    <footer><button on.click={game.close_panel()}>"Close"</button></footer>
  </Dialog>
}
