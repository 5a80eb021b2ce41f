// How the attempt went, and where to go next.
import ../game
import ../progress
import ../rules/levels
import ../sharing
import ../workshop
import ./words { time_text }

pub view Results() {
  live route = game.played.route
  live spark_count = game.played.level.sparks.size
  live record = if game.chosen is :given(_) {
    progress.best_at(game.played.level)
  } else {
    game.own_figure?.record
  }

  <section class="results" aria-label="Results">
    <div role="status">
      <h2>
        "{@route.meters_on_paper().to_fixed(0)} m on paper. "
        <em>"{@route.meters_in_space().to_fixed(0)} m in space."</em>
      </h2>
      <p>
        <span class="leaps">"{@route.leaps().size.with_noun("leap")} through depth"</span>
        " that the page hid. Drag to look around."
      </p>
    </div>
    <dl>
      <div><dt>"Time"</dt><dd>{time_text(game.played.ticks)}</dd></div>
      if @record is some(best) {
        <div><dt>"Best"</dt><dd>{time_text(best.ticks)}</dd></div>
      }
      if @spark_count > 0 {
        <div><dt>"Sparks"</dt><dd>"{game.played.sparks_found()} of {@spark_count}"</dd></div>
      }
      <div><dt>"Flips"</dt><dd>{game.played.flips}</dd></div>
      <div><dt>"Falls"</dt><dd>{game.played.falls}</dd></div>
    </dl>
    <Onward/>
    if game.is_helped and not game.is_showing {
      <p class="reason">"Show me played part of this, so it sets no record."</p>
    }
    if game.lacks_run { <p class="reason">{game.no_run_reason}</p> }
  </section>
}

view Onward() {
  var is_early = true

  // The wait keeps a late jump, or a late tap where a pad was, from pressing a button before the
  // scaffold has turned.
  task offer_next {
    await sleep(1500ms)
    @is_early = false
    if game.panel is none { Window.focus("onward") }
  }

  <div class="row">
    if game.is_showing {
      <button id="onward" class="primary" disabled={@is_early} on.click={game.restart()}>
        "Your turn"
      </button>
    } else {
      <button disabled={@is_early} on.click={game.restart()}>"Run it again"</button>
      if game.chosen is :own(id) {
        <button id="onward" disabled={@is_early} on.click={workshop.open(id)}>"Edit"</button>
        <button class="primary" disabled={@is_early or game.lacks_run} on.click={sharing.share()}>
          "Share"
        </button>
      } else if game.chosen is :given(index) and index + 1 < levels.all.size {
        <button
          id="onward"
          class="primary"
          disabled={@is_early}
          on.click={game.start(:given(index + 1))}
        >
          "Next figure"
        </button>
      } else {
        <button id="onward" class="primary" disabled={@is_early} on.click={game.open(:all_figures)}>
          "The end. See your records"
        </button>
      }
    }
  </div>
}
