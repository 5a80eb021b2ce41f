// How the attempt went, and where to go next.
import ../game
import ../rules/attempt { ticks_per_second }

pub fn seconds_text(ticks: Int) -> Text { "{(F64(ticks) / F64(ticks_per_second)).to_fixed(1)} s" }

pub view Results() {
  live route = game.played.route

  <section class="results" aria-label="Results">
    <div role="status">
      <h2>
        "{@route.meters_on_paper().to_fixed(0)} m on paper. "
        <em>"{@route.meters_in_space().to_fixed(0)} m in space."</em>
      </h2>
      <p>
        <span class="leaps">"{@route.leaps().size.with_noun("leap")} through depth"</span>
        " that the page hid. Drag to look around."
      </p>
    </div>
    <dl>
      <div><dt>"Time"</dt><dd>{seconds_text(game.played.ticks)}</dd></div>
      <div>
        <dt>"Sparks"</dt><dd>"{game.played.sparks_found()} of {game.played.level.sparks.size}"</dd>
      </div>
      <div><dt>"Flips"</dt><dd>{game.played.flips}</dd></div>
      <div><dt>"Falls"</dt><dd>{game.played.falls}</dd></div>
    </dl>
    <div class="row">
      <button on.click={game.restart()}>"Run it again"</button>
    </div>
  </section>
}
