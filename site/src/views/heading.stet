// The title, the score and the toolbar along the top, and the keys along the bottom.
import icons { Icon }
import ../commands { Order }
import ../game
import ../sound
import ./words { caption, time_text }

pub view Heading() {
  live is_cover = game.chosen == :given(0) and game.played.ticks == 0
  live is_flipped = game.played.reading == :from_below

  <header class="heading" class.cover={@is_cover}>
    <hgroup>
      <h1>
        "The "
        <span class={if @is_flipped { "far" } else { "near" }}>
          "Near"
        </span>
        " Corner Is "
        <span class={if @is_flipped { "near" } else { "far" }}>
          "Far"
        </span>
      </h1>
      <p class="caption">{caption(game.chosen, game.played.level.name)}</p>
      if game.is_showing and not game.played.is_finished {
        <p class="showing" role="status">"Here's one way through. Move to take over."</p>
      }
    </hgroup>
    if not game.played.is_finished {
      <div class="score">
        <Sparks found={game.played.sparks_found()} total={game.played.level.sparks.size}/>
        <span role="timer">{time_text(game.played.ticks)}</span>
      </div>
    }
    <div class="tools">
      for command in commands.available key command.label {
        is_unavailable = command.id == :show and game.lacks_run
        <button
          class="ghost"
          class.icon={command.id != :show}
          aria-label={command.label}
          aria-pressed={if command.id == :mute { sound.is_muted } else { none }}
          aria-disabled={if is_unavailable { true } else { none }}
          data-tip={if is_unavailable { game.no_run_reason } else { command.label }}
          data-tip-keys={command.keys.upper_ascii()}
          on.click={commands.run(command.id)}
        >
          <OrderIcon order={command.id}/>
        </button>
      }
    </div>
  </header>
}

view OrderIcon(order: Order) {
  match order {
    :show => {
      <Icon name={icons.play}/>
      <span class="wide-only">"Show me"</span>
    }
    :revise => <Icon name={icons.pencil}/>
    :restart => <Icon name={icons.rotate_ccw}/>
    :all_figures => <Icon name={icons.layout_grid}/>
    :mute => <Icon name={if sound.is_muted { icons.volume_x } else { icons.volume_2 }}/>
    :help => <Icon name={icons.circle_question_mark}/>
  }
}

pub view Sparks(found: Int, total: Int) {
  if total > 0 {
    <span class="sparks" role="img" aria-label="{found} of {total} sparks">
      for i in 0..total {
        <span class.lit={i < found}><Icon name={icons.sparkle}/></span>
      }
    </span>
  }
}

pub view KeyLegend() {
  <ul class="legend" aria-label="Keys">
    <li><kbd>"←"</kbd><kbd>"→"</kbd>"run"</li>
    <li><kbd>"Space"</kbd>"jump"</li>
    <li><kbd class="flip">"F"</kbd>"flip"</li>
    <li><kbd>"↑"</kbd><kbd>"↓"</kbd>"climb"</li>
  </ul>
}
