// The workshop's screen: its bar, its drawing and its side panel.
import icons { Drawing, Icon }
import ../rules/layout { most_cubes }
import ../shelf
import ../tools { Tool }
import ../workshop
import ./draft { Draft }
import ./inspector { Selection, Verdict }

pub view Workshop() {
  live lacks_start = workshop.built.start is none
  live lacks_door = workshop.built.door is none

  <div class="workshop">
    <header class="bar">
      <h1>"Workshop"</h1>
      <input
        class="name"
        aria-label="Name"
        autocomplete="off"
        value={workshop.versions.current.name}
        on.change={workshop.rename(value)}
      />
      <div class="edits">
        <ToolButton tool={:undo} icon={icons.undo_2} class="ghost icon"/>
        <ToolButton tool={:redo} icon={icons.redo_2} class="ghost icon"/>
        <ToolButton
          tool={:flip}
          icon={icons.box}
          words="Flip"
          class="ghost flip"
          aria-pressed={workshop.reading == :from_below}
        />
      </div>
      <div class="trials">
        <ToolButton tool={:show} icon={icons.play} words="Show me" class="ghost terse"/>
        <ToolButton tool={:share} icon={icons.link} words="Share" class="ghost terse"/>
        <ToolButton tool={:play} icon={icons.footprints} words="Play" class="primary"/>
      </div>
      <div class="ways-out">
        <ToolButton tool={:all_figures} icon={icons.layout_grid} class="ghost icon"/>
        <ToolButton tool={:help} icon={icons.circle_question_mark} class="ghost icon"/>
      </div>
    </header>
    <div class="easel">
      <Draft/>
      if workshop.built.blocks.is_empty() { <p class="invitation">"Add a block to begin."</p> }
      <p class="refusal" role="alert">{workshop.refusal else ""}</p>
    </div>
    <aside aria-label="Parts">
      <div class="additions">
        <ToolButton tool={:add_block} icon={icons.square_plus} words="Block"/>
        <ToolButton
          tool={:place_start}
          icon={icons.person_standing}
          words="Start"
          class.lacking={@lacks_start}
        />
        <ToolButton
          tool={:place_door}
          icon={icons.door_open}
          words="Door"
          class.lacking={@lacks_door}
        />
        <ToolButton tool={:add_spark} icon={icons.sparkle} words="Spark"/>
      </div>
      <Selection/>
      <Verdict/>
      <p class="tally">
        "{workshop.built.cube_count()} of {most_cubes} cubes. "
        if shelf.has_failed {
          <strong>"Your changes couldn't be kept in this browser."</strong>
        } else {
          "Kept in this browser."
        }
      </p>
    </aside>
  </div>
}

// One that can't be used still takes a press, to say why.
view ToolButton(tool: Tool, icon: Drawing, words: Str = "", ...button) {
  live obstacle = tools.obstacle(tool)

  <button
    ...
    aria-label={tool.label}
    aria-disabled={@obstacle is not none}
    data-tip={@obstacle else tool.label}
    data-tip-keys={tool.keys.upper_ascii().replace("MOD", "Ctrl").replace("SHIFT", "Shift")}
    on.click={tools.use(tool)}
  >
    <Icon name={icon}/>
    if words != "" { <span>{words}</span> }
  </button>
}
