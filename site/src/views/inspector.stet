// The workshop's side panel: what can be added, the selected part's numbers, and the flaws.
import icons { Icon }
import ../drawing/parts { points_of }
import ../game
import ../rules/changes { Part, parts_of }
import ../rules/flaws { Flaw }
import ../rules/layout { Layout }
import ../rules/measures { Measure, value_of }
import ../rules/space { Point, units_per_pixel }
import ../workshop

pub view Selection() {
  live parts = parts_of(workshop.built)
  live position = workshop.selected.map(part => @parts.find(part) else -1) else -1

  <div class="choice">
    <select aria-label="Selected" value={@position} on.change={workshop.select(@parts.get(value))}>
      <option value="-1">"Nothing selected"</option>
      for i, part in @parts key i {
        <option value={i}>{describe(workshop.built, part)}</option>
      }
    </select>
    <button
      class="ghost icon"
      aria-label="Remove"
      data-tip="Remove"
      disabled={workshop.selected is none}
      on.click={workshop.remove()}
    >
      <Icon name={icons.trash}/>
    </button>
  </div>
  if workshop.selected is some(part) {
    <div class="measures">
      for measure in Measure.all {
        amount = value_of(workshop.built, part, measure) else continue
        <Stepper measure={measure} amount={amount}/>
      }
    </div>
  }
}

fn describe(built: Layout, part: Part) -> Text {
  name = match part {
    :block(index) => "Block {index + 1}"
    :fixture(:start) => "Start"
    :fixture(:door) => "Door"
    :spark(index) => "Spark {index + 1}"
  }

  "{name} at {place_text(points_of(built, part)[0])}"
}

fn place_text(point: Point) -> Text { "({point.x / units_per_pixel}, {point.y / units_per_pixel})" }

// The keyboard skips the buttons, since the field's own arrow keys do the same.
view Stepper(measure: Measure, amount: Int) {
  <div class="stepper">
    <label for="measure-{measure.name}">{measure.label}</label>
    <button
      tabindex="-1"
      aria-label="Decrease {measure.label}"
      on.click={workshop.step(measure, -1)}
    >
      "−"
    </button>
    <input
      id="measure-{measure.name}"
      type="number"
      value={amount}
      on.change={workshop.set(measure, value)}
    />
    <button
      tabindex="-1"
      aria-label="Increase {measure.label}"
      on.click={workshop.step(measure, 1)}
    >
      "+"
    </button>
  </div>
}

pub view Verdict() {
  <div class="verdict" role="status">
    if workshop.flaws.is_empty() {
      <p class="sound"><Icon name={icons.check}/>"No flaws."</p>
    } else {
      <ul class="flaws">
        for i, flaw in workshop.flaws key i { <FlawLine flaw={flaw}/> }
      </ul>
      <p>"A figure with a flaw is kept, but can't be played."</p>
    }
    if game.lacks_run { <p>{game.no_run_reason}</p> }
  </div>
}

// Pressing a flaw goes to it, or to each of its places in turn.
view FlawLine(flaw: Flaw) {
  var visits = 0

  fn visit() {
    match flaw {
      :missing(fixture) => workshop.place(fixture)
      :touching(points) => workshop.show([points[@visits % points.size]])
      :spark_at_door(index) => workshop.select(:spark(index))
    }

    @visits += 1
  }

  <li><button class="plain" on.click={visit()}>{flaw_text(flaw)}</button></li>
}

fn flaw_text(flaw: Flaw) -> Text {
  match flaw {
    :missing(fixture) => "There's no {fixture.name}."
    :touching(points) => {
      others = if points.size > 1 { " and elsewhere" } else { "" }
      "Two beams touch, other than at a corner of both, at {place_text(points[0])}{others}."
    }
    :spark_at_door(index) => "Spark {index + 1} can be found from the doorway."
  }
}
