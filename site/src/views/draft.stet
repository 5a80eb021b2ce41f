// The workshop's drawing: the figure as the game would show it, with its flaws marked.
import extra/gestures { Pointers }
import extra/zoomable/buttons { Buttons }
import ../drawing/lens
import ../drawing/parts { foot_of, middle_of, points_of, start_footing }
import ../drawing/pen {
  Spot, path_of_beams, path_of_dots, path_through, pixels, spot_of, translate,
}
import ../drawing/sheets { Viewpoint }
import ../drawing/shot { Extent }
import ../game
import ../pointing
import ../rules/attempt { door_height, touching_distance, waist_height }
import ../rules/changes { Part }
import ../rules/flaws { Flaw }
import ../rules/layout { Fixture, Layout }
import ../rules/runner { Runner }
import ../rules/space { Point }
import ../workshop
import ./stage { Body, DottedPaper, Door, Shading, Spark, Wires }

// What zoomable's third button sends in place of a scale.
const show_all_button = 0.0

pub view Draft() {
  var pointers = Pointers()

  // A second finger, or the middle button, only pans and zooms.
  fn press(pointer: PointerEvent) {
    // The browser's menu would take the rest of a right click.
    if pointer.button == 2 { return }

    // A finger leaves the focus in a field, whose entry would then go to the next part that's
    // picked.
    game.take_focus()
    @pointers.press(pointer)
    if @pointers.count() > 1 or pointer.button != 0 { return pointing.let_go() }
    pointing.press(spot_at(pointer), slack_for(pointer))
  }

  fn move(pointer: PointerEvent) {
    motion = @pointers.move(pointer) else return
    if pointing.drag(spot_at(pointer), slack_for(pointer)) { return }
    workshop.look(motion, extent_of(pointer))
  }

  fn lift(pointer: PointerEvent) {
    if @pointers.lift(pointer) and pointer.button == 0 {
      pointing.tap(spot_at(pointer), slack_for(pointer))
    } else {
      pointing.drop()
    }
  }

  <svg
    id="draft"
    class="draft"
    viewBox={workshop.shot.view_box()}
    role="application"
    aria-label="The drawing"
    tabindex="0"
    autofocus
    on.pointerdown={press(event)}
    on.pointermove={move(event)}
    on.pointerup={lift(event)}
    on.pointercancel={
      @pointers.cancel(event)
      pointing.let_go()
    }
    on.wheel.prevent={workshop.look(gestures.wheel(event, always_zooms: true), extent_of(event))}
  >
    <DottedPaper/>
    if workshop.selected is some(part) { <Halo built={workshop.built} part={part}/> }
    <Scene built={workshop.built}/>
    for i, flaw in workshop.flaws key i { <FlawMark built={workshop.built} flaw={flaw}/> }
    if workshop.selected is :fixture(fixture) {
      <path class="places" d={places_path(workshop.built, fixture)}/>
    }
    for handle in pointing.handles key handle.measure {
      <g class="handle {handle.measure.name}">
        <path class="stalk" d={path_through([handle.root, handle.knob])}/>
        <path class="rim" d={path_of_dots([handle.knob])}/>
        <path class="knob" d={path_of_dots([handle.knob])}/>
      </g>
    }
  </svg>
  <Buttons
    can_zoom_in={workshop.shot.extent.width > lens.least_width}
    can_zoom_out={workshop.shot.extent.width < lens.most_width}
    on.zoom={if value == show_all_button { workshop.show_all() } else { workshop.zoom(value) }}
  />
}

fn extent_of(pointer: PointerEvent) -> Extent {
  Extent { width: pointer.width, height: pointer.height }
}

fn spot_at(pointer: PointerEvent) -> Spot {
  lens.spot_under(workshop.shot, extent_of(pointer), pointer.x, pointer.y)
}

fn slack_for(pointer: PointerEvent) -> F64 {
  lens.scale_of(workshop.shot, extent_of(pointer)) * if pointer.touch { 20.0 } else { 12.0 }
}

fn places_path(built: Layout, fixture: Fixture) -> Text {
  dots_at(built.corners_for(fixture).map(at => foot_of(built, fixture, at)))
}

// The colors are those that a runner would see from what's selected, or else from the start.
view Scene(built: Layout) {
  live is_flipped = workshop.reading == :from_below
  live beams = built.beams().map(beam => if @is_flipped { beam.flipped() } else { beam })
  live seen_from = if workshop.selected is some(part) and part is not :spark(_) {
    part
  } else {
    Part.fixture(:start)
  }

  live depth =
    points_of(built, @seen_from).first().map(it => workshop.reading.convert(it).depth) else 0

  <Wires scaffold={@beams} viewpoint={Viewpoint { depth: @depth }}/>
  <Shading blocks={built.blocks} reading={workshop.reading}/>
  if built.door is some(at) { <Door at={built.point_at(at)}/> }
  for i, spark in built.sparks key i { <Spark at={spark.point()} is_found={false}/> }
  if built.start is some(at) {
    footing = start_footing(built, at)
    <g class="start" transform={translate(footing.point())}>
      <Body runner={Runner { stance: :on_beam(footing) }} ticks={0}/>
    </g>
  }
}

view Halo(built: Layout, part: Part) {
  if part is :block(index) {
    <path class="halo" d={path_of_beams(built.blocks[index].beams())}/>
  } else {
    middle = middle_of(built, part)
    <circle class="ring" cx={middle.x} cy={middle.y} r="40"/>
  }
}

// A start or a door that's missing has no place on the drawing, so its button is marked.
view FlawMark(built: Layout, flaw: Flaw) {
  match flaw {
    :missing(_) => {}
    :touching(points) => <path class="flaw" d={dots_at(points)}/>
    :spark_at_door(index) => {
      <path class="flaw" d={dots_at([built.sparks[index].point()])}/>
      if built.door is some(at) {
        <path class="doorway" transform={translate(built.point_at(at))} d={doorway_path()}/>
      }
    }
  }
}

// The box around the door's sill in which a spark can be found from the doorway.
fn doorway_path() -> Text {
  across = pixels(2 * touching_distance)
  below = pixels(2 * touching_distance - waist_height)
  above = pixels(door_height + waist_height + touching_distance)
  "M{-across} {below}H{across}V{-above}H{-across}Z"
}

fn dots_at(points: [Point]) -> Text { path_of_dots(points.map(spot_of)) }
