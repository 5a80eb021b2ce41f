// The workshop's drawing: the figure as the game would show it, with its flaws marked.
import extra/gestures { Pointers }
import extra/zoomable/buttons { Buttons }
import ../drawing/camera { Frame }
import ../drawing/lens
import ../drawing/parts { points_of, start_footing }
import ../drawing/pen { path_of_beams, spot_of, translate }
import ../drawing/sheets { stack }
import ../rules/changes { Part }
import ../rules/flaws { Flaw }
import ../rules/layout { Layout }
import ../rules/runner { Runner }
import ../rules/space { Point }
import ../workshop
import ./stage { Body, Dots, Exit, Shading, Spark, Wires }

pub view Draft() {
  var pointers = Pointers()

  fn move(pointer: PointerEvent) {
    workshop.look(@pointers.move(pointer) else return, size_of(pointer))
  }

  <svg
    id="draft"
    class="draft"
    viewBox={workshop.shot.view_box()}
    role="application"
    aria-label="The drawing"
    tabindex="0"
    autofocus
    on.pointerdown={@pointers.press(event)}
    on.pointermove={move(event)}
    on.pointerup={@pointers.lift(event)}
    on.pointercancel={@pointers.cancel(event)}
    on.wheel.prevent={workshop.look(gestures.wheel(event, always_zooms: true), size_of(event))}
  >
    <Dots/>
    if workshop.selected is some(part) { <Halo built={workshop.built} part={part}/> }
    <Scene built={workshop.built}/>
    for i, flaw in workshop.flaws key i { <Mark built={workshop.built} flaw={flaw}/> }
  </svg>
  <Buttons
    can_zoom_in={workshop.shot.frame.width > lens.least_width}
    can_zoom_out={workshop.shot.frame.width < lens.most_width}
    on.zoom={workshop.zoom(value)}
  />
}

fn size_of(pointer: PointerEvent) -> Frame {
  Frame { width: pointer.width, height: pointer.height }
}

// The colors are those that the runner would see from the start.
view Scene(built: Layout) {
  live is_flipped = workshop.reading == :from_below
  live beams = built.beams().map(beam => if @is_flipped { beam.flipped() } else { beam })
  live layers = stack(@beams)
  live depth = built.start.map(at => workshop.reading.convert(built.point_at(at)).depth) else 0

  for sheet in @layers key (sheet.nearest, sheet.farthest) {
    <Wires sheet={sheet} scaffold={@beams} tone={sheet.tone(@depth)}/>
  }
  <Shading blocks={built.blocks} reading={workshop.reading}/>
  if built.door is some(at) { <Exit at={built.point_at(at)}/> }
  for i, spark in built.sparks key i { <Spark at={spark.point()} is_found={false}/> }
  if built.start is some(at) {
    footing = start_footing(built, at)
    <g class="start" transform={translate(footing.point())}>
      <Body figure={Runner { stance: :on_beam(footing) }} ticks={0}/>
    </g>
  }
}

view Halo(built: Layout, part: Part) {
  if part is :block(index) {
    <path class="halo" d={path_of_beams(built.blocks[index].beams())}/>
  } else {
    for point in points_of(built, part) key (point.x, point.y) {
      <circle
        class="ring"
        transform={translate(point)}
        cy={if part is :spark(_) { 0 } else { -26 }}
        r="40"
      />
    }
  }
}

// A start or a door that's missing has no place on the drawing, so its button is marked.
view Mark(built: Layout, flaw: Flaw) {
  match flaw {
    :missing(_) => {}
    :touching(points) => <path class="flaw" d={dots_at(points)}/>
    :spark_at_door(index) => {
      <path class="flaw" d={dots_at([built.sparks[index].point()])}/>
      if built.door is some(at) {
        <path class="doorway" transform={translate(built.point_at(at))} d="M-60 42H60V-106H-60Z"/>
      }
    }
  }
}

fn dots_at(points: [Point]) -> Text {
  points.map(point => "M{spot_of(point).pair()}h0.01").join("")
}
