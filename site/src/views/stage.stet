// The level, as a flat drawing.
import ../drawing/camera { shot_of_runner }
import ../drawing/faces { visible_faces }
import ../drawing/frame { Frame }
import ../drawing/pen { Spot, path_of_beams, path_of_dots, path_through, spot_of, translate }
import ../drawing/pose { Pose }
import ../drawing/shapes { arch_path, glow_center, glow_radius, spark_path }
import ../drawing/sheets { Sheets, Tone, Viewpoint, arrow_path, corner_path }
import ../rules/attempt { Attempt }
import ../rules/block { Block }
import ../rules/level { Level }
import ../rules/runner { Runner }
import ../rules/space { Beam, Point, Reading }
import ../rules/trail { Trail }

pub view Stage(played: Attempt, frame: Frame, is_own: Bool) {
  live course = played.level
  live beams = played.beams
  live feet = played.runner.point()
  live viewpoint = Viewpoint.of(played.runner.stance)
  live bounds = @course.bounds()

  <svg
    class="stage"
    viewBox={shot_of_runner(frame, @feet, @bounds, is_own: is_own).view_box()}
    role="group"
    aria-label="A runner on a scaffold of wire cubes"
  >
    <Paper course={@course}/>
    <Footprints route={played.route}/>
    <Wires scaffold={@beams} viewpoint={@viewpoint}/>
    <Shading blocks={@course.blocks} reading={played.reading}/>
    <Door at={@course.door}/>
    for i, spark in @course.sparks key (i, spark.x, spark.y) {
      <Spark at={spark} is_found={not played.sparks_left.has(spark)}/>
    }
    <RunnerInPlay played={played}/>
  </svg>
}

// These reach past the farthest block that the limits allow.
pub view DottedPaper() {
  <pattern id="dots" width="32" height="32" patternUnits="userSpaceOnUse">
    <circle class="dot" cx="16" cy="16" r="1"/>
  </pattern>
  <rect fill="url(#dots)" x="-32000" y="-32000" width="64000" height="64000"/>
}

view Paper(course: Level) {
  <DottedPaper/>
  for i, note in course.notes key i {
    <text class="note" x={note.x} y={-note.y}>{note.text}</text>
  }
}

// The latest part of the route, which shows how far a jump went.
view Footprints(route: Trail) {
  live marks = route.latest(48).marks

  <path class="footprints" d={path_of_dots(@marks.map(mark => spot_of(mark.at)))}/>
}

// This goes over the wires, so that it tints their gaps too.
pub view Shading(blocks: [Block], reading: Reading) {
  for i, face in blocks.flat_map(cubes => visible_faces(cubes, reading)) key i {
    <path class="face face-{face.facing.name}" d={path_through(face.corners.map(spot_of))}/>
  }
}

pub view Wires(scaffold: [Beam], viewpoint: Viewpoint) {
  live sheets = Sheets(scaffold)
  live coats = @sheets.coats(viewpoint)

  for coat in @coats {
    <Strokes beams={coat.beams} tone={coat.tone} gaps={coat.gaps}/>
  }
}

// The gap is a wide stroke in the color of the paper, which breaks the lines that pass behind.
view Strokes(beams: [Beam], tone: Tone, gaps: Str) {
  <g class="wires {tone.name}">
    <path class="gap" d={gaps}/>
    <path class="beams" d={path_of_beams(beams)}/>
    <path class="corners" d={corner_path(beams)}/>
    <path class="arrows" d={arrow_path(beams)}/>
  </g>
}

const stars = [(-8.0, -40.0), (7.0, -31.0), (-4.0, -17.0), (9.0, -45.0), (10.0, -11.0)].map(
  ((x, y)) => Spot { x, y }
)

pub view Door(at: Point) {
  <g class="door" transform={translate(at)}>
    <circle class="beacon" cy="-28" r="56"/>
    <path class="arch" d={arch_path()}/>
    <path class="stars" d={path_of_dots(stars)}/>
  </g>
}

pub view Spark(at: Point, is_found: Bool) {
  <g class="spark" class.found={is_found} transform={translate(at)}>
    <path d={spark_path()}/>
  </g>
}

view RunnerInPlay(played: Attempt) {
  <g class="runner" transform={translate(played.runner.point())}>
    // A new key starts the ripple's animation again.
    if played.flips + played.falls > 0 {
      <circle key={played.flips + played.falls} class="ripple" r="150"/>
    }
    <Body runner={played.runner} ticks={played.ticks}/>
    if played.runner.is_blocked() {
      <g class="prompt">
        <path d="M-22 -82h44a6 6 0 0 1 6 6v12a6 6 0 0 1 -6 6h-16l-6 7l-6 -7h-16a6 6 0 0 1 -6 -6v-12a6 6 0 0 1 6 -6Z"/>
        <text y="-65">"Flip!"</text>
      </g>
    }
  </g>
}

pub view Body(runner: Runner, ticks: Int) {
  live joints = Pose.of(runner)

  <circle class="aura" cy={glow_center.y} r={glow_radius}/>
  <g transform="scale({runner.facing} 1)">
    <path class="outline" d={@joints.body_path()}/>
    <circle class="head" cx={@joints.head().x} cy={@joints.head().y} r="6.5"/>
    <path class="body" d={@joints.body_path()}/>
    <path class="scarf" d={@joints.scarf_path(ticks)}/>
  </g>
}
