// At the door, the paper falls away and the scaffold turns, to show the route in three dimensions.
import math { pi }
import extra/gestures { Motion, Pointers }
import ../drawing/camera { shot_of_runner }
import ../drawing/faces { visible_faces }
import ../drawing/frame { Frame }
import ../drawing/pen { Spot, path_of_dots, path_through }
import ../drawing/turntable { Angle, Turntable, shot_above_results }
import ../rules/attempt { Attempt }
import ../rules/level { Level }
import ../rules/space { Point }
import ../rules/trail { Trail }

const radians_per_pixel = 0.006

// Drawing many more would make the turn stutter, so a longer route is drawn more coarsely.
const most_marks = 3000

// Rises smoothly from 0 to 1 between two times.
fn ease(seconds: F64, from: F64, to: F64) -> F64 {
  (1.0 - (pi * ((seconds - from) / (to - from)).clamp(0.0, 1.0)).cos()) / 2.0
}

pub view Unveiling(played: Attempt, frame: Frame) {
  var seconds = 0.0
  var sway = -0.8
  var dragged: Angle? = none
  var zoom = 1.0
  var pointers = Pointers()
  live solid = Turntable(played.level, played.reading)
  live drawn = played.route.abridged(most_marks, played.level.beams())
  live turn = ease(@seconds, 0.9, 3.9)
  live angle = Angle {
    yaw: 0.7 * @turn * @sway.cos() + (@dragged?.yaw else 0.0),
    pitch: 0.42 * @turn + (@dragged?.pitch else 0.0),
    solidity: @turn,
  }

  live corners = played.level.blocks.flat_map(cubes => cubes.outer_corners())
  live points = @corners + @drawn.marks.map(mark => mark.at)

  // The bead can stray from a long route that's drawn coarsely, so it's fitted in too.
  live bead = bead_at(played.route, @solid, @angle, @seconds)
  live close_shot = shot_of_runner(frame, played.runner.point(), played.level.bounds())
  live wide_shot = shot_above_results(
    @points.map(point => @solid.project(point, @angle)) + [@bead],
    frame.extent,
    @zoom,
  )

  task keep_turning {
    if Window.matches_media("(prefers-reduced-motion: reduce)") {
      @seconds = 4.0
      return
    }

    var last_frame = await Window.next_frame()
    loop {
      now = await Window.next_frame()
      passed = min(now - last_frame, 100.0) / 1000.0
      last_frame = now
      @seconds += passed
      if @dragged is none { @sway += 0.25 * passed }
    }
  }

  fn follow(motion: Motion) {
    @zoom = (@zoom * motion.scale).clamp(1.0, 3.0)
    so_far = @dragged else Angle {}
    @dragged = Angle {
      yaw: so_far.yaw - motion.dx * radians_per_pixel,
      pitch: (so_far.pitch + motion.dy * radians_per_pixel).clamp(-1.6, 1.1),
    }
  }

  <svg
    class="solid"
    viewBox={@close_shot.toward(@wide_shot, ease(@seconds, 0.0, 1.4)).view_box()}
    role="img"
    aria-label="The scaffold in three dimensions, with your route through it"
    tabindex="0"
    on.keydown={
      motion = gestures.key(event, frame.extent.width, frame.extent.height) else return
      event.prevent_default()
      follow(motion)
    }
    on.pointerdown={@pointers.press(event)}
    on.pointermove={if @pointers.move(event) is some(motion) { follow(motion) }}
    on.pointerup={@pointers.lift(event)}
    on.pointercancel={@pointers.cancel(event)}
    on.wheel.prevent={follow(gestures.wheel(event, always_zooms: true))}
  >
    <Cubes course={played.level} solid={@solid} angle={@angle}/>
    <Route
      route={@drawn}
      is_whole={played.route.marks.size <= most_marks}
      solid={@solid}
      angle={@angle}
    />
    <path class="bead" d={path_of_dots([@bead])}/>
    <g
      class="labels"
      font-size={@wide_shot.extent.height * 20.0 / frame.extent.height}
      opacity={@turn}
    >
      <Label text="start" at={@solid.project(played.route.marks[0].at, @angle)}/>
      <Label text="exit" at={@solid.project(played.level.door, @angle)}/>
    </g>
  </svg>
}

view Label(text: Str, at: Spot) {
  <path class="terminus" d={path_of_dots([at])}/>
  <text x={at.x} y={at.y} dy="-0.8em">{text}</text>
}

fn path_of(lines: [List<Point>], solid: Turntable, angle: Angle) -> Text {
  lines.map(line => path_through(line.map(point => solid.project(point, angle)))).join("")
}

view Cubes(course: Level, solid: Turntable, angle: Angle) {
  live edges: List<List<Point>> = course.beams().map(beam => [beam.start, beam.end()])
  live panes = course.blocks.flat_map(
    cubes => visible_faces(cubes, :from_above) + visible_faces(cubes, :from_below)
  )

  for i, pane in @panes key i {
    <path class="pane" d={path_of([pane.corners], solid, angle)}/>
  }
  <path class="edges" d={path_of(@edges, solid, angle)}/>
}

view Route(route: Trail, is_whole: Bool, solid: Turntable, angle: Angle) {
  live stretches = route.stretches()
  live run_path = path_of(@stretches, solid, angle)

  // A long route is a lot to paint even with few marks, and its glow would double that.
  if is_whole { <path class="glow" d={@run_path}/> }
  <path class="stretches" d={@run_path}/>
  <path class="leaps" d={path_of(route.leaps(), solid, angle)}/>
}

// A bead runs along the route again and again. It needs all of the marks, to keep an even pace.
fn bead_at(route: Trail, solid: Turntable, angle: Angle, seconds: F64) -> Spot {
  progress = (seconds * 24.0).floor_mod(F64(route.marks.size))
  index = progress.to_int_clamped(0, route.marks.size - 1)
  behind = solid.project(route.marks[index].at, angle)
  ahead = solid.project(route.marks[min(index + 1, route.marks.size - 1)].at, angle)
  behind.toward(ahead, progress - F64(index))
}
