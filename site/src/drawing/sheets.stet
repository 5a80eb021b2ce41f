// The color of each beam, and the order in which they're painted, for the game and the workshop.
// `Sheets.coats` decides both.
import ../rules/crossing { Crossing, clearance, find_crossing }
import ../rules/footing { Footing }
import ../rules/runner { Stance }
import ../rules/space { Axis, Beam, Point }
import ./pen { path_of_dots, path_through, spot_of }

const gap_reach = 300

// Where a beam is, from a viewpoint. stage.css paints these red, black and blue.
pub type Tone = in_front | level | behind

// What the scaffold is seen from: a depth, and for a runner on a beam, the corner that they're
// near.
pub data Viewpoint { depth: Int, junction: Junction? = none }

// The nearer end of the runner's beam, and the way that the beam runs.
pub data Junction { corner: Point, axis: Axis }

pub fn Viewpoint.of(runner: Stance) -> Viewpoint {
  :on_beam(Footing { beam, step, .. }) = runner
    else return Viewpoint { depth: runner.point().depth }
  steps = beam.axis.steps
  corner = if 2 * step < steps { beam.start } else { beam.end() }

  // No sheet begins or ends partway along a ramp. So its middle stands for all of that, and the
  // coats needn't be worked out again for each step.
  seen_from = beam.at(if 0 < step < steps { steps / 2 } else { step })
  Viewpoint { depth: seen_from.depth, junction: Junction { corner, axis: beam.axis } }
}

// A sheet has the rails and posts at one depth, or the ramps between two.
data Sheet { nearest: Int, farthest: Int, beams: List<Beam>, gaps: Text }

// A scaffold, sorted into sheets. This is the slow part, and it's the same from any viewpoint.
pub type Sheets { scaffold: List<Beam>, far_to_near: List<Sheet> }

pub fn Sheets.new(scaffold: [Beam]) -> Sheets {
  var by_depths = Map<(Int, Int), List<Beam>>()
  for beam in scaffold {
    (from, to) = (beam.start.depth, beam.end().depth)
    by_depths.get_or_insert((min(from, to), max(from, to)), []).push(beam)
  }

  sheets = by_depths.map(((nearest, farthest), beams) => Sheet {
    nearest,
    farthest,
    beams,
    gaps: gap_path(beams, scaffold),
  })

  Sheets { scaffold, far_to_near: sheets.sorted_by(sheet => -(sheet.nearest + sheet.farthest)) }
}

// Beams that are painted together, in one color. `id` is their sheet's depths and the coat's number
// in it, which outlast a change of color so that it can fade.
pub data Coat { key id: (Int, Int, Int), tone: Tone, beams: List<Beam>, gaps: Text = "" }

// Every beam, in the order of painting. The sheets go from far to near. Each has a coat in the
// color of its depth, and over that any of its beams that take their color from a crossing, blue
// and then red.
pub fn Sheets.coats(self, viewpoint: Viewpoint) -> List<Coat> {
  crossers = viewpoint.junction.map(it => it.crossers(@scaffold)) else Map()
  var coats = List<Coat>()
  for sheet in @far_to_near {
    coats.push(Coat {
      id: (sheet.nearest, sheet.farthest, 0),
      tone: sheet.tone_from(viewpoint.depth),
      beams: sheet.beams.filter(it => not crossers.has(it)),
      gaps: sheet.gaps,
    })

    for (number, tone) in [(1, Tone.behind), (2, Tone.in_front)] {
      beams = sheet.beams.filter(it => crossers.get(it) == tone)
      if beams.is_empty() { continue }
      coats.push(Coat { id: (sheet.nearest, sheet.farthest, number), tone, beams })
    }
  }

  coats
}

fn Sheet.tone_from(self, depth: Int) -> Tone {
  if @farthest < depth { return :in_front }
  if @nearest > depth { :behind } else { :level }
}

// A ramp has many depths, so a beam that reaches the corner's depth can still be in front at a
// crossing, or behind. It takes its color from the crossing if that's on the runner's beam, on the
// next one straight on, or close enough to the corner to stop them as they turn.
fn Junction.crossers(self, scaffold: [Beam]) -> Map<Beam, Tone> {
  level = scaffold.filter(it => it.start.depth == @corner.depth or it.end().depth == @corner.depth)
  var crossers = Map<Beam, Tone>()
  for way in scaffold.filter(it => it.has_corner(@corner)) {
    for beam in level {
      Crossing { own_step, other_step } = find_crossing(way, beam) else continue
      from_corner = if way.start == @corner { own_step } else { way.axis.steps - own_step }
      if way.axis != @axis and from_corner > clearance { continue }
      lead = way.at(own_step).depth - beam.at(other_step).depth
      if lead != 0 {
        crossers[beam] = if lead > 0 { :in_front } else { :behind }
      }
    }
  }

  crossers
}

// A short piece of a beam, for each place where it passes in front of another in the scaffold.
fn gap_path(beams: [Beam], scaffold: [Beam]) -> Text {
  var path = ""
  for beam in beams {
    for other in scaffold {
      Crossing { own_step, other_step } = find_crossing(beam, other) else continue
      if beam.at(own_step).depth >= other.at(other_step).depth { continue }
      ends = [max(0, own_step - gap_reach), min(beam.axis.steps, own_step + gap_reach)]
      path.add(path_through(ends.map(step => spot_of(beam.at(step)))))
    }
  }

  path
}

// A dot for each corner. Ramps have none, since they end in the sheets on either side.
pub fn corner_path(beams: [Beam]) -> Text {
  posts = beams.filter(beam => beam.axis == :post)
  path_of_dots(posts.flat_map(post => [spot_of(post.start), spot_of(post.end())]))
}

// An arrowhead in the middle of each ramp, which points downhill.
pub fn arrow_path(beams: [Beam]) -> Text {
  beams.filter(beam => beam.downhill() != 0).map(arrowhead).join("")
}

fn arrowhead(ramp: Beam) -> Text {
  middle = spot_of(ramp.at(ramp.axis.steps / 2))
  way = F64(ramp.downhill())
  outline = [(6.4, -4.8), (-7.6, -1.8), (-0.4, 7.8)]
  path_through(outline.map(((dx, dy)) => middle.moved(way * dx, way * dy))) + "Z"
}
