// The scaffold is painted a sheet at a time, from far to near. A sheet has the beams at one depth.
import ../rules/crossing { Crossing, clearance, find_crossing }
import ../rules/footing { Footing }
import ../rules/runner { Stance }
import ../rules/space { Axis, Beam, Point }
import ./pen { path_through, spot_of }

const gap_reach = 300

pub data Sheet { nearest: Int, farthest: Int, beams: List<Beam> = [] }

pub fn stack(beams: [Beam]) -> List<Sheet> {
  var sheets = Map<(Int, Int), Sheet>()
  for beam in beams {
    nearest = min(beam.start.depth, beam.end().depth)
    farthest = max(beam.start.depth, beam.end().depth)
    sheets.get_or_insert((nearest, farthest), Sheet { nearest, farthest }).beams.push(beam)
  }

  sheets.values().sorted_by(sheet => -(sheet.nearest + sheet.farthest))
}

// Where a sheet is, as the runner sees it. This sets its color, apart from its crossers'.
pub type Tone = in_front | level | behind

pub fn Sheet.tone(self, runner_depth: Int) -> Tone {
  if @farthest < runner_depth { return :in_front }
  if @nearest > runner_depth { :behind } else { :level }
}

// The nearer end of the runner's beam, and the way that the beam runs.
pub data Junction { corner: Point, axis: Axis }

pub fn junction_near(runner: Stance) -> Junction? {
  :on_beam(Footing { beam, step, .. }) = runner else return none
  corner = if 2 * step < beam.axis.steps { beam.start } else { beam.end() }
  Junction { corner, axis: beam.axis }
}

// A ramp has many depths, so a beam that reaches the corner's depth can still be in front at a
// crossing, or behind. It takes its color from the crossing if that's on the runner's beam, on the
// next one straight on, or close enough to the corner to stop them as they turn.
pub fn Junction.crossers(self, scaffold: [Beam]) -> Map<Beam, Tone> {
  level = scaffold.filter(it => it.start.depth == @corner.depth or it.end().depth == @corner.depth)
  var crossers = Map<Beam, Tone>()
  for way in scaffold.filter(it => it.has_corner(@corner)) {
    for beam in level {
      Crossing { own_step, other_step } = find_crossing(way, beam) else continue
      from_corner = if way.start == @corner { own_step } else { way.axis.steps - own_step }
      if way.axis != @axis and from_corner > clearance { continue }
      lead = way.at(own_step).depth - beam.at(other_step).depth
      if lead != 0 {
        crossers[beam] = if lead > 0 { :in_front } else { :behind }
      }
    }
  }

  crossers
}

// The crossers of one color in a sheet, or with none, the rest of it.
pub fn Sheet.part(self, crossers: Map<Beam, Tone>, tone: Tone?) -> Sheet {
  Sheet { ..self, beams: @beams.filter(it => crossers.get(it) == tone) }
}

// A short piece of a beam, for each place where it passes in front of another in the scaffold.
pub fn Sheet.gap_path(self, scaffold: [Beam]) -> Text {
  var path = ""
  for beam in @beams {
    for other in scaffold {
      Crossing { own_step, other_step } = find_crossing(beam, other) else continue
      if beam.at(own_step).depth >= other.at(other_step).depth { continue }
      ends = [max(0, own_step - gap_reach), min(beam.axis.steps, own_step + gap_reach)]
      path.add(path_through(ends.map(step => spot_of(beam.at(step)))))
    }
  }

  path
}

// A dot for each corner. Ramps have none, since they end in the sheets on either side.
pub fn Sheet.corner_path(self) -> Text {
  posts = @beams.filter(beam => beam.axis == :post)
  posts.map(post => "M{spot_of(post.start).pair()}h0M{spot_of(post.end()).pair()}h0").join("")
}

// An arrowhead in the middle of each ramp, which points downhill.
pub fn Sheet.arrow_path(self) -> Text {
  @beams.filter(beam => beam.downhill() != 0).map(arrowhead).join("")
}

fn arrowhead(ramp: Beam) -> Text {
  middle = spot_of(ramp.at(ramp.axis.steps / 2))
  way = F64(ramp.downhill())
  outline = [(6.4, -4.8), (-7.6, -1.8), (-0.4, 7.8)]
  path_through(outline.map(((dx, dy)) => middle.moved(way * dx, way * dy))) + "Z"
}
