// The scaffold is painted a sheet at a time, from far to near. A sheet has the beams at one depth.
import ../rules/crossing { Crossing, find_crossing }
import ../rules/space { Beam }
import ./pen { path_through, spot_of }

const gap_reach = 300

pub data Sheet { nearest: Int, farthest: Int, beams: List<Beam> = [] }

pub fn stack(beams: [Beam]) -> List<Sheet> {
  var sheets = Map<(Int, Int), Sheet>()
  for beam in beams {
    nearest = min(beam.start.depth, beam.end().depth)
    farthest = max(beam.start.depth, beam.end().depth)
    sheets.get_or_insert((nearest, farthest), Sheet { nearest, farthest }).beams.push(beam)
  }

  sheets.values().sorted_by(sheet => -(sheet.nearest + sheet.farthest))
}

// Where a sheet is, as the runner sees it. This sets its color.
pub type Tone = in_front | level | behind

pub fn Sheet.tone(self, runner_depth: Int) -> Tone {
  if @farthest < runner_depth { return :in_front }
  if @nearest > runner_depth { :behind } else { :level }
}

// A short piece of a beam, for each place where it passes in front of another in the scaffold.
pub fn Sheet.gap_path(self, scaffold: [Beam]) -> Text {
  var path = ""
  for beam in @beams {
    for other in scaffold {
      Crossing { own_step, other_step } = find_crossing(beam, other) else continue
      if beam.at(own_step).depth >= other.at(other_step).depth { continue }
      ends = [max(0, own_step - gap_reach), min(beam.axis.steps, own_step + gap_reach)]
      path.add(path_through(ends.map(step => spot_of(beam.at(step)))))
    }
  }

  path
}

// A dot for each corner. Ramps have none, since they end in the sheets on either side.
pub fn Sheet.corner_path(self) -> Text {
  posts = @beams.filter(beam => beam.axis == :post)
  posts.map(post => "M{spot_of(post.start).pair()}h0M{spot_of(post.end()).pair()}h0").join("")
}

// An arrowhead in the middle of each ramp, which points downhill.
pub fn Sheet.arrow_path(self) -> Text {
  @beams.filter(beam => beam.downhill() != 0).map(arrowhead).join("")
}

fn arrowhead(ramp: Beam) -> Text {
  middle = spot_of(ramp.at(ramp.axis.steps / 2))
  way = F64(ramp.downhill())
  outline = [(6.4, -4.8), (-7.6, -1.8), (-0.4, 7.8)]
  path_through(outline.map(((dx, dy)) => middle.moved(way * dx, way * dy))) + "Z"
}
