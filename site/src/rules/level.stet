// A level is what an attempt plays: one of the eight, or what a player's Figure is turned into. Its
// depths are those that it has before any flip.
import ./block { Block }
import ./pilot { Cue }
import ./space { Beam, Point, are_regular, units_per_pixel }

// A line of advice that's written on the page, centered on x. Its place is in pixels.
pub data Note { x: Int, y: Int, text: Text }

// `start` is the left corner of the rail that the runner starts on, and `door` is a corner too.
pub data Level {
  name: Text,
  blocks: List<Block>,
  start: Point,
  door: Point,
  sparks: List<Point> = [],
  notes: List<Note> = [],
  solution: List<Cue> = [],
}

pub fn Level.beams(self) -> List<Beam> {
  claim are_regular(result)

  @blocks.flat_map(it => it.beams())
}

// The part of the page that the scaffold covers, in units.
pub data Bounds { left: Int, right: Int, bottom: Int, top: Int }

pub fn Level.bounds(self) -> Bounds {
  claim every beam in @beams() { result.bottom <= beam.start.y }

  var bounds = Bounds { left: @start.x, right: @start.x, bottom: @start.y, top: @start.y }
  for done, cubes in @blocks {
    invariant every earlier in @blocks[..done] { bounds.bottom <= earlier.y * units_per_pixel }

    (low, high) = (cubes.corner(0, 0, 0), cubes.corner(cubes.wide, cubes.high, cubes.deep))
    bounds.left = min(bounds.left, low.x)
    bounds.right = max(bounds.right, high.x)
    bounds.bottom = min(bounds.bottom, low.y)
    bounds.top = max(bounds.top, high.y)
  }

  bounds
}
