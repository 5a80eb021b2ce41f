// Where the parts of a layout are drawn, and the dots that the start and the door can go to.
import ../rules/attempt { first_step }
import ../rules/changes { Part, parts_of }
import ../rules/footing { Footing }
import ../rules/layout { Corner, Fixture, Layout }
import ../rules/space { Beam, Point }
import ./pen { Spot, spot_of, whole }

pub fn start_footing(built: Layout, at: Corner) -> Footing {
  Footing { beam: Beam { start: built.point_at(at), axis: :rail }, step: first_step }
}

// Where the runner's feet or the door's sill would be.
pub fn foot_of(built: Layout, fixture: Fixture, at: Corner) -> Point {
  if fixture == :start { start_footing(built, at).point() } else { built.point_at(at) }
}

// A block's outer corners, or the one point that anything else is at.
pub fn points_of(built: Layout, part: Part) -> List<Point> {
  match part {
    :block(index) => built.blocks[index].outer_corners()
    :fixture(fixture) => [foot_of(built, fixture, built.corner_of(fixture) else return [])]
    :spark(index) => [built.sparks[index].point()]
  }
}

pub fn all_points_of(built: Layout) -> List<Point> {
  parts_of(built).flat_map(part => points_of(built, part))
}

// The middle of the runner, the door or a spark, as it's drawn.
pub fn middle_of(built: Layout, part: Part) -> Spot {
  spot_of(points_of(built, part)[0]).moved(0.0, if part is :fixture(_) { -26.0 } else { 0.0 })
}

// The corners whose dots are nearest to a spot. They're all drawn at one place, and each is at
// another depth. The fixture's own corner stands for any that share its point.
pub fn corners_nearest(built: Layout, fixture: Fixture, spot: Spot) -> List<Corner> {
  own = built.corner_of(fixture) else return []
  all = [own] + built.corners_for(fixture).sorted_by(at => at.block != own.block)
  nearest = all.min_by(at => whole(spot_of(foot_of(built, fixture, at)).distance(spot))) else own
  var found = List<Corner>()
  for at in all {
    point = built.point_at(at)
    is_new = not found.any(it => built.point_at(it) == point)
    if is_new and point.overlaps(built.point_at(nearest)) { found.push(at) }
  }

  found.sorted_by(at => built.point_at(at).depth)
}
