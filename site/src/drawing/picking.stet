// What a pointer on the workshop's drawing is over, and what a tap would do.
// `slack` is how far off the pointer may be, in the page's pixels.
//
// A pointer can be near a small part, or right on it. It's near within a circle around the part's
// middle, which grows with the slack, and that's enough to select or drag the part. It's right on
// the part only where that's drawn, at any zoom, and then even a dot can't take the tap. Neither
// implies the other: the door's corners stick out of the circle when there's little slack.
import ../rules/block { side, slant_x, slant_y }
import ../rules/changes { Part, parts_of }
import ../rules/cycle { next_after }
import ../rules/layout { Corner, Fixture, Layout }
import ../rules/space { Beam, Reading }
import ./parts { corners_nearest, foot_of, middle_of, points_of }
import ./pen { Spot, share_along, spot_of, whole }
import ./shapes { is_drawn_at }

// The circle around a small part's middle, before the slack is added.
const near_radius = 24.0

// The small things come first, then blocks that have a beam there, and of those the nearest.
pub fn parts_under(built: Layout, reading: Reading, spot: Spot, slack: F64) -> List<Part> {
  parts_of(built).filter(part => is_near(built, part, spot, slack)).sorted_by(part => match part {
    :block(index) => (
      if built.blocks[index].beams().any(it => is_beside(it, spot, slack)) { 1 } else { 2 },
      reading.convert(points_of(built, part)[0]).depth,
    )
    else => (0, whole(gap_to(built, part, spot)))
  })
}

// How far a spot is from a small part's middle.
fn gap_to(built: Layout, part: Part, spot: Spot) -> F64 { middle_of(built, part).distance(spot) }

pub fn is_near(built: Layout, part: Part, spot: Spot, slack: F64) -> Bool {
  :block(index) = part else return gap_to(built, part, spot) <= near_radius + slack

  // A block's outline is its front face, swept back along its ramps.
  cubes = built.blocks[index]
  (x, y) = (spot.x - F64(cubes.x), -spot.y - F64(cubes.y))
  least_depth = max(
    (x - F64(cubes.wide * side) - slack) / slant_x,
    (y - F64(cubes.high * side) - slack) / slant_y,
  )
  most_depth = min((x + slack) / slant_x, (y + slack) / slant_y)
  max(least_depth, 0.0) <= min(most_depth, F64(cubes.deep * side))
}

fn is_beside(beam: Beam, spot: Spot, slack: F64) -> Bool {
  (start, end) = (spot_of(beam.start), spot_of(beam.end()))
  start.toward(end, share_along(start, end, spot).clamp(0.0, 1.0)).distance(spot) <= slack
}

pub type Tap = select(Part?) | put(Fixture, Corner)

// The four steps are those that README.md lists under "Selecting and moving".
// `under` has the parts under the tap, and `is_repeat` says that they were under the last one too.
pub fn tapped(
  built: Layout,
  selected: Part?,
  under: [Part],
  is_repeat: Bool,
  spot: Spot,
  slack: F64,
) -> Tap {
  // A tap moves only what's selected, and never if it's on a spark or the other fixture.
  claim if result is :put(fixture, _) {
    selected == Part.fixture(fixture)
      and every part in parts_of(built) { part == selected or not is_drawn_at(built, part, spot) }
  }

  if selected is :fixture(fixture) {
    own = Part.fixture(fixture)
    others = parts_of(built)
      .filter(it => it != own and it is not :block(_))
      .sorted_by(it => whole(gap_to(built, it, spot)))

    // 1. A tap that's right on a spark or on the other fixture selects that.
    if others.first_where(it => is_drawn_at(built, it, spot)) is some(part) { return :select(part) }

    // 2. So does a near miss, unless it's nearer to a dot.
    dot = dot_near(built, fixture, spot, slack)
    if others.first_where(it => is_near(built, it, spot, slack)) is some(part) {
      is_nearer_dot = dot is some(GoldDot { gap, .. }) and gap < gap_to(built, part, spot)
      if not is_nearer_dot { return :select(part) }
    }

    // 3. A tap near a dot moves the fixture there, unless it's on the fixture and nearer its
    //    middle.
    if dot is some(GoldDot { corner, gap }) {
      is_on_itself = is_drawn_at(built, own, spot) and gap_to(built, own, spot) < gap
      if not is_on_itself { return :put(fixture, corner) }
    }
  }

  // 4. Any other tap selects the first thing under it, and another there selects the next.
  :select(next_after(under, if is_repeat or under.first() == selected { selected } else { none }))
}

// A place where the fixture could go, with how far the tap is from it.
data GoldDot { corner: Corner, gap: F64 }

// The dot that a tap could send the fixture to, if that's not where it is. Of several that are
// drawn at one place, it's the next in depth.
fn dot_near(built: Layout, fixture: Fixture, spot: Spot, slack: F64) -> GoldDot? {
  own = built.corner_of(fixture)
  corner = try next_after(corners_nearest(built, fixture, spot), own)
  gap = spot_of(foot_of(built, fixture, corner)).distance(spot)
  if gap <= slack and corner != own { GoldDot { corner, gap } } else { none }
}
