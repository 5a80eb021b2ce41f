// What a pointer on the workshop's drawing is over, and what a tap would do.
// `slack` is how far off the pointer may be, in the page's pixels.
import ../rules/block { side, slant_x, slant_y }
import ../rules/changes { Part, parts_of }
import ../rules/cycle { next_after }
import ../rules/layout { Corner, Fixture, Layout }
import ../rules/space { Beam, Reading }
import ./parts { corners_nearest, foot_of, middle_of, points_of }
import ./pen { Spot, share_along, spot_of, whole }

const marker_radius = 24.0

// The small things come first, then blocks that have a beam there, and of those the nearest.
pub fn parts_under(built: Layout, reading: Reading, spot: Spot, slack: F64) -> List<Part> {
  parts_of(built).filter(part => covers(built, part, spot, slack)).sorted_by(part => match part {
    :block(index) => (
      if built.blocks[index].beams().any(it => is_beside(it, spot, slack)) { 1 } else { 2 },
      reading.convert(points_of(built, part)[0]).depth,
    )
    else => (0, whole(middle_of(built, part).distance(spot)))
  })
}

pub fn covers(built: Layout, part: Part, spot: Spot, slack: F64) -> Bool {
  :block(index) = part else return middle_of(built, part).distance(spot) <= marker_radius + slack

  // A block's outline is its front face, swept back along its ramps.
  cubes = built.blocks[index]
  (x, y) = (spot.x - F64(cubes.x), -spot.y - F64(cubes.y))
  least_depth = max(
    (x - F64(cubes.wide * side) - slack) / slant_x,
    (y - F64(cubes.high * side) - slack) / slant_y,
  )
  most_depth = min((x + slack) / slant_x, (y + slack) / slant_y)
  max(least_depth, 0.0) <= min(most_depth, F64(cubes.deep * side))
}

fn is_beside(beam: Beam, spot: Spot, slack: F64) -> Bool {
  (start, end) = (spot_of(beam.start), spot_of(beam.end()))
  start.toward(end, share_along(start, end, spot).clamp(0.0, 1.0)).distance(spot) <= slack
}

pub type Tap = select(Part?) | put(Fixture, Corner)

// `under` has the parts under the tap, and `is_repeat` says that they were under the last one too.
pub fn tapped(
  built: Layout,
  selected: Part?,
  under: [Part],
  is_repeat: Bool,
  spot: Spot,
  slack: F64,
) -> Tap {
  // A tap moves only what's selected, and never if it's on a spark or the other fixture.
  claim if result is :put(fixture, _) {
    selected == Part.fixture(fixture)
      and every part in parts_of(built) { part == selected or not is_drawn_at(built, part, spot) }
  }

  if selected is :fixture(fixture) and tapped_with(built, fixture, spot, slack) is some(tap) {
    return tap
  }

  :select(next_after(under, if is_repeat or under.first() == selected { selected } else { none }))
}

// While the start or the door is selected, a dot shows each place where it could go. A tap that's
// right on another part is for that, and a near miss is for whichever is nearer.
fn tapped_with(built: Layout, fixture: Fixture, spot: Spot, slack: F64) -> Tap? {
  own = Part.fixture(fixture)
  others = parts_of(built)
    .filter(it => it != own and it is not :block(_))
    .sorted_by(it => whole(middle_of(built, it).distance(spot)))
  if others.first_where(it => is_drawn_at(built, it, spot)) is some(part) { return :select(part) }

  near = others.first_where(it => covers(built, it, spot, slack))
  at = dot_under(built, fixture, spot, slack) else return Tap.select(try near)
  gap = spot_of(foot_of(built, fixture, at)).distance(spot)
  if near is some(part) and middle_of(built, part).distance(spot) <= gap { return :select(part) }

  // Tapping the selected one again shouldn't send it to a dot that it happens to stand near.
  if is_drawn_at(built, own, spot) and middle_of(built, own).distance(spot) < gap { return none }
  :put(fixture, at)
}

// The corner that a tap on a dot would send the fixture to, if that's not where it is.
fn dot_under(built: Layout, fixture: Fixture, spot: Spot, slack: F64) -> Corner? {
  own = built.corner_of(fixture)
  next = try next_after(corners_nearest(built, fixture, spot), own)
  is_on_dot = spot_of(foot_of(built, fixture, next)).distance(spot) <= slack
  if is_on_dot and next != own { next } else { none }
}

// Whether a spot is right on the runner's glow, the door or a spark, as the stage draws them.
fn is_drawn_at(built: Layout, part: Part, spot: Spot) -> Bool {
  if part is :block(_) { return false }
  foot = spot_of(points_of(built, part)[0])
  match part {
    :fixture(:start) => foot.moved(0.0, -24.0).distance(spot) <= 30.0
    :fixture(:door) => (spot.x - foot.x).abs() <= 22.0 and -2.0 <= foot.y - spot.y <= 60.0
    else => foot.distance(spot) <= 16.0
  }
}
