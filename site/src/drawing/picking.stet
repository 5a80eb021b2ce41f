// What a pointer on the workshop's drawing is over, and what a tap or a drag would do.
// `slack` is how far off the pointer may be, in the page's pixels.
import ../rules/block { Block, side, slant_x, slant_y }
import ../rules/changes { Change, Part, parts_of }
import ../rules/layout { Corner, Fixture, Layout, Place }
import ../rules/measures { Measure, setting, value_of }
import ../rules/space { Beam, Point, Reading, units_per_pixel }
import ./parts { foot_of, middle_of, points_of }
import ./pen { Spot, spot_of }

const marker_radius = 24.0

// The small things come first, then blocks that have a beam there, and of those the nearest.
pub fn parts_under(built: Layout, reading: Reading, spot: Spot, slack: F64) -> List<Part> {
  parts_of(built).filter(part => covers(built, part, spot, slack)).sorted_by(part => match part {
    :block(index) => (
      if built.blocks[index].beams().any(it => is_beside(it, spot, slack)) { 1 } else { 2 },
      reading.convert(points_of(built, part)[0]).depth,
    )
    else => (0, whole(middle_of(built, part).distance(spot)))
  })
}

pub fn covers(built: Layout, part: Part, spot: Spot, slack: F64) -> Bool {
  :block(index) = part else return middle_of(built, part).distance(spot) <= marker_radius + slack

  // A block's outline is its front face, swept back along its ramps.
  cubes = built.blocks[index]
  (x, y) = (spot.x - F64(cubes.x), -spot.y - F64(cubes.y))
  least_depth = max(
    (x - F64(cubes.wide * side) - slack) / slant_x,
    (y - F64(cubes.high * side) - slack) / slant_y,
  )
  most_depth = min((x + slack) / slant_x, (y + slack) / slant_y)
  max(least_depth, 0.0) <= min(most_depth, F64(cubes.deep * side))
}

fn is_beside(beam: Beam, spot: Spot, slack: F64) -> Bool {
  (start, end) = (spot_of(beam.start), spot_of(beam.end()))
  start.toward(end, share_along(start, end, spot).clamp(0.0, 1.0)).distance(spot) <= slack
}

// How far along the line from `start` to `end` a spot is, where 1 is at the end.
fn share_along(start: Spot, end: Spot, spot: Spot) -> F64 {
  (x, y) = (end.x - start.x, end.y - start.y)
  ((spot.x - start.x) * x + (spot.y - start.y) * y) / (x * x + y * y)
}

fn whole(number: F64) -> Int { number.round().to_int() else panic("a pointer is nowhere") }

// The corners whose dots are nearest to a spot. They're all drawn at one place, and each is at
// another depth. The fixture's own corner stands for any that share its point.
pub fn corners_nearest(built: Layout, fixture: Fixture, spot: Spot) -> List<Corner> {
  own = built.corner_of(fixture) else return []
  all = [own] + built.corners_for(fixture).sorted_by(at => at.block != own.block)
  nearest = all.min_by(at => whole(spot_of(foot_of(built, fixture, at)).distance(spot))) else own
  var found = List<Corner>()
  for at in all {
    point = built.point_at(at)
    is_new = not found.any(it => built.point_at(it) == point)
    if is_new and point.overlaps(built.point_at(nearest)) { found.push(at) }
  }

  found.sorted_by(at => built.point_at(at).depth)
}

pub type Tap = select(Part?) | put(Fixture, Corner)

// `under` has the parts under the tap, and `is_repeat` says that they were under the last one too.
pub fn tapped(
  built: Layout,
  selected: Part?,
  under: [Part],
  is_repeat: Bool,
  spot: Spot,
  slack: F64,
) -> Tap {
  // A tap moves only what's selected, and never if it's on a spark or the other fixture.
  claim if result is :put(fixture, _) {
    selected == Part.fixture(fixture)
      and every part in parts_of(built) { part == selected or not is_drawn_at(built, part, spot) }
  }

  if selected is :fixture(fixture) and tapped_with(built, fixture, spot, slack) is some(tap) {
    return tap
  }

  :select(next_after(under, if is_repeat or under.first() == selected { selected } else { none }))
}

// While the start or the door is selected, a dot shows each place where it could go. A tap that's
// right on another part is for that, and a near miss is for whichever is nearer.
fn tapped_with(built: Layout, fixture: Fixture, spot: Spot, slack: F64) -> Tap? {
  own = Part.fixture(fixture)
  others = parts_of(built)
    .filter(it => it != own and it is not :block(_))
    .sorted_by(it => whole(middle_of(built, it).distance(spot)))
  if others.first_where(it => is_drawn_at(built, it, spot)) is some(part) { return :select(part) }

  near = others.first_where(it => covers(built, it, spot, slack))
  at = dot_under(built, fixture, spot, slack) else return Tap.select(try near)
  gap = spot_of(foot_of(built, fixture, at)).distance(spot)
  if near is some(part) and middle_of(built, part).distance(spot) <= gap { return :select(part) }

  // Tapping the selected one again shouldn't send it to a dot that it happens to stand near.
  if is_drawn_at(built, own, spot) and middle_of(built, own).distance(spot) < gap { return none }
  :put(fixture, at)
}

// The corner that a tap on a dot would send the fixture to, if that's not where it is.
fn dot_under(built: Layout, fixture: Fixture, spot: Spot, slack: F64) -> Corner? {
  own = built.corner_of(fixture)
  next = try next_after(corners_nearest(built, fixture, spot), own)
  is_on_dot = spot_of(foot_of(built, fixture, next)).distance(spot) <= slack
  if is_on_dot and next != own { next } else { none }
}

// Whether a spot is right on the runner's glow, the door or a spark, as the stage draws them.
fn is_drawn_at(built: Layout, part: Part, spot: Spot) -> Bool {
  if part is :block(_) { return false }
  foot = spot_of(points_of(built, part)[0])
  match part {
    :fixture(:start) => foot.moved(0.0, -24.0).distance(spot) <= 30.0
    :fixture(:door) => (spot.x - foot.x).abs() <= 22.0 and -2.0 <= foot.y - spot.y <= 60.0
    else => foot.distance(spot) <= 16.0
  }
}

// After the last item, or one that isn't among them, comes the first.
pub fn next_after<T: Copy + Equal>(items: [T], item: T?) -> T? {
  position = items.find_where(it => it == item) else return items.first()
  items[(position + 1) % items.size]
}

// A knob that resizes a block. It stands off from `root`, and `unit` is a cube farther out.
pub data Handle { measure: Measure, root: Spot, unit: Spot, knob: Spot }

pub fn handles_of(cubes: Block, stalk: F64) -> List<Handle> {
  Block { wide, high, deep, .. } = cubes
  (top, top_back) = (spot_of(cubes.corner(0, high, deep)), spot_of(cubes.corner(wide, high, deep)))
  bottom_back = spot_of(cubes.corner(wide, 0, deep))
  length = F64(side)
  [
    (Measure.wide, bottom_back.toward(top_back, 0.5), length, 0.0),
    (Measure.high, top.toward(top_back, 0.5), 0.0, -length),
    (Measure.deep, top_back, slant_x * length, -slant_y * length),
  ].map(((measure, root, x, y)) => {
    unit = root.moved(x, y)
    Handle { measure, root, unit, knob: root.toward(unit, stalk / root.distance(unit)) }
  })
}

// The change that a drag makes to a part, by its handle or else as a whole.
pub fn dragged(
  built: Layout,
  part: Part,
  handle: Handle?,
  from: Spot,
  to: Spot,
  slack: F64,
) -> Change? {
  (x, y) = (to.x - from.x, to.y - from.y)
  if handle is some(Handle { measure, root, unit, .. }) {
    more = whole(share_along(root, unit, root.moved(x, y)))
    return setting(built, part, measure, (try value_of(built, part, measure)) + more)
  }

  match part {
    :block(index) => {
      cubes = built.blocks[index]
      :set_block(
        index,
        snapped(
          built,
          index,
          Block { ..cubes, x: cubes.x + whole(x), y: cubes.y - whole(y) },
          slack,
        ),
      )
    }
    :spark(index) => :set_spark(index, Place {
      x: built.sparks[index].x + whole(x),
      y: built.sparks[index].y - whole(y),
    })
    :fixture(fixture) => {
      foot = try points_of(built, part).first()
      corners = corners_nearest(built, fixture, spot_of(foot).moved(x, y))
      :put(fixture, try corners.min_by(at => (built.point_at(at).depth - foot.depth).abs()))
    }
  }
}

// Nobody could drag two corners together to the pixel, so one that comes near is pulled in.
fn snapped(built: Layout, index: Int, cubes: Block, slack: F64) -> Block {
  own = cubes.outer_corners()
  for at in built.corners_for(:door) {
    if at.block == index { continue }
    target = built.point_at(at)
    near = own.first_where(
      it => it.depth == target.depth and spot_of(it).distance(spot_of(target)) <= slack
    ) else continue
    return Block {
      ..cubes,
      x: cubes.x + (target.x - near.x) / units_per_pixel,
      y: cubes.y + (target.y - near.y) / units_per_pixel,
    }
  }

  cubes
}
