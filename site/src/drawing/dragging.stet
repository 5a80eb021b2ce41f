// What a drag on the workshop's drawing would do: move a part, or resize a block by a handle.
// `slack` is how far off the pointer may be, in the page's pixels.
import ../rules/block { Block, side, slant_x, slant_y }
import ../rules/changes { Change, Part }
import ../rules/layout { Layout, Place }
import ../rules/measures { Measure, setting, value_of }
import ../rules/space { units_per_pixel }
import ./parts { corners_nearest, points_of }
import ./pen { Spot, share_along, spot_of, whole }

// A knob that resizes a block. It stands off from `root`, and `unit` is a cube farther out.
pub data Handle { measure: Measure, root: Spot, unit: Spot, knob: Spot }

pub fn handles_of(cubes: Block, stalk: F64) -> List<Handle> {
  Block { wide, high, deep, .. } = cubes
  (top, top_back) = (spot_of(cubes.corner(0, high, deep)), spot_of(cubes.corner(wide, high, deep)))
  bottom_back = spot_of(cubes.corner(wide, 0, deep))
  length = F64(side)
  [
    (Measure.wide, bottom_back.toward(top_back, 0.5), length, 0.0),
    (Measure.high, top.toward(top_back, 0.5), 0.0, -length),
    (Measure.deep, top_back, slant_x * length, -slant_y * length),
  ].map(((measure, root, x, y)) => {
    unit = root.moved(x, y)
    Handle { measure, root, unit, knob: root.toward(unit, stalk / root.distance(unit)) }
  })
}

// The change that a drag makes to a part, by its handle or else as a whole.
pub fn dragged(
  built: Layout,
  part: Part,
  handle: Handle?,
  from: Spot,
  to: Spot,
  slack: F64,
) -> Change? {
  (x, y) = (to.x - from.x, to.y - from.y)
  if handle is some(Handle { measure, root, unit, .. }) {
    more = whole(share_along(root, unit, root.moved(x, y)))
    return setting(built, part, measure, (try value_of(built, part, measure)) + more)
  }

  match part {
    :block(index) => {
      cubes = built.blocks[index]
      :set_block(
        index,
        snapped(
          built,
          index,
          Block { ..cubes, x: cubes.x + whole(x), y: cubes.y - whole(y) },
          slack,
        ),
      )
    }
    :spark(index) => :set_spark(index, Place {
      x: built.sparks[index].x + whole(x),
      y: built.sparks[index].y - whole(y),
    })
    :fixture(fixture) => {
      foot = try points_of(built, part).first()
      corners = corners_nearest(built, fixture, spot_of(foot).moved(x, y))
      :put(fixture, try corners.min_by(at => (built.point_at(at).depth - foot.depth).abs()))
    }
  }
}

// Nobody could drag two corners together to the pixel, so one that comes near is pulled in.
fn snapped(built: Layout, index: Int, cubes: Block, slack: F64) -> Block {
  own = cubes.outer_corners()
  for at in built.corners_for(:door) {
    if at.block == index { continue }
    target = built.point_at(at)
    near = own.first_where(
      it => it.depth == target.depth and spot_of(it).distance(spot_of(target)) <= slack
    ) else continue
    return Block {
      ..cubes,
      x: cubes.x + (target.x - near.x) / units_per_pixel,
      y: cubes.y + (target.y - near.y) / units_per_pixel,
    }
  }

  cubes
}
