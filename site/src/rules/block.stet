// A scaffold is made of blocks, each of which is a box of wire cubes that share their corners.
import ./space { Axis, Beam, Point, units_per_pixel }

// The side of a cube, in pixels.
pub const side = 160

// A ramp is drawn at half its length, so it gains 10 units of depth in a step of 5.
const ramp_tilt = 10

// So, before any flip, a unit of depth moves a point this far across the page, and this far up it.
pub const slant_x = F64(Axis.ramp.dx) / F64(ramp_tilt)
pub const slant_y = F64(Axis.ramp.dy) / F64(ramp_tilt)

// x and y place the lower left corner on the page, in pixels. `layer` is its depth, in cubes.
pub data Block { x: Int, y: Int, layer: Int, wide: Int = 1, high: Int = 1, deep: Int = 1 }

// The corner that's a given number of cubes from the block's first, before any flip.
pub fn Block.corner(self, across: Int, up: Int, back: Int) -> Point {
  front = Point.from_pixels(@x + across * side, @y + up * side, depth: @layer * side)
  Beam { start: front, axis: :ramp, tilt: ramp_tilt }.at(back * Axis.ramp.steps)
}

pub fn Block.outer_corners(self) -> List<Point> {
  [(0, 0), (@wide, 0), (0, @high), (@wide, @high)].flat_map(((across, up)) => [
    @corner(across, up, 0),
    @corner(across, up, @deep),
  ])
}

// Before any flip, every ramp slopes the same way.
pub spec fn is_as_built(beam: Beam) -> Bool {
  beam.tilt == if beam.axis == :ramp { ramp_tilt } else { 0 }
}

pub fn Block.beams(self) -> List<Beam> {
  claim every beam in result { is_as_built(beam) }
  claim every beam in result { beam.is_regular() and beam.start.y >= @y * units_per_pixel }

  var beams = List<Beam>()
  for across in 0..=@wide {
    for up in 0..=@high {
      for back in 0..=@deep {
        start = @corner(across, up, back)
        if across < @wide { beams.push(Beam { start, axis: :rail }) }
        if up < @high { beams.push(Beam { start, axis: :post }) }
        if back < @deep { beams.push(Beam { start, axis: :ramp, tilt: ramp_tilt }) }
      }
    }
  }

  beams
}
