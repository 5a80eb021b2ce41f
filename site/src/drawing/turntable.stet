// Shows the scaffold as the solid that its drawing stands for, from any side.
import ../rules/block { slant_x, slant_y }
import ../rules/level { Level }
import ../rules/space { Point, Reading }
import ./pen { Spot, pixels }
import ./shot { Extent, Shot }

// The eye is this many times as far from the middle as the farthest corner is.
const eye_distance = 3.5

// A point of the solid, in pixels. Unlike a Point's, its x and y don't include the slant of the
// drawing.
data Vertex { x: F64, y: F64, z: F64 }

fn vertex_of(point: Point, reading: Reading) -> Vertex {
  depth = pixels(point.depth)
  Vertex {
    x: pixels(point.x) - slant_x * depth,
    y: pixels(point.y) - slant_y * depth,
    z: pixels(reading.convert(point).depth),
  }
}

fn Vertex.distance(self, to: Vertex) -> F64 { (to.x - @x).hypot(to.y - @y).hypot(to.z - @z) }

// `solidity` goes from 0, for the flat drawing, to 1, for true perspective. Angles are in radians.
pub data Angle { yaw: F64 = 0.0, pitch: F64 = 0.0, solidity: F64 = 0.0 }

pub type Turntable { reading: Reading, middle: Vertex, radius: F64 }

pub fn Turntable.new(course: Level, reading: Reading) -> Turntable {
  vertices =
    course.blocks.flat_map(cubes => cubes.outer_corners()).map(it => vertex_of(it, reading))
  count = F64(vertices.size)
  middle = Vertex {
    x: vertices.sum(it => it.x) / count,
    y: vertices.sum(it => it.y) / count,
    z: vertices.sum(it => it.z) / count,
  }

  var radius = 1.0
  for vertex in vertices { radius = max(radius, middle.distance(vertex)) }
  Turntable { reading, middle, radius }
}

// `point` has its depth from before any flip.
pub fn Turntable.project(self, point: Point, angle: Angle) -> Spot {
  vertex = vertex_of(point, @reading)
  (x, swung_z) = rotate(vertex.x - @middle.x, vertex.z - @middle.z, angle.yaw)
  (y, z) = rotate(vertex.y - @middle.y, swung_z, angle.pitch)
  scale = 1.0 / (1.0 + angle.solidity * z / (eye_distance * @radius))

  // The drawing's slant fades as the perspective comes in. It leans the other way after a flip.
  lean = if @reading == :from_above { 1.0 } else { -1.0 }
  slant = (1.0 - angle.solidity) * lean * (@middle.z + z)
  Spot { x: @middle.x + x * scale + slant_x * slant, y: -(@middle.y + y * scale + slant_y * slant) }
}

fn rotate(a: F64, b: F64, angle: F64) -> (F64, F64) {
  (a * angle.cos() + b * angle.sin(), b * angle.cos() - a * angle.sin())
}

// At a zoom of 1, this shows all of the spots in the part of the window that's above the results.
pub fn shot_above_results(spots: [Spot], window: Extent, zoom: F64) -> Shot {
  Shot { center, extent: needed } = Shot.around_spots(spots)
  scale = max(needed.width / (0.88 * window.width), needed.height / (0.58 * window.height)) / zoom
  extent = Extent { width: window.width * scale, height: window.height * scale }
  Shot { center: center.moved(0.0, 0.07 * extent.height), extent }
}
