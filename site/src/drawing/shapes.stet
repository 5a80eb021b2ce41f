// The shapes of the small parts: the runner's glow, the door and a spark. The stage draws them by
// these sizes, and a tap finds them by the same. Each is in pixels, from its part's own point.
import ../rules/changes { Part }
import ../rules/layout { Layout }
import ./parts { points_of }
import ./pen { Spot, spot_of }

pub const glow_center = Spot { x: 0.0, y: -24.0 }
pub const glow_radius = 30.0

const arch_radius = 20.0
const arch_height = 58.0
const spark_radius = 14.0

// The door's outline in stage.css reaches this far past its path. A spark gets as much.
const outline = 2.0

pub fn arch_path() -> Text {
  radius = arch_radius
  "M{-radius} 0V{radius - arch_height}a{radius} {radius} 0 0 1 {2.0 * radius} 0V0Z"
}

pub fn spark_path() -> Text {
  tip = spark_radius
  "M0 {-tip}Q2 -2 {tip} 0Q2 2 0 {tip}Q-2 2 {-tip} 0Q-2 -2 0 {-tip}Z"
}

// Whether a spot is right on a small part: in the runner's glow, in the box around the door, or in
// the circle around a spark.
pub fn is_drawn_at(built: Layout, part: Part, spot: Spot) -> Bool {
  if part is :block(_) { return false }
  foot = spot_of(points_of(built, part)[0])
  match part {
    :fixture(:start) => foot.moved(glow_center.x, glow_center.y).distance(spot) <= glow_radius
    :fixture(:door) => (spot.x - foot.x).abs() <= arch_radius + outline
      and -outline <= foot.y - spot.y <= arch_height + outline
    else => foot.distance(spot) <= spark_radius + outline
  }
}
