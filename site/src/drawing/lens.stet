// Which part of the page the workshop shows. Its drawing shows all of a shot, and more on two
// sides if it has another shape.
import extra/gestures { Motion }
import ../rules/space { Point }
import ./pen { Spot }
import ./shot { Extent, Shot }

const shape = 4.0 / 3.0
const margin = 90.0
const usual_width = 800.0
pub const least_width = 100.0
pub const most_width = 30_000.0

fn shot_at(center: Spot, width: F64) -> Shot {
  Shot { center, extent: Extent { width, height: width / shape } }
}

pub fn fitted(points: [Point]) -> Shot {
  showing(shot_at(Shot.around(points).center, usual_width), points)
}

// Moves and widens a shot as little as it can, to show all of the points.
pub fn showing(shot: Shot, points: [Point]) -> Shot {
  Shot { center, extent } = Shot.around(points, margin: margin)
  width = max(shot.extent.width, max(extent.width, extent.height * shape))
  (x_room, y_room) =
    (max(0.0, width - extent.width) / 2.0, max(0.0, width / shape - extent.height) / 2.0)
  shot_at(
    center.moved(
      (shot.center.x - center.x).clamp(-x_room, x_room),
      (shot.center.y - center.y).clamp(-y_room, y_room),
    ),
    width,
  )
}

// The same, but only if they'd otherwise be out of sight altogether.
pub fn keeping_in_sight(shot: Shot, points: [Point]) -> Shot {
  Shot { center, extent } = Shot.around(points)
  is_in_sight = 2.0 * (center.x - shot.center.x).abs() < extent.width + shot.extent.width
    and 2.0 * (center.y - shot.center.y).abs() < extent.height + shot.extent.height
  if is_in_sight { shot } else { showing(shot, points) }
}

// How many of the page's pixels go to one of the screen's, in a drawing of this size.
pub fn scale_of(shot: Shot, drawing: Extent) -> F64 {
  max(shot.extent.width / max(drawing.width, 1.0), shot.extent.height / max(drawing.height, 1.0))
}

// What's drawn at a place in the drawing, which is in the screen's pixels.
pub fn spot_under(shot: Shot, drawing: Extent, x: F64, y: F64) -> Spot {
  scale = scale_of(shot, drawing)
  shot.center.moved((x - drawing.width / 2.0) * scale, (y - drawing.height / 2.0) * scale)
}

// Zooms about the shot's middle. A scale of 2 makes everything twice as large.
pub fn zoomed(shot: Shot, scale: F64) -> Shot {
  shot_at(shot.center, (shot.extent.width / scale).clamp(least_width, most_width))
}

// Pans and zooms, so that what was under a gesture stays under it.
pub fn following(shot: Shot, drawing: Extent, motion: Motion) -> Shot {
  held = spot_under(shot, drawing, motion.x - motion.dx, motion.y - motion.dy)
  scaled = zoomed(shot, motion.scale)
  now_under = spot_under(scaled, drawing, motion.x, motion.y)
  Shot { ..scaled, center: scaled.center.moved(held.x - now_under.x, held.y - now_under.y) }
}
