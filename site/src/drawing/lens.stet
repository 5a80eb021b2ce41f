// Which part of the page the workshop shows. Its drawing shows all of a shot, and more on two
// sides if it has another shape.
import extra/gestures { Motion }
import ../rules/space { Point }
import ./camera { Frame, Shot }
import ./pen { Spot }

const shape = 4.0 / 3.0
const margin = 90.0
const usual_width = 800.0
pub const least_width = 100.0
pub const most_width = 30_000.0

fn shot_at(center: Spot, width: F64) -> Shot {
  Shot { center, frame: Frame { width, height: width / shape } }
}

pub fn fitted(points: [Point]) -> Shot {
  showing(shot_at(Shot.around(points).center, usual_width), points)
}

// Moves and widens a shot as little as it can, to show all of the points.
pub fn showing(shot: Shot, points: [Point]) -> Shot {
  Shot { center, frame } = Shot.around(points, margin: margin)
  width = max(shot.frame.width, max(frame.width, frame.height * shape))
  (x_room, y_room) =
    (max(0.0, width - frame.width) / 2.0, max(0.0, width / shape - frame.height) / 2.0)
  shot_at(
    center.moved(
      (shot.center.x - center.x).clamp(-x_room, x_room),
      (shot.center.y - center.y).clamp(-y_room, y_room),
    ),
    width,
  )
}

// The same, but only if they'd otherwise be out of sight altogether.
pub fn keeping_in_sight(shot: Shot, points: [Point]) -> Shot {
  Shot { center, frame } = Shot.around(points)
  is_in_sight = 2.0 * (center.x - shot.center.x).abs() < frame.width + shot.frame.width
    and 2.0 * (center.y - shot.center.y).abs() < frame.height + shot.frame.height
  if is_in_sight { shot } else { showing(shot, points) }
}

// How many of the page's pixels go to one of the screen's, in a drawing of this size.
pub fn scale_of(shot: Shot, drawing: Frame) -> F64 {
  max(shot.frame.width / max(drawing.width, 1.0), shot.frame.height / max(drawing.height, 1.0))
}

// What's drawn at a place in the drawing, which is in the screen's pixels.
pub fn spot_under(shot: Shot, drawing: Frame, x: F64, y: F64) -> Spot {
  scale = scale_of(shot, drawing)
  shot.center.moved((x - drawing.width / 2.0) * scale, (y - drawing.height / 2.0) * scale)
}

// Pans and zooms, so that what was under a gesture stays under it.
pub fn following(shot: Shot, drawing: Frame, motion: Motion) -> Shot {
  held = spot_under(shot, drawing, motion.x - motion.dx, motion.y - motion.dy)
  zoomed = shot_at(shot.center, (shot.frame.width / motion.scale).clamp(least_width, most_width))
  now_under = spot_under(zoomed, drawing, motion.x, motion.y)
  Shot { ..zoomed, center: zoomed.center.moved(held.x - now_under.x, held.y - now_under.y) }
}
