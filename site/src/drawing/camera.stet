// Which part of the page the window shows. It depends only on where the runner is drawn, with no
// easing, so nothing is still drifting when the player flips.
import ../rules/level { Bounds }
import ./pen { Spot, pixels }

const least_width = 600.0
const least_height = 600.0
const side_margin = 160.0
const top_margin = 170.0

// The size of the window, in the drawing's pixels.
pub data Frame { width: F64, height: F64 }

pub fn Frame.of_window(width: Int, height: Int) -> Frame {
  shape = F64(max(width, 1)) / F64(max(height, 1))
  shown_height = max(least_height, least_width / shape)
  Frame { width: shown_height * shape, height: shown_height }
}

pub fn Frame.view_box(self, center: Spot) -> Text {
  corner = center.moved(-@width / 2.0, -@height / 2.0)
  "{corner.pair()} {@width.round_to(2)} {@height.round_to(2)}"
}

pub fn Frame.follow(self, runner: Spot, bounds: Bounds) -> Spot {
  (left, right) = (pixels(bounds.left), pixels(bounds.right))
  (top, bottom) = (pixels(-bounds.top), pixels(-bounds.bottom))
  middle = Spot { x: (left + right) / 2.0, y: (top + bottom) / 2.0 }
  x_room = max(0.0, (right - left - @width) / 2.0 + side_margin)
  y_room = max(0.0, (bottom - top - @height) / 2.0 + top_margin)

  // The camera rises less than the runner does, so that a jump doesn't shake the picture.
  rise = ((runner.y - middle.y) / (bottom - middle.y)).clamp(-1.0, 1.0)
  middle.moved((runner.x - middle.x).clamp(-x_room, x_room), rise * y_room)
}
