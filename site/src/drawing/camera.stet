// Which part of the page the window shows. It depends only on where the runner is drawn, with no
// easing, so nothing is still drifting when the player flips.
import ../rules/level { Bounds }
import ../rules/space { Point, units_per_pixel }
import ./pen { Spot, pixels }
import ./shot { Extent, Shot }

const least_width = 720.0
const least_height = 720.0
const side_margin = 200.0
const top_margin = 190.0

// How far the runner's glow and scarf reach above their feet, to each side and below.
const runner_height = 56.0
const runner_side = 36.0
const runner_base = 10.0

// The strips of the window that the runner keeps out of, for the pads' sake. A wide window has room
// between the pads, and a tall one above them.
pub type PadStrips = absent | at_sides(left: F64, right: F64) | at_bottom(height: F64)

// The size of the window, how far down it the heading comes, and where the pads are, in the
// drawing's pixels.
pub data Frame { extent: Extent, heading: F64, pads: PadStrips }

pub fn Frame.of_window(width: Int, height: Int, has_pads: Bool = false) -> Frame {
  shape = F64(max(width, 1)) / F64(max(height, 1))
  shown_height = max(least_height, least_width / shape)
  scale = shown_height / F64(max(height, 1))
  Frame {
    extent: Extent { width: shown_height * shape, height: shown_height },
    heading: min(heading_height(width, height) * scale, shown_height / 2.0),
    pads: if has_pads { pads_in(width, height, scale) } else { :absent },
  }
}

// The most that the heading covers during a run, in the window's own pixels, by heading.css. It
// always counts Show me's notice, or taking over would move the picture.
fn heading_height(width: Int, height: Int) -> F64 {
  title_and_padding = 0.1 * F64(min(height, 900))
  max(155.0, title_and_padding + below_title(width))
}

// In a narrow window the title wraps or the toolbar has its own row, and on a phone the notice
// wraps.
table below_title(width: Int) -> F64 {
  ..=480 => 135.0
  ..=900 => 120.0
  else   => 60.0
}

// These are the sizes in pads.css. The direction pad is the tallest.
fn pads_in(width: Int, height: Int, scale: F64) -> PadStrips {
  least = F64(min(width, height))
  (inset, gap, cross, pad) = (16.0, 9.6, min(152.0, 0.38 * least), min(80.0, 0.2 * least))
  if width <= height { return :at_bottom((inset + cross) * scale) }
  :at_sides((inset + cross) * scale, (inset + gap + 2.0 * pad) * scale)
}

pub fn Frame.follow(self, runner: Spot, bounds: Bounds) -> Shot {
  (left, right) = (pixels(bounds.left), pixels(bounds.right))
  (top, bottom) = (pixels(-bounds.top), pixels(-bounds.bottom))
  middle = Spot { x: (left + right) / 2.0, y: (top + bottom) / 2.0 }
  x_room = max(0.0, (right - left - @extent.width) / 2.0 + side_margin)
  y_room = max(0.0, (bottom - top - @extent.height) / 2.0 + top_margin)

  // The camera rises less than the runner does, so that a jump doesn't shake the picture.
  rise = ((runner.y - middle.y) / (bottom - middle.y)).clamp(-1.0, 1.0)
  var center = middle.moved((runner.x - middle.x).clamp(-x_room, x_room), rise * y_room)

  // But it keeps up with a runner who would go behind a pad.
  match @pads {
    :absent => {}
    :at_sides(left_strip, right_strip) => {
      center.x = max(center.x, runner.x + runner_side + right_strip - @extent.width / 2.0)
      center.x = min(center.x, runner.x - runner_side - left_strip + @extent.width / 2.0)
    }
    // The lowest rail clears the pads. That's spread over the scaffold's height, for a jump's sake.
    :at_bottom(strip) => {
      shortfall = bottom + runner_base + strip - (middle.y + y_room + @extent.height / 2.0)
      center.y += max(0.0, shortfall) * (rise + 1.0) / 2.0
    }
  }

  // It does the same for the heading.
  lowest = runner.y - runner_height - @heading + @extent.height / 2.0
  Shot { center: Spot { ..center, y: min(center.y, lowest) }, extent: @extent }
}

// A player's own figure can be tall enough for a fall to go far past its side, or have a spark out
// there. These bounds have the camera go too.
pub fn stretched_to(bounds: Bounds, feet: Point) -> Bounds {
  leeway = 60 * units_per_pixel
  Bounds {
    ..bounds,
    left: min(bounds.left, feet.x + leeway),
    right: max(bounds.right, feet.x - leeway),
  }
}
