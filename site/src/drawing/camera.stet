// Which part of the page the game shows. It depends only on where the runner is drawn, with no
// easing, so nothing is still drifting when the player flips.
import ../rules/level { Bounds }
import ../rules/space { Point, units_per_pixel }
import ./frame { Frame }
import ./pen { Spot, pixels, spot_of }
import ./shot { Shot }

// The camera goes far enough to show this much paper beside the scaffold, and above and below it.
const side_margin = 200.0
const top_margin = 190.0

// How far past the side of a player's own figure the runner gets before the camera goes too.
const leeway = 60 * units_per_pixel

// How far the runner's glow and scarf reach above their feet, to each side and below.
const runner_height = 56.0
const runner_side = 36.0
const runner_base = 10.0

// The camera pans over the scaffold with the runner, and goes farther if they'd be covered.
pub fn shot_of_runner(frame: Frame, feet: Point, scaffold: Bounds, is_own: Bool = false) -> Shot {
  panned = Spot { x: pan_across(frame, feet, scaffold, is_own), y: pan_down(frame, feet, scaffold) }
  Shot { center: uncovering(frame, spot_of(feet), panned), extent: frame.extent }
}

// How far the camera can go each way from the scaffold's middle. It stays still if all of it fits.
fn room_to_pan(length: F64, shown: F64, margin: F64) -> F64 {
  max(0.0, (length - shown) / 2.0 + margin)
}

// Across the page it keeps level with the runner. A player's own figure can be tall enough for a
// fall to go far past its side, or have a spark out there, so its sides give way.
fn pan_across(frame: Frame, feet: Point, scaffold: Bounds, is_own: Bool) -> F64 {
  left = pixels(if is_own { min(scaffold.left, feet.x + leeway) } else { scaffold.left })
  right = pixels(if is_own { max(scaffold.right, feet.x - leeway) } else { scaffold.right })
  middle = (left + right) / 2.0
  room = room_to_pan(right - left, frame.extent.width, side_margin)
  middle + (pixels(feet.x) - middle).clamp(-room, room)
}

// Up and down, its whole travel is spread over the scaffold's height. So it moves less than the
// runner does, and a jump doesn't shake the picture.
fn pan_down(frame: Frame, feet: Point, scaffold: Bounds) -> F64 {
  (top, bottom) = (pixels(-scaffold.top), pixels(-scaffold.bottom))
  middle = (top + bottom) / 2.0
  room = room_to_pan(bottom - top, frame.extent.height, top_margin)

  // The travel ends lower by as much as it takes to lift the lowest rail above the pads.
  pads = if frame.pads is :at_bottom(height) { height } else { 0.0 }
  lift = max(0.0, bottom + runner_base + pads - (middle + room + frame.extent.height / 2.0))

  // This goes from -1 at the scaffold's top to 1 at its bottom.
  lowness = ((pixels(-feet.y) - middle) / (bottom - middle)).clamp(-1.0, 1.0)
  middle + lowness * room + lift * (lowness + 1.0) / 2.0
}

// The nearest center to the wanted one that has the runner below the heading and between the pads.
fn uncovering(frame: Frame, runner: Spot, wanted: Spot) -> Spot {
  (half_width, half_height) = (frame.extent.width / 2.0, frame.extent.height / 2.0)
  y = min(wanted.y, runner.y - runner_height - frame.heading + half_height)
  :at_sides(left, right) = frame.pads else return Spot { x: wanted.x, y }
  least_x = runner.x + runner_side + right - half_width
  most_x = runner.x - runner_side - left + half_width
  Spot { x: min(max(wanted.x, least_x), most_x), y }
}
