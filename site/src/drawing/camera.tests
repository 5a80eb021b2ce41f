import random
import ../rules/levels

test "on a phone or a wide screen, a runner at any corner is in view, with room to jump" {
  course = levels.all[each(0..levels.all.size)]
  (width, height) = each((390, 800), (844, 390), (1920, 1080), (0, 0))
  frame = Frame.of_window(width, height)
  for beam in course.beams() {
    for feet in [beam.start, beam.end()] {
      (runner, center) = (spot_of(feet), shot_of_runner(frame, feet, course.bounds()).center)
      expect (runner.x - center.x).abs() <= frame.extent.width / 2.0 - 150.0
      expect (runner.y - center.y).abs() <= frame.extent.height / 2.0 - 150.0
    }
  }
}

test "in any window, the highest jump from any corner stays clear of the heading" {
  course = levels.all[each(0..levels.all.size)]
  (width, height) = each((568, 320), (640, 360), (844, 390), (390, 800), (1920, 1080))
  frame = Frame.of_window(width, height)
  for beam in course.beams() {
    // A jump rises less than 170 pixels, and the runner is 47 tall.
    feet = Point { ..beam.end(), y: beam.end().y + 170 * 120 }
    runner = spot_of(feet)
    top = shot_of_runner(frame, feet, course.bounds()).center.y - frame.extent.height / 2.0
    expect (runner.y - 47.0 - top) * F64(height) / frame.extent.height >= 150.0
    expect runner.y - top <= frame.extent.height - 150.0
  }
}

// A window from 360 by 640 up, held either way. Most are near the smallest.
fn any_window(edit rng: random.Rng) -> (Int, Int) {
  range = [1, 100, 500, 2000][rng.below(4)]
  (short, long) = (360 + rng.below(range), 640 + rng.below(range))
  if rng.below(2) == 0 { (short, long) } else { (long, short) }
}

// A scaffold of any size, and feet that are on it, beside it or above it.
fn any_place(edit rng: random.Rng) -> (Bounds, Point) {
  range = [1, 400, 1500, 10_000][rng.below(4)]
  (wide, high) = (224 + rng.below(range), 208 + rng.below(range))
  feet = Point.from_pixels(rng.below(wide + 1000) - 500, max(0, rng.below(high + 500) - 200))
  (Bounds { left: 0, right: wide * 120, bottom: 0, top: high * 120 }, feet)
}

// The top left and bottom right of the runner's glow, in the window's own pixels.
fn runner_on_screen(shot: Shot, feet: Point, width: Int) -> List<Spot> {
  scale = F64(width) / shot.extent.width
  [spot_of(feet).moved(-30.0, -54.0), spot_of(feet).moved(30.0, 6.0)].map(it => Spot {
    x: (it.x - shot.center.x + shot.extent.width / 2.0) * scale,
    y: (it.y - shot.center.y + shot.extent.height / 2.0) * scale,
  })
}

test "in any figure on any touch screen, the runner is clear of the heading and the pads" (
  seed: u32,
  is_own: Bool,
) {
  var rng = random.new(seed)
  (width, height) = any_window(edit rng)
  (bounds, feet) = any_place(edit rng)
  frame = Frame.of_window(width, height, has_pads: true)
  shot = shot_of_runner(frame, feet, bounds, is_own: is_own)
  [low, high] = runner_on_screen(shot, feet, width) else panic("not two")
  expect low.y >= frame.heading * F64(width) / shot.extent.width and high.y <= F64(height)

  // These are the sizes in pads.css.
  least = F64(min(width, height))
  (cross, pad) = (min(152.0, 0.38 * least), min(80.0, 0.2 * least))
  (right, floor) = (F64(width) - 16.0, F64(height) - 16.0)
  expect high.y <= floor - cross or low.x >= 16.0 + cross
  expect high.y <= floor - 40.0 - pad or high.x <= right - pad
  expect high.y <= floor - pad or high.x <= right - 9.6 - 2.0 * pad or low.x >= right - 9.6 - pad
}

test "above the pads, the camera rises less than a runner who jumps from the lowest rail" {
  bounds = levels.all[each(0..levels.all.size)].bounds()
  frame = Frame.of_window(360, 640, has_pads: true)
  standing = shot_of_runner(frame, Point { x: 0, y: bounds.bottom, depth: 0 }, bounds)
  jumping = shot_of_runner(frame, Point { x: 0, y: bounds.bottom + 84 * 120, depth: 0 }, bounds)
  expect 0.0 <= standing.center.y - jumping.center.y < 0.5 * 84.0
}
