// The first tests ask the camera itself, and the rest measure the page.
import random
import test_tabs { BrowserTab, css, wait }
import ../helpers {
  ViewBox, choose, enter, open_game, open_plank, open_touch_screen, runner_at, screens, view_box,
}
import ../rules/block { Block }
import ../rules/layout { Corner, Layout, Place, plank_block }
import ../rules/levels
import ../rules/link { forged }
import ../rules/run { Run, Stretch }

test "on a phone or a wide screen, a runner at any corner is in view, with room to jump" {
  course = levels.all[each(0..levels.all.size)]
  (width, height) = each((390, 800), (844, 390), (1920, 1080), (0, 0))
  frame = Frame.of_window(width, height)
  for beam in course.beams() {
    for feet in [beam.start, beam.end()] {
      (runner, center) = (spot_of(feet), shot_of_runner(frame, feet, course.bounds()).center)
      expect (runner.x - center.x).abs() <= frame.extent.width / 2.0 - 150.0
      expect (runner.y - center.y).abs() <= frame.extent.height / 2.0 - 150.0
    }
  }
}

test "in any window, the highest jump from any corner stays clear of the heading" {
  course = levels.all[each(0..levels.all.size)]
  (width, height) = each((568, 320), (640, 360), (844, 390), (390, 800), (1920, 1080))
  frame = Frame.of_window(width, height)
  for beam in course.beams() {
    // A jump rises less than 170 pixels, and the runner is 47 tall.
    feet = Point { ..beam.end(), y: beam.end().y + 170 * 120 }
    runner = spot_of(feet)
    top = shot_of_runner(frame, feet, course.bounds()).center.y - frame.extent.height / 2.0
    expect (runner.y - 47.0 - top) * F64(height) / frame.extent.height >= 150.0
    expect runner.y - top <= frame.extent.height - 150.0
  }
}

// A window from 360 by 640 up, held either way. Most are near the smallest.
fn any_window(edit rng: random.Rng) -> (Int, Int) {
  range = [1, 100, 500, 2000][rng.below(4)]
  (short, long) = (360 + rng.below(range), 640 + rng.below(range))
  if rng.below(2) == 0 { (short, long) } else { (long, short) }
}

// A scaffold of any size, and feet that are on it, beside it or above it.
fn any_place(edit rng: random.Rng) -> (Bounds, Point) {
  range = [1, 400, 1500, 10_000][rng.below(4)]
  (wide, high) = (224 + rng.below(range), 208 + rng.below(range))
  feet = Point.from_pixels(rng.below(wide + 1000) - 500, max(0, rng.below(high + 500) - 200))
  (Bounds { left: 0, right: wide * 120, bottom: 0, top: high * 120 }, feet)
}

// The top left and bottom right of the runner's glow, in the window's own pixels.
fn runner_on_screen(shot: Shot, feet: Point, width: Int) -> List<Spot> {
  scale = F64(width) / shot.extent.width
  [spot_of(feet).moved(-30.0, -54.0), spot_of(feet).moved(30.0, 6.0)].map(it => Spot {
    x: (it.x - shot.center.x + shot.extent.width / 2.0) * scale,
    y: (it.y - shot.center.y + shot.extent.height / 2.0) * scale,
  })
}

test "in any figure on any touch screen, the runner is clear of the heading and the pads" (
  seed: u32,
  is_own: Bool,
) {
  var rng = random.new(seed)
  (width, height) = any_window(edit rng)
  (bounds, feet) = any_place(edit rng)
  frame = Frame.of_window(width, height, has_pads: true)
  shot = shot_of_runner(frame, feet, bounds, is_own: is_own)
  [low, high] = runner_on_screen(shot, feet, width) else panic("not two")
  expect low.y >= frame.heading * F64(width) / shot.extent.width and high.y <= F64(height)

  // These are the sizes in pads.css.
  least = F64(min(width, height))
  (cross, pad) = (min(152.0, 0.38 * least), min(80.0, 0.2 * least))
  (right, floor) = (F64(width) - 16.0, F64(height) - 16.0)
  expect high.y <= floor - cross or low.x >= 16.0 + cross
  expect high.y <= floor - 40.0 - pad or high.x <= right - pad
  expect high.y <= floor - pad or high.x <= right - 9.6 - 2.0 * pad or low.x >= right - 9.6 - pad
}

test "above the pads, the camera rises less than a runner who jumps from the lowest rail" {
  bounds = levels.all[each(0..levels.all.size)].bounds()
  frame = Frame.of_window(360, 640, has_pads: true)
  standing = shot_of_runner(frame, Point { x: 0, y: bounds.bottom, depth: 0 }, bounds)
  jumping = shot_of_runner(frame, Point { x: 0, y: bounds.bottom + 84 * 120, depth: 0 }, bounds)
  expect 0.0 <= standing.center.y - jumping.center.y < 0.5 * 84.0
}

fn is_below_heading(tab: BrowserTab) -> Bool {
  tab.bounding_box(css(".aura")).y >= tab.bounding_box(css(".heading")).height
}

test "on a narrow phone, Show me keeps below the heading, and taking over there moves nothing"
    with test_tabs {
  set_time_limit(120s)
  (number, tenths) = each((4, 48), (8, 78))
  tab = open_touch_screen(360, 640)
  tab.set_frame_rate(10)
  choose(tab, number)
  tab.press("h")
  for _ in 0..=tenths {
    wait(100ms)
    expect is_below_heading(tab)
  }

  before = tab.bounding_boxes(css(".aura, .door .arch"))
  tab.tap("Flip")
  expect not tab.is_visible(css(".showing"))
    and tab.bounding_boxes(css(".aura, .door .arch")) == before
}

// The runner is as high in the window as they get, and the heading has all that it can have.
test "on any screen, a jump from a tall figure's top is below the heading, whoever is playing"
    with test_tabs {
  set_time_limit(120s)
  lofty = Layout {
    blocks: [plank_block, Block { x: 0, y: -3000, layer: 0 }],
    start: Corner { block: 0, up: 1, back: 1 },
    door: Corner { block: 0, across: 3, up: 1, back: 1 },
    sparks: [200, 300, 400].map(x => Place { x, y: 228 }),
  }

  moves = Run {
    stretches: [
      Stretch { jumps: true, ticks: 1 },
      Stretch { ticks: 99 },
      Stretch { x: 1, ticks: 175 },
    ],
  }

  tab = if each(true, false) { open_touch_screen(360, 640) } else { open_game() }
  tab.set_frame_rate(10)
  tab.visit("/#{forged(lofty, moves, name: "W".repeat(40))}")
  wait(1s)
  for (width, height) in screens {
    tab.resize(width, height)
    tab.press("h")
    wait(300ms)
    expect runner_at(tab).1 > 280.0 and tab.is_visible(css(".showing")) and is_below_heading(tab)
    before = view_box(tab)
    tab.press("f")
    expect view_box(tab) == before and is_below_heading(tab)
  }
}

test "on a phone that's held sideways, the heading doesn't hide a runner above the tower"
    with test_tabs {
  set_time_limit(120s)
  tab = open_game()
  tab.resize(each(640, 844), 360)
  tab.set_frame_rate(10)
  choose(tab, 4)
  tab.press("h")
  wait(5s)
  expect runner_at(tab).1 > 600.0
  expect tab.bounding_box(css(".runner .head")).y >= tab.bounding_box(css(".heading")).height
}

test "the camera keeps a runner in sight who falls far past the side of a tall figure of mine"
    with test_tabs {
  tab = open_plank()
  tab.click("Add block")
  for (label, value) in [("X", "0"), ("Y", "-5000")] { enter(tab, label, value) }
  tab.set_frame_rate(10)
  tab.click("Play")
  tab.key_down("left")
  for _ in 0..10 {
    wait(500ms)
    ViewBox { left, top, width, height } = view_box(tab)
    (x, y) = runner_at(tab)
    expect left + 100.0 < x < left + width and top < -y < top + height
  }

  expect runner_at(tab).0 < -1200.0
}

test "figure 2 starts with its usual view, with a mouse and on a touch screen held either way"
    with test_tabs {
  set_time_limit(120s)
  desk = open_game()
  desk.resize(1280, 720)
  choose(desk, 2)
  expect desk.attribute(css(".stage"), "viewBox") == "-200 -530 1280 720"

  phone = open_touch_screen(844, 390)
  choose(phone, 2)
  expect phone.attribute(css(".stage"), "viewBox") == "-309.14 -530 1558.15 720"
  phone.resize(360, 640)
  expect phone.attribute(css(".stage"), "viewBox") == "-200 -819 720 1280"
}
