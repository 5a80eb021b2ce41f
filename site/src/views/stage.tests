import test_tabs { BrowserTab, becomes_true, css, wait }
import ../helpers { choose, hold, lines_of, open_game, runner_at }
import ../rules/levels

with test_tabs

// All that's placed on the stage and could move, apart from the wires.
const placed_parts: List<(Text, Text)> = [
  (".stage", "viewBox"),
  (".runner", "transform"),
  (".runner > g[transform]", "transform"),
  (".runner .body", "d"),
  (".runner .scarf", "d"),
  (".runner .head", "cx"),
  (".runner .head", "cy"),
  (".footprints", "d"),
  (".door", "transform"),
  (".door + .spark", "transform"),
  (".door + .spark + .spark", "transform"),
  (".door + .spark + .spark + .spark", "transform"),
]

// `layout` is what a flip has to keep, and `depths` is how it shows what's near and what's far.
data Picture { lines: List<Text>, layout: List<Text>, depths: List<Text> }

fn read(tab: BrowserTab, selector: Str, name: Str) -> Text {
  tab.attribute(css(selector), name) else panic("the stage lacks an attribute")
}

fn picture_of(tab: BrowserTab) -> Picture {
  var lines = List<Text>(), corners = List<Text>(), depths = List<Text>()
  for n in 1..=tab.count(css(".wires")) {
    sheet = ".wires:nth-of-type({n})"
    beams = lines_of(tab, "{sheet} .beams")
    depths.push(read(tab, sheet, "class") + beams.join(","))
    for part in ["gap", "arrows"] { depths.push(read(tab, "{sheet} .{part}", "d")) }
    lines.append(beams)
    corners.append(lines_of(tab, "{sheet} .corners"))
  }

  layout = placed_parts.map(((selector, name)) => read(tab, selector, name)) + corners.sorted()
  Picture { lines: lines.sorted(), layout, depths }
}

fn line_of(beam: Beam) -> Text {
  [beam.start, beam.end()].map(point => "{point.x / 120} {-point.y / 120}").join(" L ")
}

// The clock stands still between these presses, so anything that moves was moved by a flip.
fn expect_still_flips(tab: BrowserTab, course: Level) {
  before = picture_of(tab)
  expect before.lines == course.beams().map(line_of).sorted()
  tab.press("f")
  flipped = picture_of(tab)
  expect flipped.lines == before.lines and flipped.layout == before.layout
  expect flipped.depths != before.depths
  tab.press("f")
  expect picture_of(tab) == before
}

// How far right of the level's first corner the runner is drawn, and how far above it.
fn offset(tab: BrowserTab, course: Level) -> (F64, F64) {
  (x, y) = runner_at(tab)
  (x - F64(course.start.x / 120), y - F64(course.start.y / 120))
}

test "in each figure, a flip moves nothing: on a rail, in the air, on a post or on a ramp" {
  set_time_limit(120s)
  index = each(0..levels.all.size)
  course = levels.all[index]
  tab = open_game()
  choose(tab, index + 1)

  hold(tab, "right", 200ms)
  expect offset(tab, course).0 > 50.0 and offset(tab, course).1 == 0.0
  expect_still_flips(tab, course)

  tab.press("space")
  wait(100ms)
  expect offset(tab, course).1 > 30.0
  expect_still_flips(tab, course)

  tab.press("r")
  hold(tab, "up", 500ms)
  expect offset(tab, course).0 == 0.0 and 20.0 < offset(tab, course).1 < 140.0
  expect_still_flips(tab, course)

  // The next corner's ramp leads up and right from a cube's near face, or down and left from its
  // far.
  tab.press("r")
  is_near_face = course.beams().any(beam => beam.axis == :ramp and beam.start == course.start)
  (across, along, corner_x) = if is_near_face {
    ("right", "up", 160.0)
  } else {
    ("left", "down", 0.0)
  }

  tab.key_down(across)
  tab.key_down(along)
  expect becomes_true(2s, () => offset(tab, course).1.abs() > 10.0)
  (x, y) = offset(tab, course)
  expect y.abs() < 48.0 and (x - corner_x).is_near(y * 4.0 / 3.0, 0.05)
  expect_still_flips(tab, course)
}
