import random
import test_tabs { BrowserTab, css, open_blank_tab, wait }
import ../helpers {
  ViewBox, build_plank, choose, enter, finish_first_level, hold, lines_of, numbers_in, open_game,
  runner_at, screens, view_box, visit_muted,
}
import ../rules/block { Block }
import ../rules/layout { Corner, Layout }
import ../rules/link { forged }
import ../rules/run { Run, Stretch, level_of, replayed }

with test_tabs

test "at the door, the same drawing turns, and a leap that was hidden opens out" {
  tab = open_game()
  finish_first_level(tab)
  expect lines_of(tab, ".edges").size == 68 and lines_of(tab, ".edges").has("160 -160 L 320 -160")
  [leap] = lines_of(tab, "path.leaps") else panic("there should be one leap")
  (from, to) = leap.cut_text(" L ")
  expect to == from and from.ends_with(" -60")

  wait(4s)
  expect not lines_of(tab, ".edges").has("160 -160 L 320 -160")

  // After three flips the leap is away from the player, and far things swing to the right.
  [from_x, _, to_x, _] =
    numbers_in(lines_of(tab, "path.leaps")[0].replace(" L", "")) else panic("not a line")
  expect to_x > from_x + 300.0
  expect lines_of(tab, ".stretches").size == 2
  expect lines_of(tab, ".glow") == lines_of(tab, ".stretches")
}

test "the results say how the run went, and the level can be run again" {
  tab = open_game()
  finish_first_level(tab)

  // There are 1,046 pixels across, an arc that adds 61, and a ramp of 80, at 160 pixels to 7 m.
  // In space the ramp is twice as long, and the leap is 4 cubes deep, which adds 716 pixels.
  expect tab.texts(css(".results h2")) == ["52 m on paper. 87 m in space."]
  expect tab.is_visible("1 leap through depth")
  expect tab.texts(css(".results dd")) == ["3.6 s", "3.6 s", "3 of 3", "3", "0"]
  wait(1500ms)
  tab.click("Run it again")
  expect runner_at(tab) == (94.0, 48.0)
}

test "dragging turns the scaffold, and it stays where it's left" {
  tab = open_game()
  finish_first_level(tab)
  wait(4s)
  tab.point_at(css(".game"), 300.0, 200.0)
  tab.pointer_down()
  tab.point_at(css(".game"), 310.0, 200.0)
  before = lines_of(tab, ".edges")
  tab.point_at(css(".game"), 400.0, 250.0)
  tab.pointer_up()
  after = lines_of(tab, ".edges")
  expect after != before
  tab.point_at(css(".game"), 100.0, 100.0)
  wait(1s)
  expect lines_of(tab, ".edges") == after
}

test "with reduced motion, the scaffold is already turned, and keeps still" {
  tab = open_blank_tab()
  tab.set_reduced_motion(true)
  visit_muted(tab)
  finish_first_level(tab)
  edges = lines_of(tab, ".edges")
  wait(2s)
  expect lines_of(tab, ".edges") == edges and not edges.has("160 -160 L 320 -160")
}

test "spreading two fingers zooms in" {
  set_time_limit(120s)
  tab = open_blank_tab()
  tab.add_touch_screen()
  tab.set_reduced_motion(true)
  visit_muted(tab)
  finish_first_level(tab)
  before = view_box(tab).width
  tab.finger_down(css(".game"), 300.0, 250.0)
  tab.finger_down(css(".game"), 400.0, 250.0, finger: 2)
  tab.finger_move(css(".game"), 250.0, 250.0)
  tab.finger_move(css(".game"), 450.0, 250.0, finger: 2)
  expect view_box(tab).width.is_near(before / 2.0, 1.0)
}

test "the keyboard can reach the scaffold, turn it each way and zoom it" {
  set_time_limit(120s)
  tab = open_game()
  finish_first_level(tab)
  wait(4s)
  for _ in 0..2 { tab.press("shift+tab") }
  expect tab.is_focused(css(".solid"))
  for key in ["left", "up", "right", "down"] {
    before = lines_of(tab, ".edges")
    tab.press(key)
    expect lines_of(tab, ".edges") != before
  }

  whole = view_box(tab).width
  tab.press("+")
  expect view_box(tab).width < 0.9 * whole
  tab.press("-")
  expect view_box(tab).width.is_near(whole, 1.0)
}

test "the keys zoom the scaffold in to three times its size, and never out past the first view" {
  set_time_limit(120s)
  tab = open_blank_tab()
  tab.set_reduced_motion(true)
  visit_muted(tab)
  tab.set_frame_rate(10)
  tab.press("h")
  wait(6s)
  tab.focus(css(".solid"))
  first = view_box(tab)
  tab.press("-")
  expect view_box(tab) == first
  for _ in 0..20 { tab.press("+") }

  // A viewBox is rounded to hundredths.
  expect view_box(tab).width.is_near(first.width / 3.0, 0.01)
  for _ in 0..20 { tab.press("-") }
  expect view_box(tab) == first
}

// Leaps from figure 1's front rail to the one that it starts on, runs back and forth on that, and
// then finishes.
fn finish_after_pacing(tab: BrowserTab, time: Duration) {
  tab.set_frame_rate(10)
  hold(tab, "left", 200ms)
  wait(1s)
  hold(tab, "right", 300ms)
  wait(200ms)
  tab.press("space")
  wait(1s)
  tab.press("f")
  for _ in 0..time.ms() / 2000 {
    hold(tab, "right", 1s)
    hold(tab, "left", 1s)
  }

  wait(200ms)
  tab.press("f")
  finish_first_level(tab)
}

// Where the dot beside a label is, as "x y".
fn terminus(tab: BrowserTab, n: Int) -> Text {
  lines_of(tab, ".terminus:nth-of-type({n})")[0].replace("h0.01", "")
}

test "after ten minutes of running, the route is drawn from start to door, with both its leaps" {
  set_time_limit(300s)
  tab = open_game()
  finish_after_pacing(tab, 10m)
  wait(4s)
  expect tab.texts(css(".labels text")) == ["start", "exit"]
  expect tab.is_visible("2 leaps through depth")
  expect lines_of(tab, "path.leaps").size == 2

  stretches = lines_of(tab, ".stretches")
  expect stretches[0].starts_with("{terminus(tab, 1)} L ")
  expect stretches[2].ends_with(" L {terminus(tab, 2)}")
  expect stretches.sum(line => line.split('L').list().size) <= 3000
  expect tab.count(css(".glow")) == 0
}

fn is_all_in_window(tab: BrowserTab) -> Bool {
  ViewBox { left, top, width, height } = view_box(tab)
  lines = [".edges", ".stretches", "path.leaps", ".bead"].flat_map(it => lines_of(tab, it))
  numbers = lines.flat_map(it => numbers_in(it.replace(" L", "").replace("h0.01", "")))
  numbers.chunks(2).all(it => left < it[0] < left + width and top < it[1] < top + height)
}

fn expect_whole_sway_in_window(tab: BrowserTab) {
  wait(1500ms)
  for _ in 0..30 {
    expect is_all_in_window(tab)
    wait(1s)
  }
}

// One cube, with the start and the door at the two ends of its top back rail.
fn play_on_top_of_a_cube(tab: BrowserTab) {
  build_plank(tab)
  for fixture in ["start", "door"] {
    tab.click("Place {fixture}")
    for label in ["Up", "Back"] { enter(tab, label, "1") }
  }

  enter(tab, "Across", "1")
  tab.type("Selected", "Block 1 at (0, 0)")
  enter(tab, "Wide", "1")
  tab.set_frame_rate(10)
  tab.click("Play")
  expect runner_at(tab) == (94.0, 208.0)
}

test "a jump from the top of one cube stays in the window through a whole sway" {
  tab = open_game()
  tab.resize(1280, 720)
  play_on_top_of_a_cube(tab)
  tab.press("space")
  wait(1s)
  hold(tab, "right", 600ms)
  expect_whole_sway_in_window(tab)
}

test "on a phone, Show me's route in the slalom stays in the window through a whole sway" {
  tab = open_game()
  tab.resize(390, 800)
  tab.set_frame_rate(10)
  choose(tab, 5)
  tab.press("h")
  wait(7800ms)
  expect_whole_sway_in_window(tab)
}

// A small figure, and a run that jumps about on its top before it happens on the door.
fn frolic(edit rng: random.Rng) -> (Layout, Run) {
  built = Layout {
    blocks: [Block { x: 0, y: 0, layer: rng.below(41) - 20, wide: 1 + rng.below(2) }],
    start: Corner { block: 0, up: 1, back: rng.below(2) },
    door: Corner { block: 0, across: 1, up: rng.below(2), back: rng.below(2) },
  }

  loop {
    var moves = Run {}
    for _ in 0..6 {
      x = rng.below(3) - 1
      moves.stretches.push(Stretch { flips: u32(rng.below(2)), jumps: true, x, ticks: 1 })
      moves.stretches.push(Stretch { x, ticks: u32(10 + rng.below(60)) })
    }

    played = replayed(level_of(built), moves.inputs())
    if played.is_finished and played.route.marks.any(it => it.at.y > 220 * 120) {
      inputs = moves.inputs()[..played.ticks]
      stretches =
        inputs.map(it => Stretch { flips: it.flips, jumps: it.jumps, x: it.push.x, ticks: 1 })
      return (built, Run { stretches })
    }
  }
}

test "any route and its scaffold stay in any window, however they're turned" {
  set_time_limit(120s)
  var rng = random.new(u32(each(0..12)))
  (built, moves) = frolic(edit rng)
  tab = open_game()
  tab.set_frame_rate(10)
  tab.visit("/#{forged(built, moves)}")
  wait(200ms)
  tab.press("h")
  wait(8s)
  for (width, height) in screens {
    tab.resize(width, height)
    key = ["left", "right", "up", "down"][rng.below(4)]
    for _ in 0..=rng.below(6) { tab.press_in(css(".solid"), key) }
    expect is_all_in_window(tab)
  }
}
