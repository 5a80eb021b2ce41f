import test_tabs { BoundingBox, BrowserTab, css, wait }
import ../helpers {
  build_plank, choose, enter, finish_first_level, hold, open_phone, open_touch_screen, runner_at,
  screens,
}

with test_tabs

const cross = css(".cross")

fn tap_with_other_thumb(tab: BrowserTab, label: Str) {
  tab.finger_down(label, 30.0, 30.0, finger: 2)
  tab.finger_up(finger: 2)
}

test "two thumbs can finish a level, and the next one waits for them" {
  set_time_limit(120s)
  tab = open_phone()
  tab.finger_down(cross, 135.0, 74.0)
  for (label, time) in [("Flip", 1450ms), ("Jump", 950ms), ("Flip", 1100ms), ("Flip", 1500ms)] {
    tap_with_other_thumb(tab, label)
    wait(time)
  }

  tab.finger_up()
  wait(500ms)
  tab.tap("Next figure")
  wait(500ms)
  expect runner_at(tab) == (30.0, 0.0)
}

test "a thumb can slide to another direction, and a canceled touch lets go" {
  set_time_limit(120s)
  tab = open_phone()
  tab.finger_down(cross, 74.0, 10.0)
  wait(1s)
  expect runner_at(tab) == (64.0, 148.0)
  tab.finger_move(cross, 74.0, 140.0)
  wait(300ms)
  tab.cancel_touch()
  wait(1s)
  expect 80.0 < runner_at(tab).1 < 120.0
}

test "the toolbar and the pads fit on a small phone" {
  tab = open_phone()
  tab.resize(360, 640)
  for target in ["Show me", "How to play", "Flip", "Jump", cross] {
    box = tab.bounding_box(target)
    expect 0.0 <= box.x and box.x + box.width <= 360.0 and box.y + box.height <= 640.0
  }
}

test "a late tap on Flip doesn't skip the turning scaffold" {
  set_time_limit(120s)
  tab = open_phone()
  tab.resize(844, 390)
  pad = tab.bounding_box("Flip")
  finish_first_level(tab)
  tab.finger_down(css(".game"), pad.x + 25.0, pad.y + 55.0)
  tab.finger_up()
  expect tab.is_visible(css(".solid"))
}

test "a thumb goes on steering after another finger has brushed the direction pad" {
  set_time_limit(120s)
  tab = open_phone()
  tab.finger_down(cross, 135.0, 74.0)
  tab.finger_down(cross, 125.0, 90.0, finger: 2)
  tab.finger_up(finger: 2)
  wait(500ms)
  expect runner_at(tab) == (148.0, 48.0)
}

test "of two fingers on the direction pad, the later wins, and then whichever stays down" {
  set_time_limit(120s)
  tab = open_phone()
  tab.finger_down(cross, 15.0, 74.0)
  tab.finger_down(cross, 135.0, 74.0, finger: 2)
  tab.finger_move(cross, 18.0, 76.0)
  wait(500ms)
  expect runner_at(tab).0 == 148.0
  lifted = each(1, 2)
  tab.finger_up(finger: lifted)
  tab.finger_move(cross, 15.0, 74.0, finger: 3 - lifted)
  wait(400ms)
  expect runner_at(tab).0 < 100.0
}

test "the longest name and the Edit button leave the heading as tall as it is in the eight" {
  set_time_limit(120s)
  tab = open_phone()
  tab.resize(360, 640)
  hold(tab, "right", 100ms)
  wait(1s)
  usual_height = tab.bounding_box(css(".heading")).height
  for label in ["All figures", "Copy The Underpass"] { tab.tap(label) }
  tab.type("Name", "W".repeat(40))
  tab.tap("Play")
  expect tab.bounding_box(css(".heading")).height == usual_height
  for target in [css(".caption"), "Edit", "How to play"] {
    box = tab.bounding_box(target)
    expect 0.0 <= box.x and box.x + box.width <= 360.0
  }
}

fn overlap(a: BoundingBox, b: BoundingBox) -> Bool {
  a.x < b.x + b.width and b.x < a.x + a.width and a.y < b.y + b.height and b.y < a.y + a.height
}

fn is_behind_a_pad(tab: BrowserTab) -> Bool {
  pads = tab.bounding_boxes(css(".cross, .pad"))
  parts = tab.bounding_boxes(css(".aura, .runner > g[transform]"))
  parts.any(part => pads.any(pad => overlap(part, pad)))
}

test "on a phone that's held sideways, Show me never has the runner behind a pad" {
  set_time_limit(300s)
  (width, height) = each((844, 390), (640, 360))
  tab = open_touch_screen(width, height)
  tab.set_frame_rate(10)
  for number in 1..=8 {
    choose(tab, number)
    tab.press("h")
    while tab.is_visible(cross) {
      expect not is_behind_a_pad(tab)
      wait(500ms)
    }
  }
}

test "at either end of a large figure's lowest rail, the runner is behind no pad on any screen" {
  set_time_limit(120s)
  (far_x, time) = each(("3000", 0ms), ("-3000", 1500ms))
  tab = open_touch_screen(844, 390)
  tab.set_frame_rate(10)
  build_plank(tab)
  enter(tab, "Up", "1")
  tab.click("Add block")
  for (label, value) in [("X", far_x), ("Y", "3000")] { enter(tab, label, value) }
  tab.click("Play")
  hold(tab, "right", time)
  wait(300ms)
  expect runner_at(tab).1 == 0.0 and (runner_at(tab).0 - 240.0).abs() >= 200.0
  for (width, height) in screens {
    tab.resize(width, height)
    expect not is_behind_a_pad(tab)
  }
}
