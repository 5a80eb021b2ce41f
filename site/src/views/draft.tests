import test_tabs { BrowserTab, css, open_blank_tab }
import ../helpers { build_plank, numbers_in, open_game, parts_listed, visit_muted }

with test_tabs

const drawing = css(".draft")

fn open_plank() -> BrowserTab {
  tab = open_game()
  tab.resize(1280, 800)
  build_plank(tab)
  tab
}

fn view_box(tab: BrowserTab) -> List<F64> {
  numbers_in(tab.attribute(drawing, "viewBox") else panic("no viewBox"))
}

fn point_to(tab: BrowserTab, place: (Int, Int)) {
  tab.point_at(drawing, F64(place.0), F64(-place.1))
}

fn drag(tab: BrowserTab, from: (Int, Int), to: (Int, Int)) {
  point_to(tab, from)
  tab.pointer_down()
  point_to(tab, to)
  tab.pointer_up()
}

test "a drag on the paper pans, the wheel and the buttons zoom, and none is a change" {
  set_time_limit(120s)
  tab = open_plank()
  (before, parts) = (view_box(tab), parts_listed(tab))
  drag(tab, (300, -120), (200, -120))
  expect view_box(tab)[0].is_near(before[0] + 100.0, 1.0) and view_box(tab)[2] == before[2]
  tab.scroll_by(drawing, 0.0, -200.0)
  zoomed = view_box(tab)[2]
  expect zoomed < before[2]
  tab.click("Zoom out")
  expect view_box(tab)[2].is_near(2.0 * zoomed, 0.1) and parts_listed(tab) == parts
}

fn open_phone() -> BrowserTab {
  tab = open_blank_tab()
  tab.add_touch_screen()
  tab.resize(390, 800)
  visit_muted(tab)
  tab
}

test "spreading two fingers zooms in, even over a block" {
  set_time_limit(120s)
  tab = open_phone()
  build_plank(tab)
  (before, parts) = (view_box(tab), parts_listed(tab))
  (easel, x, y) = (css(".easel"), 195.0, 170.0)
  tab.finger_down(easel, x - 30.0, y)
  tab.finger_move(easel, x - 50.0, y)
  tab.finger_down(easel, x + 50.0, y, finger: 2)
  tab.finger_move(easel, x - 100.0, y)
  tab.finger_move(easel, x + 100.0, y, finger: 2)
  tab.finger_up(finger: 2)
  tab.finger_up()
  expect view_box(tab)[2].is_near(before[2] / 2.0, 1.0) and parts_listed(tab) == parts
}
