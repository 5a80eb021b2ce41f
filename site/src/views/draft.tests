import test_tabs { BrowserTab, css, wait }
import ../helpers {
  build_plank, enter, finish_first_level, numbers_in, open_game, open_phone, open_plank,
  parts_listed, view_box,
}

with test_tabs

const drawing = css(".draft")

fn point_to(tab: BrowserTab, place: (Int, Int)) {
  tab.point_at(drawing, F64(place.0), F64(-place.1))
}

fn drag(tab: BrowserTab, from: (Int, Int), to: (Int, Int)) {
  point_to(tab, from)
  tab.pointer_down()
  point_to(tab, to)
  tab.pointer_up()
}

test "a drag on the paper pans, the wheel and the buttons zoom, and none is a change" {
  set_time_limit(120s)
  tab = open_plank()
  (before, parts) = (view_box(tab), parts_listed(tab))
  drag(tab, (300, -120), (200, -120))
  expect view_box(tab).left.is_near(before.left + 100.0, 1.0)
    and view_box(tab).width == before.width
  tab.scroll_by(drawing, 0.0, -200.0)
  zoomed = view_box(tab).width
  expect zoomed < before.width
  tab.click("Zoom out")
  expect view_box(tab).width.is_near(2.0 * zoomed, 0.1) and parts_listed(tab) == parts
}

test "spreading two fingers zooms in, even over a block" {
  set_time_limit(120s)
  tab = open_phone()
  build_plank(tab)
  (before, parts) = (view_box(tab), parts_listed(tab))
  (easel, x, y) = (css(".easel"), 195.0, 170.0)
  tab.finger_down(easel, x - 30.0, y)
  tab.finger_move(easel, x - 50.0, y)
  tab.finger_down(easel, x + 50.0, y, finger: 2)
  tab.finger_move(easel, x - 100.0, y)
  tab.finger_move(easel, x + 100.0, y, finger: 2)
  tab.finger_up(finger: 2)
  tab.finger_up()
  expect view_box(tab).width.is_near(before.width / 2.0, 1.0) and parts_listed(tab) == parts
}

fn click_at(tab: BrowserTab, place: (Int, Int)) {
  point_to(tab, place)
  tab.pointer_down()
  tab.pointer_up()
}

fn selected_part(tab: BrowserTab) -> Text {
  position = tab.value("Selected").to_int() else panic("not a position")
  tab.texts(css(".choice option"))[position + 1]
}

fn knob_of(tab: BrowserTab, measure: Str) -> (F64, F64) {
  path = tab.attribute(css(".{measure} .knob"), "d") else panic("no knob")
  [x, y] = numbers_in(path.replace("M", "").replace("h0.01", "")) else panic("not a pair")
  (x, y)
}

test "a block is dragged with its start and its door, as one change" {
  set_time_limit(120s)
  tab = open_plank()
  before = parts_listed(tab)
  point_to(tab, (240, 100))
  tab.pointer_down()
  point_to(tab, (200, 50))
  point_to(tab, (270, 130))
  tab.pointer_up()
  expect parts_listed(tab) == ["Block 1 at (30, 30)", "Start at (60, 30)", "Door at (510, 30)"]
  tab.click("Undo")
  expect parts_listed(tab) == before
}

test "the door and the start go where they're dragged, or to a dot that's clicked" {
  set_time_limit(120s)
  tab = open_plank()
  drag(tab, (480, 30), (330, 180))
  expect selected_part(tab) == "Door at (320, 160)"
  click_at(tab, (224, 208))
  expect selected_part(tab) == "Door at (224, 208)"
  click_at(tab, (30, 30))
  click_at(tab, (254, 48))
  expect selected_part(tab) == "Start at (254, 48)"
}

test "each click on things that overlap picks the next, and a drag moves the one that's picked" {
  set_time_limit(120s)
  tab = open_plank()
  tab.click("Add block")
  for (label, value) in [("X", "80"), ("Y", "0"), ("Layer", "-2")] { enter(tab, label, value) }
  tab.click("Add spark")
  for (label, value) in [("X", "110"), ("Y", "100")] { enter(tab, label, value) }
  click_at(tab, (300, -100))
  expect selected_part(tab) == "Nothing selected"
  for part in ["Spark 1 at (110, 100)", "Block 2", "Block 1", "Spark 1", "Block 2", "Block 1"] {
    click_at(tab, (110, 100))
    expect selected_part(tab).starts_with(part)
  }

  drag(tab, (190, 90), (190, 20))
  expect parts_listed(tab)[..2] == ["Block 1 at (0, -70)", "Block 2 at (80, 0)"]
}

test "a drag past a limit stops short of it, and says why" {
  set_time_limit(120s)
  tab = open_plank()
  tab.click("Add spark")
  enter(tab, "X", "4990")
  enter(tab, "Y", "0")
  point_to(tab, (4990, 0))
  tab.pointer_down()
  point_to(tab, (4990, 40))
  point_to(tab, (5030, 40))
  tab.pointer_up()
  expect tab.has_text(css(".refusal"), "Places go from") and tab.value("Y") == "40"
  expect 4990 <= (tab.value("X").to_int() else 0) <= 5000
}

test "Undo in the middle of a drag ends it" {
  set_time_limit(120s)
  tab = open_plank()
  point_to(tab, (480, 30))
  tab.pointer_down()
  point_to(tab, (330, 180))
  tab.press_in("Undo", "enter")
  point_to(tab, (170, 180))
  tab.pointer_up()
  expect parts_listed(tab) == ["Block 1 at (0, 0)", "Start at (30, 0)"]
}

test "Plank can be built by touch alone, on a screen of 390 by 800" {
  set_time_limit(120s)
  tab = open_phone()
  for label in ["All figures", "New figure", "Add block"] { tab.tap(label) }
  (x, y) = knob_of(tab, "wide")
  tab.finger_down(drawing, x, y)
  tab.finger_move(drawing, x + 300.0, y)
  tab.finger_up()
  for label in ["Place start", "Place door"] { tab.tap(label) }
  expect parts_listed(tab) == ["Block 1 at (0, 0)", "Start at (30, 0)", "Door at (480, 0)"]

  tab.finger_down(drawing, 240.0, -100.0)
  tab.finger_up()
  tab.tap("Increase Deep")
  expect tab.has_text(css(".tally"), "6 of 60 cubes")
  for target in ["Name", "Undo", "Play", "Help", "Add spark", "Remove", "Increase Deep"] {
    box = tab.bounding_box(target)
    expect 0.0 <= box.x and box.x + box.width <= 390.0 and box.y + box.height <= 800.0
  }

  tab.tap("Play")
  expect tab.is_visible("Jump")
}

fn tap_at(tab: BrowserTab, place: (Int, Int)) {
  tab.finger_down(drawing, F64(place.0), F64(-place.1))
  tab.finger_up()
}

test "with the door selected, a tap on a spark or the runner selects it, and keeps my run" {
  set_time_limit(120s)
  (place, part) = each(((430, 72), "Spark 1 at (430, 72)"), ((94, 66), "Start at (94, 48)"))
  tab = open_phone()
  for label in ["All figures", "Copy The Underpass", "Play"] { tab.tap(label) }
  finish_first_level(tab)
  wait(1600ms)
  tab.tap(css(".results button", text: "Edit"))
  parts = parts_listed(tab)
  door = (1204, 134)
  tap_at(tab, door)
  expect selected_part(tab) == "Door at (1204, 108)"
  tap_at(tab, place)
  expect selected_part(tab) == part and parts_listed(tab) == parts and tab.is_enabled("Share")
  tab.tap("All figures")
  expect tab.has_text(css(".mine small"), "3.6 s")
  tab.tap("Close")

  tap_at(tab, door)
  tap_at(tab, (384, 48))
  expect selected_part(tab) == "Door at (384, 48)"
}

test "with the door of a wide figure selected, a click on the runner selects the start" {
  set_time_limit(120s)
  tab = open_game()
  tab.resize(1280, 720)
  for label in ["All figures", "Copy Falling Upstairs", "Place door"] { tab.click(label) }
  click_at(tab, (30, 18))
  expect selected_part(tab) == "Start at (30, 0)" and parts_listed(tab).has("Door at (2984, 248)")
}
