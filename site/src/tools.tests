import test_tabs { BrowserTab, css, wait }
import ./helpers {
  ViewBox, hold, open_game, open_plank, parts_listed, press_all, runner_at, view_box,
}

with test_tabs

fn tab_to(tab: BrowserTab, label: Str) {
  for _ in 0..40 {
    if tab.is_focused(label) { return }
    tab.press("tab")
  }

  panic("Tab never got there")
}

test "Plank can be built, played and edited again by keyboard alone" {
  tab = open_game()
  tab.press("l")
  tab_to(tab, "New figure")
  press_all(tab, "enter b x x s d")
  expect parts_listed(tab) == ["Block 1 at (0, 0)", "Start at (30, 0)", "Door at (480, 0)"]
  tab.press("p")
  hold(tab, "right", 500ms)
  expect runner_at(tab).0 > 100.0
  press_all(tab, "e ctrl+z")
  expect parts_listed(tab) == ["Block 1 at (0, 0)", "Start at (30, 0)"]
}

test "the keys select, move, resize and remove each kind of part" {
  tab = open_plank()
  press_all(tab, "up left pageup")
  expect parts_listed(tab)[2] == "Door at (384, 208)"
  press_all(tab, "n right shift+up y z x shift+x pagedown")
  expect ["X", "Y", "Layer", "Wide", "High", "Deep"].map(it => tab.value(it))
    == ["1", "16", "-1", "3", "2", "2"]
  press_all(tab, "k delete shift+n backspace")
  expect parts_listed(tab) == ["Block 1 at (1, 16)", "Start at (31, 16)"]
  press_all(tab, "ctrl+z ctrl+z ctrl+z ctrl+shift+z ctrl+y")
  expect parts_listed(tab).size == 3
}

test "with nothing selected the arrows pan, and + and 0 zoom" {
  tab = open_plank()
  press_all(tab, "0 escape")
  (before, parts) = (view_box(tab), parts_listed(tab))
  press_all(tab, "right +")
  expect view_box(tab).left > before.left and view_box(tab).width < before.width
  tab.press("0")
  expect view_box(tab) == before and parts_listed(tab) == parts
}

test "the buttons zoom about the middle, and show the whole figure again" {
  tab = open_plank()
  tab.press("0")
  whole = view_box(tab)
  tab.click("Zoom in")
  expect view_box(tab) == ViewBox {
    left: whole.left + whole.width / 4.0,
    top: whole.top + whole.height / 4.0,
    width: whole.width / 2.0,
    height: whole.height / 2.0,
  }

  tab.click("Show all")
  expect view_box(tab) == whole
}

test "typing a name sets off no command" {
  tab = open_plank()
  before = tab.screen()
  tab.type("Name", "")
  name = "<b>far</b> Ж & 100% #1 hlmrpdx?"
  for character in name.chars {
    tab.press(if character == ' ' { "space" } else { "{character}" })
  }

  press_all(tab, "left right enter")
  expect tab.screen() == before.replace("Plank", name)
  expect tab.attribute("Flip", "aria-pressed") == "false"
}

test "the game's keys and its clock stay out of the workshop" {
  tab = open_plank()
  tab.press("p")
  tab.key_down("right")
  wait(200ms)
  press_all(tab, "e r m")
  wait(5s)
  expect tab.is_visible("Workshop") and tab.is_disabled("Show me")
  tab.press("p")
  wait(1s)
  expect runner_at(tab) == (30.0, 0.0) and tab.attribute("Mute", "aria-pressed") == "true"
}

test "only my own figures can be edited" {
  tab = open_game()
  tab.press("e")
  expect not tab.is_visible("Edit") and not tab.is_visible("Workshop")
}

test "the help explains the workshop and lists its keys, and begins with it there" {
  tab = open_plank()
  tab.press("?")
  expect tab.texts(css(".help h2")) == ["The workshop", "How to play"]
  expect Tool.all.all(tool => tab.has_text(css(".help"), tool.label))
  press_all(tab, "escape p ?")
  expect tab.texts(css(".help h2")) == ["How to play", "The workshop"]
}
