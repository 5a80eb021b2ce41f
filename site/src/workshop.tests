import test_tabs { BrowserTab, css, open_tab, wait }
import ./helpers {
  enter, hold, my_figures, open_game, open_new_figure, open_plank, parts_listed, press_all,
  run_right, runner_at,
}

with test_tabs

const plank_parts: List<Text> = ["Block 1 at (0, 0)", "Start at (30, 0)", "Door at (480, 0)"]

fn flaws_named(tab: BrowserTab) -> List<Text> { tab.texts(css(".flaws li")) }

fn refusal_shown(tab: BrowserTab) -> Text { tab.texts(css(".refusal")).join("") }

fn put_at(tab: BrowserTab, x: Int, y: Int) {
  enter(tab, "X", "{x}")
  enter(tab, "Y", "{y}")
}

fn reopen(tab: BrowserTab, name: Str) {
  tab.click("All figures")
  tab.click("Edit {name}")
}

test "a new figure has no start and no door, and can't be played" {
  tab = open_game()
  tab.press("l")
  tab.click("New figure")
  expect flaws_named(tab) == ["There's no start.", "There's no door."]
  expect tab.count(css(".lacking")) == 2 and tab.is_disabled("Play")
  tab.click("Place door")
  expect refusal_shown(tab) == "The door has to be at one of a block's corners."
}

// Plank's block and a cube at its end, with a door and a start that were put there by their flaws.
fn open_mended_figure() -> BrowserTab {
  tab = open_new_figure()
  press_all(tab, "b x x b")
  expect parts_listed(tab) == ["Block 1 at (0, 0)", "Block 2 at (480, 0)"]
  tab.press("escape")
  tab.click("There's no door.")
  tab.click("There's no start.")
  tab
}

test "a click on a missing door or start puts it on the last block or the first" {
  tab = open_mended_figure()
  expect parts_listed(tab)[2..] == ["Start at (30, 0)", "Door at (640, 0)"]
  expect flaws_named(tab) == [] and tab.is_visible("No flaws.")
}

test "the door goes to another block by its number, but not to one that isn't there" {
  tab = open_mended_figure()
  tab.type("Selected", "Door at (640, 0)")
  expect tab.value("Block") == "2"
  enter(tab, "Block", "1")
  expect parts_listed(tab)[3] == "Door at (0, 0)" and refusal_shown(tab) == ""
  enter(tab, "Block", "3")
  expect refusal_shown(tab) == "The door has to be at one of a block's corners."
  expect parts_listed(tab)[3] == "Door at (0, 0)" and tab.value("Block") == "1"
}

test "Escape enters a name and gives the keys back, and a reload loses one that wasn't entered" {
  tab = open_new_figure()
  press_all(tab, "b x x s d")
  tab.type("Name", "Bridge")
  press_all(tab, "escape k")
  expect parts_listed(tab)[..3] == plank_parts and parts_listed(tab)[3].starts_with("Spark 1")
  tab.type("Name", "Other")
  tab.reload()
  expect my_figures(tab) == [("Bridge", "Not finished")]
}

test "a key that can't be used says why, and the next change clears that" {
  tab = open_new_figure()
  for (key, reason) in [
    ("ctrl+z", "There's nothing to undo."),
    ("p", "A figure with a flaw can't be played."),
    ("b", ""),
    ("shift+y", "A block is at least 1 cube wide, high and deep."),
  ] {
    tab.press(key)
    expect refusal_shown(tab) == reason
  }

  expect parts_listed(tab) == ["Block 1 at (0, 0)"] and tab.value("High") == "1"
}

test "Plank can be built and played, and then has a run" {
  tab = open_plank()
  expect parts_listed(tab) == plank_parts and tab.is_visible("No flaws.")
  expect tab.is_disabled("Show me") and tab.has_text(css(".verdict"), "need a run")
  run_right(tab)
  expect tab.texts(css(".results h2")) == ["20 m on paper. 20 m in space."]
  expect tab.is_visible("0 leaps through depth")
  reopen(tab, "Plank")
  expect tab.is_enabled("Show me") and not tab.has_text(css(".verdict"), "need a run")
}

test "a cube that touches Plank is a flaw, which is marked and kept but can't be played" {
  tab = open_plank()
  tab.click("Add block")
  put_at(tab, 80, 0)
  for layer in [2, 1, 0, -2, -1] {
    enter(tab, "Layer", "{layer}")
    expect flaws_named(tab).size == if layer.abs() <= 1 { 1 } else { 0 }
    expect tab.count(css(".flaw")) == flaws_named(tab).size
  }

  expect (tab.attribute(css(".flaw"), "d") else "").contains("M160 -48h")
  tab.reload()
  expect my_figures(tab) == [("Plank", "Has a flaw to mend")]
  tab.press("l")
  tab.click(css(".mine .name"))
  expect tab.is_disabled("Play") and flaws_named(tab)[0].starts_with("Two beams touch")
  tab.type("Selected", "Block 2 at (80, 0)")
  tab.click("Decrease Layer")
  tab.click("Play")
  hold(tab, "right", 1s)
  expect runner_at(tab) == (68.0, 0.0)
}

test "a spark at the doorway is a flaw, and so is a door that has gone until Undo" {
  tab = open_plank()
  tab.click("Add spark")
  for (x, y, is_flaw) in [(420, 24, true), (419, 24, false), (480, 106, true), (480, 107, false)] {
    put_at(tab, x, y)
    expect flaws_named(tab).join("")
      == if is_flaw { "Spark 1 can be found from the doorway." } else { "" }
    expect tab.is_visible(css(".doorway")) == is_flaw
    if is_flaw {
      expect tab.attribute(css(".doorway"), "d") == "M-60 42H60V-106H-60Z"
    }
  }

  tab.type("Selected", "Block 1 at (0, 0)")
  tab.click("Decrease Wide")
  expect flaws_named(tab) == ["There's no door."] and tab.count(css(".door")) == 0
  tab.click("Undo")
  expect flaws_named(tab) == [] and tab.attribute(css(".door"), "transform") == "translate(480 0)"
}

test "a flip and a new name keep the run and the record, and a move takes them until Undo" {
  tab = open_plank()
  run_right(tab)
  reopen(tab, "Plank")
  sheets = tab.count(css(".wires.in_front"))
  tab.click("Flip")
  expect (sheets, tab.count(css(".wires.in_front"))) == (0, 1)
  name = "<b>far</b> Ж & 100% #1"
  enter(tab, "Name", name)
  expect tab.is_enabled("Show me") and my_figures(tab) == [(name, "Best 1.5 s")]

  tab.type("Selected", "Block 1 at (0, 0)")
  tab.click("Increase X")
  expect parts_listed(tab)[2] == "Door at (481, 0)"
  expect tab.is_disabled("Show me") and my_figures(tab) == [(name, "Not finished")]
  tab.click("Undo")
  tab.reload()
  reopen(tab, name)
  expect parts_listed(tab) == plank_parts
  expect tab.is_enabled("Show me") and my_figures(tab) == [(name, "Best 1.5 s")]
}

test "Undo and Redo cover every change, across a trial run" {
  tab = open_plank()
  run_right(tab)
  reopen(tab, "Plank")
  for _ in 0..5 { tab.click("Undo") }
  expect tab.is_disabled("Undo") and parts_listed(tab) == [] and tab.value("Name") == "Untitled"
  for _ in 0..5 { tab.click("Redo") }
  expect tab.is_disabled("Redo") and parts_listed(tab) == plank_parts
  expect tab.is_enabled("Show me")
}

test "a figure of 60 cubes can be edited, played and revealed, and no limit can be passed" {
  set_time_limit(120s)
  tab = open_plank()
  tab.type("Selected", "Block 1 at (0, 0)")
  for (label, value) in [("Wide", "10"), ("High", "3"), ("Deep", "2")] { enter(tab, label, value) }
  for (label, value, reason) in [
    ("Layer", "21", "Layers go from -20 to 20."),
    ("X", "5001", "Places go from -5,000 to 5,000 each way."),
    ("Wide", "1000000000", "A figure has at most 60 cubes."),
  ] {
    before = tab.value(label)
    enter(tab, label, value)
    expect refusal_shown(tab) == reason and tab.value(label) == before
  }

  enter(tab, "Name", "x".repeat(41))
  expect tab.is_visible("A name has 1 to 40 characters.") and tab.value("Name") == "Plank"
  tab.click("Add block")
  expect refusal_shown(tab) == "A figure has at most 60 cubes."
  for _ in 0..4 { tab.click("Add spark") }
  expect refusal_shown(tab) == "A figure has at most 3 sparks." and parts_listed(tab).size == 6
  run_right(tab)
  expect tab.is_visible(css(".solid")) and tab.is_visible("0 of 3")
}

test "the reason for a refusal outlasts the click that entered the change" {
  tab = open_plank()
  tab.type("Across", "4")
  tab.click("Place start")
  expect refusal_shown(tab) == "The door has to be at one of a block's corners."
  wait(7s)
  expect refusal_shown(tab) == ""
  tab.type("Name", "")
  tab.click("Play")
  expect tab.is_visible("A name has 1 to 40 characters.")
    and tab.texts(css(".caption")) == ["Plank"]
}

test "a refused name is told in a toast, and takes the place of an earlier refusal" {
  tab = open_plank()
  enter(tab, "Across", "4")
  expect refusal_shown(tab) == "The door has to be at one of a block's corners."
  enter(tab, "Name", "")
  expect refusal_shown(tab) == "" and tab.has_text(css(".toast"), "A name has 1 to 40 characters.")
}

test "the workshop says when a change couldn't be kept, and keeps it once it can" {
  tab = open_plank()
  expect tab.has_text(css(".tally"), "Kept in this browser.")
  tab.set_storage_full(true)
  tab.click("Add spark")
  expect tab.has_text(css(".tally"), "couldn't be kept")
  tab.set_storage_full(false)
  tab.click("Add spark")
  expect tab.has_text(css(".tally"), "Kept in this browser.")
}

fn open_second_tab() -> BrowserTab {
  other = open_tab("/")
  other.set_frame_rate(10)
  other
}

test "two tabs that work on two figures at once lose neither" {
  tab = open_plank()
  other = open_second_tab()
  other.click("All figures")
  other.click("Copy Plank")
  for _ in 0..3 {
    tab.click("Add spark")
    other.click("Add block")
  }

  other.reload()
  reopen(other, "Plank")
  expect parts_listed(other).size == 6 and parts_listed(other)[..3] == plank_parts
  reopen(tab, "Copy of Plank")
  expect parts_listed(tab).count(it => it.starts_with("Block")) == 4 and parts_listed(tab).size == 6
  expect tab.is_disabled("Undo")
}

test "another tab's change is a step that Undo takes back, and its deletion closes the workshop" {
  tab = open_plank()
  other = open_second_tab()
  reopen(other, "Plank")
  other.click("Add spark")
  expect parts_listed(tab).size == 4
  tab.click("Undo")
  expect parts_listed(tab) == plank_parts and parts_listed(other) == plank_parts

  other.click("All figures")
  other.click("Delete Plank")
  other.click(css(".confirm button", text: "Delete"))
  expect tab.is_visible("That figure has been deleted.") and my_figures(tab) == []
}

test "a run doesn't count if another tab changes or deletes the figure while it's being made" {
  tab = open_plank()
  tab.set_frame_rate(10)
  tab.click("Play")
  hold(tab, "right", 500ms)
  other = open_second_tab()
  is_deleted = each(false, true)
  if is_deleted {
    other.click("All figures")
    other.click("Delete Plank")
    other.click(css(".confirm button", text: "Delete"))
  } else {
    reopen(other, "Plank")
    other.click("Add spark")
  }

  hold(tab, "right", 3s)
  expect tab.is_visible(css(".results")) and tab.is_disabled("Share")
  expect my_figures(tab) == if is_deleted { [] } else { [("Plank", "Not finished")] }
}

test "random clicks and keys never break the workshop" {
  set_time_limit(120s)
  tab = open_plank()
  tab.set_frame_rate(10)
  tab.run_random_steps(40)
}
