import test_tabs { becomes_true, css, wait }
import ../helpers { build_plank, finish_first_level, hold, open_game, runner_at }

with test_tabs

test "a finished level is remembered, and the next visit starts at the one after it" {
  tab = open_game()
  finish_first_level(tab)
  tab.reload()
  expect tab.texts(css(".caption")) == ["Fig. 2. Down Is Toward You"]
  tab.click("All figures")
  expect tab.texts(css(".plate small")) == ["Best 3.6 s"] + List<Text>.filled(7, "Not finished")
  expect tab.attribute(css(".plate .sparks"), "aria-label") == "3 of 3 sparks"
}

test "a slower run adds its sparks to the record, and leaves the best time" {
  tab = open_game()
  tab.store(:local, "progress", `{"records":{"The Underpass":{"ticks":240,"sparks":1}}}`)
  finish_first_level(tab)
  expect tab.texts(css(".results dd"))[..2] == ["3.6 s", "2.0 s"]
  tab.press("l")
  expect tab.texts(css(".plate small"))[0] == "Best 2.0 s"
  expect tab.attribute(css(".plate .sparks"), "aria-label") == "3 of 3 sparks"
}

test "the game can be played when its storage is damaged and full" {
  tab = open_game()
  tab.store(:local, "progress", "nonsense")
  tab.set_storage_full(true)
  tab.reload()
  finish_first_level(tab)
  expect tab.is_visible("Next figure")
}

test "a late jump doesn't skip the results, and Enter goes on once they've shown" {
  tab = open_game()
  finish_first_level(tab)
  tab.press("space")
  wait(2s)
  expect tab.texts(css(".caption")) == ["Fig. 1. The Underpass"]
  tab.press("enter")
  expect tab.texts(css(".caption")) == ["Fig. 2. Down Is Toward You"]
}

test "after a button or a dialog has been used, the space bar still jumps" {
  tab = open_game()
  tab.click("All figures")
  tab.click(css(".name", text: "Fig. 5. Slalom"))
  match each("pick", "restart", "help") {
    "restart" => tab.click("Start over")
    "help" => {
      tab.click("How to play")
      tab.press("escape")
    }
    else => {}
  }

  tab.press("space")
  wait(350ms)
  expect runner_at(tab).0 == 30.0 and runner_at(tab).1 > 80.0
}

test "a dialog stops the runner and the clock, even in midair" {
  tab = open_game()
  tab.press("space")
  wait(200ms)
  tab.press("?")
  paused_at = runner_at(tab)
  wait(5s)
  expect runner_at(tab) == paused_at and tab.texts(css("[role=timer]")) == ["0.2 s"]
  tab.click("Close")
  wait(1s)
  expect runner_at(tab) == (94.0, 48.0) and tab.texts(css("[role=timer]")) == ["1.2 s"]
}

test "R starts over, with the clock and the sparks put back" {
  tab = open_game()
  tab.press("f")
  hold(tab, "right", 1200ms)
  expect tab.attribute(css(".sparks"), "aria-label") == "1 of 3 sparks"
  expect tab.count(css(".lit")) == 1 and tab.count(css(".spark.found")) == 1
  tab.press("r")
  wait(1s)
  expect runner_at(tab) == (94.0, 48.0) and tab.texts(css("[role=timer]")) == ["0.0 s"]
  expect tab.count(css(".lit")) == 0 and tab.count(css(".spark.found")) == 0
}

test "no button of the results can be pressed until the scaffold has begun to turn" {
  tab = open_game()
  tab.set_frame_rate(20)
  if each(false, true) { tab.press("h") } else { finish_first_level(tab) }
  expect becomes_true(5s, () => tab.is_visible(css(".solid")))
  wait(1s)
  labels = tab.texts(css(".results button"))
  expect labels != [] and labels.all(label => tab.is_disabled(label))
  wait(600ms)
  expect labels.all(label => tab.is_enabled(label))
}

test "a figure with no sparks says nothing of them in its heading, its results or its entry" {
  tab = open_game()
  expect tab.count(css(".heading .sparks")) == 1
  finish_first_level(tab)
  expect tab.texts(css(".results dt")) == ["Time", "Best", "Sparks", "Flips", "Falls"]
  expect tab.is_visible("3 of 3")

  build_plank(tab)
  tab.click("Play")
  expect tab.count(css(".heading .sparks")) == 0 and tab.texts(css("[role=timer]")) == ["0.0 s"]
  expect tab.attribute("Show me", "data-tip")
    == "Show me and Share need a run. Reach the door in two minutes or less."
  hold(tab, "right", 2s)
  expect tab.texts(css(".results dt")) == ["Time", "Best", "Flips", "Falls"]
  expect tab.texts(css(".results dd")) == ["1.5 s", "1.5 s", "0", "0"]
  tab.press("l")
  expect tab.texts(css(".mine small")) == ["Best 1.5 s"] and tab.count(css(".mine .sparks")) == 0
  expect tab.count(css(".plate .sparks")) == 1
}
