import test_tabs { BrowserTab, becomes_true, css, wait }
import ./helpers { choose, finish_first_level, hold, open_game, runner_at }

with test_tabs

test "Show me plays each level to its door, and sets no record" {
  tab = open_game()
  tab.set_frame_rate(10)
  for number in 1..=levels.all.size {
    choose(tab, number)
    tab.click("Show me")
    wait(13s)
    expect tab.is_visible("Your turn") and tab.is_visible("3 of 3")
  }

  tab.press("l")
  expect tab.texts(css(".plate small")) == List<Text>.filled(8, "Not finished")
}

test "after Show me, the player's own run counts" {
  tab = open_game()
  tab.click("Show me")
  wait(6s)
  tab.click("Your turn")
  finish_first_level(tab)
  expect tab.is_visible("Best") and tab.is_visible("Next figure")
}

// Holds a key until the runner has got somewhere, or has left by the door.
fn hold_until(tab: BrowserTab, key: Str, has_arrived: fn((F64, F64)) -> Bool) {
  tab.key_down(key)
  expect becomes_true(5s, () => tab.count(css(".runner")) == 0 or has_arrived(runner_at(tab)))
  tab.key_up(key)
}

test "the last level can be played from the keyboard, and leads to the records" {
  set_time_limit(120s)
  tab = open_game()
  choose(tab, 8)
  for cue in levels.all[7].solution {
    match cue {
      :right_to(x) => hold_until(tab, "right", at => at.0 >= F64(x))
      :left_to(x) => hold_until(tab, "left", at => at.0 <= F64(x))
      :up_to(y) => hold_until(tab, "up", at => at.1 >= F64(y))
      :jump => tab.press("space")
      :flip => tab.press("f")
    }
  }

  tab.set_frame_rate(10)
  wait(1500ms)
  tab.click("The end. See your records")
  expect tab.texts(css(".plate small"))[7].starts_with("Best 11.")
}

test "the results count a fall, and the flips from before it" {
  tab = open_game()
  tab.press("f")
  hold(tab, "right", 2s)
  wait(2s)
  for (x, key) in [(515.0, "space"), (790.0, "f"), (1204.0, "f")] {
    hold_until(tab, "right", at => at.0 >= x)
    tab.press(key)
  }

  // The last flip was pressed after the door, and so doesn't count.
  expect tab.texts(css(".results dd"))[2..] == ["3 of 3", "2", "1"]
}

test "opening a dialog lets go of the keys" {
  tab = open_game()
  tab.key_down("right")
  tab.press("l")
  tab.click("Close")
  wait(1s)
  expect runner_at(tab) == (94.0, 48.0)
}
