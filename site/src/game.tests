import test_tabs { css, wait }
import ./helpers {
  choose, figures_listed, finish_first_level, follow_cues, hold, open_game, runner_at,
}

with test_tabs

test "Show me plays each level to its door, and sets no record" {
  tab = open_game()
  tab.set_frame_rate(10)
  for number in 1..=levels.all.size {
    choose(tab, number)
    tab.click("Show me")
    wait(13s)
    expect tab.is_visible("Your turn") and tab.is_visible("3 of 3")
  }

  expect figures_listed(tab).map(it => it.1) == List<Text>.filled(8, "Not finished")
}

test "after Show me, the player's own run counts" {
  tab = open_game()
  tab.click("Show me")
  wait(6s)
  tab.click("Your turn")
  finish_first_level(tab)
  expect tab.is_visible("Best") and tab.is_visible("Next figure")
}

test "the last level can be played from the keyboard, and leads to the records" {
  set_time_limit(120s)
  tab = open_game()
  choose(tab, 8)
  follow_cues(tab, levels.all[7].solution)
  tab.set_frame_rate(10)
  wait(1500ms)
  tab.click("The end. See your records")
  expect tab.texts(css(".plate small"))[7].starts_with("Best 11.")
}

test "the results count a fall, and the flips from before it" {
  tab = open_game()
  tab.press("f")
  hold(tab, "right", 2s)
  wait(2s)
  follow_cues(tab, [:right_to(515), :jump, :right_to(790), :flip, :right_to(1204), :flip])

  // The last flip was pressed after the door, and so doesn't count.
  expect tab.texts(css(".results dd"))[2..] == ["3 of 3", "2", "1"]
}

test "opening a dialog lets go of the keys" {
  tab = open_game()
  tab.key_down("right")
  tab.press("l")
  tab.click("Close")
  wait(1s)
  expect runner_at(tab) == (94.0, 48.0)
}
