import test_tabs { css, wait }
import ./helpers { finish_first_level, open_game, runner_at }

with test_tabs

test "Show me plays each level to its exit, and sets no record" {
  tab = open_game()
  tab.set_frame_rate(10)
  for number in 1..=levels.all.size {
    tab.press("l")
    tab.click(css(".plate:nth-child({number})"))
    tab.click("Show me")
    wait(13s)
    expect tab.is_visible("Your turn") and tab.is_visible("3 of 3")
  }

  tab.press("l")
  expect tab.texts(css(".plate small")) == List<Text>.filled(8, "Not finished")
}

test "a move during Show me starts the level over, so the player can't finish its run" {
  tab = open_game()
  tab.press("h")
  wait(3s)
  expect runner_at(tab).0 > 900.0 and tab.is_visible(css(".showing"))
  tab.press("down")
  expect runner_at(tab) == (94.0, 48.0) and not tab.is_visible(css(".showing"))
}

test "after Show me, the player's own run counts" {
  tab = open_game()
  tab.click("Show me")
  wait(5s)
  tab.click("Your turn")
  finish_first_level(tab)
  expect tab.is_visible("Best") and tab.is_visible("Next figure")
}
