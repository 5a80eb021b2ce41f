import test_tabs { BrowserTab, css, wait }
import ./helpers { figures_listed, finish_first_level, open_game, runner_at }

with test_tabs

const mine = css(".mine .name")

fn copy_first(tab: BrowserTab) {
  tab.press("l")
  tab.click("Copy The Underpass")
  tab.click("All figures")
}

test "a copy is listed after the eight, without its hints or its record, and outlasts a reload" {
  tab = open_game()
  expect tab.count(css(".note")) == 4
  finish_first_level(tab)
  copy_first(tab)
  tab.reload()
  tab.press("l")
  expect tab.texts(css(".plate .name"))[8..] == ["Copy of The Underpass"]
  expect figures_listed(tab).map(it => it.1)
    == ["Best 3.6 s"] + List<Text>.filled(8, "Not finished")
  tab.click(mine)
  expect tab.texts(css(".caption")) == ["Copy of The Underpass"]
  expect runner_at(tab) == (94.0, 48.0) and tab.count(css(".note")) == 0
}

test "Show me says why it's unavailable, until a run has been made" {
  tab = open_game()
  copy_first(tab)
  tab.click(mine)
  expect tab.is_disabled("Show me")
  tab.press("h")
  expect tab.has_text(css(".toast"), "need a run") and not tab.is_visible(css(".showing"))
  expect tab.has_text(css(".toast"), "with every spark")
  finish_first_level(tab)
  results = tab.texts(css(".results h2")) + tab.texts(css(".results dd"))
  tab.click("Show me")
  wait(6s)
  expect tab.is_visible("Your turn")
  expect tab.texts(css(".results h2")) + tab.texts(css(".results dd")) == results
}

test "two figures of one name have their own records" {
  tab = open_game()
  copy_first(tab)
  tab.click("Copy The Underpass")
  tab.click("Play")
  finish_first_level(tab)
  tab.press("l")
  expect figures_listed(tab).map(it => it.1)
    == List<Text>.filled(9, "Not finished") + ["Best 3.6 s"]
  expect tab.stored(:local, "progress") is none
}

test "a figure is deleted only after a question, and the game moves on from it" {
  tab = open_game()
  copy_first(tab)
  tab.click(mine)
  tab.press("l")
  tab.click("Delete Copy of The Underpass")
  tab.click("Cancel")
  expect tab.count(mine) == 1
  tab.click("Delete Copy of The Underpass")
  tab.click(css(".confirm button", text: "Delete"))
  expect tab.count(mine) == 0 and tab.is_visible("My figures")
  expect tab.texts(css(".caption")) == ["Fig. 1. The Underpass"]
  tab.reload()
  tab.press("l")
  expect tab.count(mine) == 0
}

test "the page says so if a figure couldn't be kept" {
  tab = open_game()
  tab.set_storage_full(true)
  copy_first(tab)
  expect tab.screen().contains("couldn't be saved") and tab.count(mine) == 1
}
