import test_tabs { open_tab }
import ./helpers { finish_first_level }

with test_tabs

test "muting lasts through a reload, and M undoes it" {
  tab = open_tab("/")
  tab.click("Mute")
  tab.reload()
  expect tab.attribute("Mute", "aria-pressed") == "true"
  tab.press("m")
  expect tab.attribute("Mute", "aria-pressed") == "false"
}

test "a level can be played with the sound on" {
  set_time_limit(120s)
  tab = open_tab("/")
  finish_first_level(tab)
  expect tab.is_visible("Next figure") and tab.browser_messages() == []
}
