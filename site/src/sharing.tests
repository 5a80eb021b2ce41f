import test_tabs { BrowserTab, becomes_true, css, open_tab, wait }
import ./helpers { build_plank, enter, finish_first_level, hold, open_game, run_right, runner_at }
import ./rules/block { Block }
import ./rules/layout { Layout, Place, plank, plank_block }
import ./rules/link { forged }
import ./rules/run { plank_run_of, right_for }

with test_tabs

fn shared_link(tab: BrowserTab) -> Text {
  tab.click("Share")
  expect tab.copied() == tab.value("Link") and tab.is_visible("The link has been copied.")
  (site, some(text)) = tab.value("Link").cut('#') else panic("it has no #")
  expect site.ends_with("/")
  tab.click("Close")
  "/#{text}"
}

fn open_elsewhere(link_address: Str) -> BrowserTab {
  tab = open_tab(link_address, browser: "friend")
  tab.press("m")
  tab.set_frame_rate(10)
  tab
}

// Each of my figures' names and records.
fn my_figures(tab: BrowserTab) -> List<Text> {
  tab.click("All figures")
  lines = tab.texts(css(".mine .name, .mine small"))
  tab.click("Close")
  lines
}

fn shown_results(tab: BrowserTab) -> List<Text> {
  expect becomes_true(10s, () => tab.is_visible(css(".results")))
  [time, ..] = tab.texts(css(".results dd")) else panic("no time")
  tab.texts(css(".results h2, .results .leaps"))
    + [time]
    + tab.texts(css(".results dd")).reversed()[..3]
}

test "Plank's link starts it in a fresh browser, with its Show me but no record, and only once" {
  tab = open_game()
  build_plank(tab)
  expect tab.is_disabled("Share")
  run_right(tab)
  expect tab.texts(css(".results button")) == ["Run it again", "Edit", "Share"]
  (results, plank_link) = (shown_results(tab), shared_link(tab))
  expect plank_link == "/#{forged(plank, right_for(175))}"

  friend = open_elsewhere(plank_link)
  expect friend.texts(css(".caption")) == ["Plank"] and friend.address() == "/"
  friend.press("h")
  expect shown_results(friend) == results and my_figures(friend) == ["Plank", "Not finished"]
  friend.visit(plank_link)
  expect runner_at(friend) == (30.0, 0.0)
  friend.close()
  expect my_figures(open_elsewhere(plank_link)) == ["Plank", "Not finished"]
}

test "a name comes through a link as it was typed" {
  tab = open_game()
  build_plank(tab)
  run_right(tab)
  tab.click(css(".results button", text: "Edit"))
  name = "<b>far</b> Ж & 100% #1"
  enter(tab, "Name", name)
  expect my_figures(open_elsewhere(shared_link(tab))) == [name, "Not finished"]
}

test "a link starts its figure in a tab that's playing, building or showing a dialog" {
  tab = open_game()
  match each("playing", "building", "help") {
    "playing" => hold(tab, "right", 300ms)
    "building" => build_plank(tab)
    else => tab.press("?")
  }

  tab.visit("/#{forged(plank, right_for(175), name: "Board")}")
  expect tab.texts(css(".caption")) == ["Board"] and runner_at(tab) == (30.0, 0.0)
  tab.press("space")
  wait(350ms)
  expect runner_at(tab).1 > 80.0
}

test "a figure that I already have keeps the faster run, and my own record" {
  tab = open_game()
  build_plank(tab)
  tab.click("Play")
  hold(tab, "down", 1s)
  hold(tab, "right", 2s)
  own = my_figures(tab)
  expect own == ["Plank", "Best 2.5 s"]
  for (offered, shown) in [(480, "2.5 s"), (240, "2.0 s"), (300, "2.0 s")] {
    tab.visit("/#{forged(plank, plank_run_of(u32(offered)))}")
    tab.press("h")
    expect shown_results(tab)[2] == shown and my_figures(tab) == own
  }

  tab.visit("/#{forged(Layout { ..plank, sparks: [Place { x: 240, y: 24 }] }, right_for(175))}")
  expect my_figures(tab) == own + ["Plank", "Not finished"]
}

test "a bad link gets a message, changes nothing that's saved, and leaves the game going" {
  sound = forged(plank, right_for(175))
  (text, reason) = each(
    (sound[..sound.size / 2], "can't be read"),
    ("%zz%ff", "can't be read"),
    (forged(plank, right_for(174)), "doesn't reach the door"),
    (forged(Layout { ..plank, sparks: [Place { x: 240, y: 300 }] }, right_for(175)), "every spark"),
    (
      forged(Layout { ..plank, blocks: [Block { ..plank_block, wide: 61 }] }, right_for(175)),
      "60 cubes",
    ),
    (
      forged(
        Layout { ..plank, blocks: [Block { ..plank_block, wide: 1_000_000_000 }] },
        right_for(175),
      ),
      "60 cubes",
    ),
    (forged(Layout { ..plank, door: none }, right_for(175)), "has a flaw"),
  )

  tab = open_game()
  finish_first_level(tab)
  build_plank(tab)
  run_right(tab)
  tab.click("Run it again")
  hold(tab, "right", 300ms)
  wait(300ms)
  (place, records) = (runner_at(tab), tab.stored(:local, "progress"))
  tab.visit("/#{text}")
  expect tab.has_text(css(".toast"), reason) and runner_at(tab) == place
  hold(tab, "right", 300ms)
  expect runner_at(tab).0 > place.0
  tab.reload()
  expect my_figures(tab) == ["Plank", "Best 1.5 s"] and tab.stored(:local, "progress") == records
}

test "a bad link's message waits for a tab that was opened in the background, until the next link" {
  tab = open_game()
  tab.hide()
  tab.visit("/#figure=")
  wait(1m)
  tab.show()
  expect tab.has_text(css(".toast"), "can't be read")
  tab.visit("/#{forged(plank, right_for(175))}")
  wait(1s)
  expect tab.count(css(".toast")) == 0
}
