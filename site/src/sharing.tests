import test_tabs { BrowserTab, becomes_true, css, open_tab, wait }
import ./helpers {
  build_plank, enter, finish_first_level, follow_cues, hold, my_figures, open_game, open_plank,
  press_all, run_right, runner_at,
}
import ./rules/block { Block }
import ./rules/layout { Layout, Place, plank, plank_block }
import ./rules/levels
import ./rules/link { forged }
import ./rules/run { plank_run_of, right_for, solution_run }

with test_tabs

fn shared_link(tab: BrowserTab) -> Text {
  tab.click("Share")
  expect tab.copied() == tab.value("Link") and tab.is_visible("The link has been copied.")
  (site, some(text)) = tab.value("Link").cut('#') else panic("it has no #")
  expect site.ends_with("/")
  tab.click("Close")
  "/#{text}"
}

fn open_elsewhere(link_address: Str) -> BrowserTab {
  tab = open_tab(link_address, browser: "friend")
  tab.press("m")
  tab.set_frame_rate(10)
  tab
}

// All but the best time, which a friend doesn't have.
fn shown_results(tab: BrowserTab) -> List<Text> {
  expect becomes_true(10s, () => tab.is_visible(css(".results")))
  [time, ..] = tab.texts(css(".results dd")) else panic("no time")
  counts = if tab.is_visible("Sparks") { 3 } else { 2 }
  tab.texts(css(".results h2, .results .leaps"))
    + [time]
    + tab.texts(css(".results dd")).reversed()[..counts]
}

test "Plank's link starts it in a fresh browser, with its Show me but no record, and only once" {
  tab = open_plank()
  expect tab.is_disabled("Share")
  run_right(tab)
  expect tab.texts(css(".results button")) == ["Run it again", "Edit", "Share"]
  (results, plank_link) = (shown_results(tab), shared_link(tab))
  expect plank_link == "/#{forged(plank, right_for(175))}"

  friend = open_elsewhere(plank_link)
  expect friend.texts(css(".caption")) == ["Plank"] and friend.address() == "/"
  friend.press("h")
  expect shown_results(friend) == results and my_figures(friend) == [("Plank", "Not finished")]
  friend.visit(plank_link)
  expect runner_at(friend) == (30.0, 0.0)
  friend.close()
  expect my_figures(open_elsewhere(plank_link)) == [("Plank", "Not finished")]
}

test "README.md's example builds, finishes and shares a figure" {
  tab = open_game()
  tab.set_frame_rate(10)
  tab.press("l")
  tab.click("New figure")
  for keys in ["b x x s", "d"] {
    press_all(tab, keys)
    tab.click("Increase Back")
  }

  expect tab.is_visible("No flaws.")
  tab.press("p")
  tab.key_down("right")
  wait(1s)
  expect tab.is_visible("Flip!")
  tab.press("f")
  results = shown_results(tab)
  expect results[0] == "20 m on paper. 20 m in space."
  tab.key_up("right")
  wait(2s)
  friend = open_elsewhere(shared_link(tab))
  friend.press("h")
  expect shown_results(friend) == results
}

test "a name comes through a link as it was typed" {
  tab = open_plank()
  run_right(tab)
  tab.click(css(".results button", text: "Edit"))
  name = "<b>far</b> Ж & 100% #1"
  enter(tab, "Name", name)
  expect my_figures(open_elsewhere(shared_link(tab))) == [(name, "Not finished")]
}

test "a link starts its figure in a tab that's playing, building or showing a dialog" {
  tab = open_game()
  match each("playing", "building", "help") {
    "playing" => hold(tab, "right", 300ms)
    "building" => build_plank(tab)
    else => tab.press("?")
  }

  tab.visit("/#{forged(plank, right_for(175), name: "Board")}")
  expect tab.texts(css(".caption")) == ["Board"] and runner_at(tab) == (30.0, 0.0)
  tab.press("space")
  wait(350ms)
  expect runner_at(tab).1 > 80.0
}

test "a figure that I already have keeps the faster run, and my own record" {
  tab = open_plank()
  tab.click("Play")
  hold(tab, "down", 1s)
  hold(tab, "right", 2s)
  own = my_figures(tab)
  expect own == [("Plank", "Best 2.5 s")]
  for (offered, shown) in [(480, "2.5 s"), (240, "2.0 s"), (300, "2.0 s")] {
    tab.visit("/#{forged(plank, plank_run_of(u32(offered)))}")
    tab.press("h")
    expect shown_results(tab)[2] == shown and my_figures(tab) == own
  }

  tab.visit("/#{forged(Layout { ..plank, sparks: [Place { x: 240, y: 24 }] }, right_for(175))}")
  expect my_figures(tab) == own + [("Plank", "Not finished")]
}

test "a bad link gets a message, changes nothing that's saved, and leaves the game going" {
  sound = forged(plank, right_for(175))
  (text, reason) = each(
    (sound[..sound.size / 2], "can't be read"),
    ("%zz%ff", "can't be read"),
    (forged(plank, right_for(174)), "doesn't reach the door"),
    (forged(Layout { ..plank, sparks: [Place { x: 240, y: 300 }] }, right_for(175)), "every spark"),
    (
      forged(Layout { ..plank, blocks: [Block { ..plank_block, wide: 61 }] }, right_for(175)),
      "60 cubes",
    ),
    (
      forged(
        Layout { ..plank, blocks: [Block { ..plank_block, wide: 1_000_000_000 }] },
        right_for(175),
      ),
      "60 cubes",
    ),
    (forged(Layout { ..plank, door: none }, right_for(175)), "has a flaw"),
  )

  tab = open_game()
  finish_first_level(tab)
  build_plank(tab)
  run_right(tab)
  tab.click("Run it again")
  hold(tab, "right", 300ms)
  wait(300ms)
  (place, records) = (runner_at(tab), tab.stored(:local, "progress"))
  tab.visit("/#{text}")
  expect tab.has_text(css(".toast"), reason) and runner_at(tab) == place
  hold(tab, "right", 300ms)
  expect runner_at(tab).0 > place.0
  tab.reload()
  expect my_figures(tab) == [("Plank", "Best 1.5 s")] and tab.stored(:local, "progress") == records
}

test "a bad link's message waits for a tab that was opened in the background, until the next link" {
  tab = open_game()
  tab.hide()
  tab.visit("/#figure=")
  wait(1m)
  tab.show()
  expect tab.has_text(css(".toast"), "can't be read")
  tab.visit("/#{forged(plank, right_for(175))}")
  wait(1s)
  expect tab.count(css(".toast")) == 0
}

fn copy_underpass(tab: BrowserTab) {
  tab.click("All figures")
  tab.click("Copy The Underpass")
  enter(tab, "Name", "The Underpass")
}

test "a copy of figure 1 can be shared only with all three sparks, and has a record of its own" {
  set_time_limit(120s)
  tab = open_game()
  records = `{"records":{"The Underpass":{"ticks":1200,"sparks":1}}}`
  tab.store(:local, "progress", records)
  copy_underpass(tab)
  tab.click("Play")
  tab.set_frame_rate(20)
  wait(100ms)

  // A jump goes over the first spark.
  tab.key_down("right")
  for (key, time) in [("f", 750ms), ("space", 750ms), ("space", 950ms), ("f", 1100ms), ("f", 2s)] {
    tab.press(key)
    wait(time)
  }

  tab.key_up("right")
  expect tab.is_visible("2 of 3") and tab.is_visible("Best") and tab.is_disabled("Share")
  expect tab.has_text(css(".results"), "need a run")

  // With a frame for each tick, the keys make just the moves that Show me does.
  tab.set_frame_rate(120)
  tab.click("Run it again")
  wait(100ms)
  moves = solution_run(levels.all[0])
  follow_cues(tab, levels.all[0].solution)
  expect shown_results(tab)
    == ["52 m on paper. 87 m in space.", "1 leap through depth", "3.6 s", "0", "3", "3 of 3"]
  tab.set_frame_rate(10)
  wait(2s)
  expect link.read(shared_link(tab)[2..]).run == moves and moves.ticks() == 436

  tab.press("l")
  tab.click("Delete The Underpass")
  tab.click(css(".confirm button", text: "Delete"))
  expect tab.texts(css(".plate small"))[0] == "Best 10.0 s"
    and tab.stored(:local, "progress") == records
}

// Notes each new place or time that's drawn, until the runner leaves by the door.
fn watch(tab: BrowserTab, edit seen: List<Text>, time: Duration) {
  for _ in 0..time.ms() / 4 {
    if tab.count(css(".runner")) == 0 { return }
    (x, y) = runner_at(tab)
    now = "{x} {y} at {tab.texts(css("[role=timer]"))[0]}"
    if seen.last() != now { seen.push(now) }
    wait(4ms)
  }
}

test "a link's Show me follows a run with early and double flips, a pause and a fall, tick for tick" {
  set_time_limit(120s)
  tab = open_plank()
  tab.click("Add spark")
  for (label, value) in [("X", "300"), ("Y", "24")] { enter(tab, label, value) }
  tab.set_frame_rate(120)
  tab.click("Play")
  tab.press("f")
  wait(200ms)

  // It runs off the left end, pauses in the air, comes back, jumps, and then runs to the door.
  var places = List<Text>()
  for (keys, held, time) in [
    ("", "left", 320ms),
    ("f f", "left", 200ms),
    ("?", "down", 1s),
    ("space", "down", 800ms),
    ("f", "right", 2s),
  ] {
    for key in keys.words() { tab.press(key) }
    if keys == "?" {
      wait(3s)
      tab.click("Close")
    }

    tab.key_down(held)
    watch(tab, edit places, time)
    tab.key_up(held)
  }

  results = shown_results(tab)
  expect results[3..] == ["1", "4", "1 of 1"]
  tab.set_frame_rate(10)
  wait(2s)
  friend = open_elsewhere(shared_link(tab))
  friend.set_frame_rate(120)
  wait(200ms)
  friend.press("h")
  var shown = List<Text>()
  watch(friend, edit shown, 5s)
  expect places.size > 300 and shown == places and shown_results(friend) == results
}

// An earlier version of the page wrote this. Links like it are out there, so never write it afresh.
const old_link = "/#figure=g98wB2Q-tkRPdXJzgU7YpAWuAORc232LrfiyAAEBAAAAABh3AAABAAEBAAAAGK4BAIT0YWqK3JbOt4RjSG5WQ3QWegAAAAChAout-LIYlhgYhGNIblZDdBZ6AAADAKEGhhXJOlBHIISLrfiyAQMAAQAA"

test "a link that's already out there opens, plays as it did, and is shared as the same text" {
  tab = open_elsewhere(old_link)
  expect tab.texts(css(".caption")) == ["Ours"]
  expect link.read(old_link[2..]).layout == Layout { ..plank, sparks: [Place { x: 150, y: 24 }] }
  tab.press("h")
  expect shown_results(tab)
    == ["26 m on paper. 26 m in space.", "0 leaps through depth", "2.5 s", "0", "1", "1 of 1"]
  tab.press("e")
  expect shared_link(tab) == old_link
}
