// Taking over from Show me. Ticks count from its start.
import test_tabs { BrowserTab, css, wait }
import ./helpers {
  choose, finish_first_level, follow_cues, hold, my_figures, open_game, open_touch_screen,
  runner_at, view_box,
}
import ./rules/layout { plank }
import ./rules/link { forged }
import ./rules/pilot { Cue }
import ./rules/run { plank_run_of, right_for }

with test_tabs

const showing = css(".showing")
const no_record = "Show me played part of this, so it sets no record."

// The rest of figure 1, from the rail before its gap.
const over_the_gap: List<Cue> = [
  :right_to(520), :jump, :right_to(800), :flip, :right_to(1120), :flip, :right_to(1204),
]

fn wait_ticks(count: Int) { wait(1s * count / 120) }

// From here on each frame is one tick, and a wait ends halfway between two of them.
fn show_for(tab: BrowserTab, ticks: Int) {
  tab.set_frame_rate(120)
  wait(104ms)
  tab.click("Show me")
  wait_ticks(ticks)
}

fn clock(tab: BrowserTab) -> Text { tab.texts(css("[role=timer]"))[0] }

// The sparks and the clock, as the heading has them.
fn score(tab: BrowserTab) -> (Text, Text) {
  (tab.attribute(css(".sparks"), "aria-label") else "", clock(tab))
}

fn is_flipped(tab: BrowserTab) -> Bool { tab.texts(css("h1 .near")) == ["Far"] }

fn results(tab: BrowserTab) -> List<Text> { tab.texts(css(".results dd")) }

test "a flip takes over, and the runner coasts to a stop" {
  tab = open_game()
  show_for(tab, 60)
  expect tab.texts(showing) == ["Here's one way through. Move to take over."] and is_flipped(tab)
  tab.press("f")
  expect runner_at(tab) == (226.5, 48.0) and score(tab) == ("0 of 3 sparks", "0.5 s")
  expect not is_flipped(tab) and not tab.is_visible(showing)
  for time in ["1.0 s", "1.5 s"] {
    wait(500ms)
    expect runner_at(tab) == (240.25, 48.0) and clock(tab) == time
  }

  // That made two flips, and it takes three more to finish.
  tab.press("f")
  follow_cues(tab, over_the_gap)
  expect results(tab)[1..] == ["3 of 3", "5", "0"]
}

test "taking over in the air lands the jump, and Show me's next flip never comes" {
  tab = open_game()
  show_for(tab, 180)
  tab.key_down("right")
  wait_ticks(21)
  expect score(tab).0 == "1 of 3 sparks"
  wait_ticks(1)
  expect score(tab).0 == "2 of 3 sparks"
  wait_ticks(55)
  expect runner_at(tab).1 > 60.0
  wait_ticks(1)
  expect runner_at(tab) == (721.5, 60.0)
  wait_ticks(53)
  expect not tab.is_visible("Flip!")
  wait_ticks(1)
  expect runner_at(tab) == (856.0, 60.0) and tab.is_visible("Flip!")

  // Show me plays from the start again, though right is still held.
  tab.click("Show me")
  expect runner_at(tab) == (94.0, 48.0)
  wait_ticks(435)
  expect_last_tick_of_first_show(tab)
}

fn expect_last_tick_of_first_show(tab: BrowserTab) {
  expect tab.is_visible(showing)
  wait_ticks(1)
  expect results(tab) == ["3.6 s", "3 of 3", "3", "0"]
  expect tab.texts(css(".results button")) == ["Your turn"] and not tab.is_visible(no_record)
}

test "a fall goes back to the rail that Show me got the runner to" {
  tab = open_game()
  show_for(tab, 120)
  tab.key_down("right")
  wait_ticks(9)
  expect score(tab).0 == "0 of 3 sparks"
  wait_ticks(1)
  expect score(tab).0 == "1 of 3 sparks"
  wait_ticks(140)
  expect runner_at(tab).1 < -200.0
  wait_ticks(1)
  expect runner_at(tab) == (386.5, 48.0) and score(tab).0 == "1 of 3 sparks" and is_flipped(tab)
  tab.key_up("right")
  follow_cues(tab, over_the_gap)
  expect results(tab)[1..] == ["3 of 3", "3", "1"]
}

test "the pad takes over in the last figure" {
  set_time_limit(120s)
  tab = open_touch_screen(390, 800)
  choose(tab, 8)
  show_for(tab, 840)
  tab.finger_down(css(".cross"), 15.0, 74.0)
  expect runner_at(tab) == (1757.5, 520.0) and score(tab) == ("2 of 3 sparks", "7.0 s")
  expect not tab.is_visible(showing)
  wait_ticks(20)
  expect runner_at(tab) == (1707.5, 520.0)
}

test "a link's Show me can be taken over, and Start over gives a fresh attempt" {
  tab = open_game()
  tab.visit("/#{forged(plank, right_for(175))}")
  show_for(tab, 120)
  tab.key_down("left")
  expect runner_at(tab) == (312.5, 0.0)
  wait_ticks(60)
  expect runner_at(tab) == (235.0, 0.0)
  tab.key_up("left")
  tab.click("Start over")
  wait(200ms)
  expect runner_at(tab) == (30.0, 0.0) and clock(tab) == "0.0 s"
}

test "Mute and the help don't take over, nor do keys that are pressed in the help" {
  tab = open_game()
  show_for(tab, 100)
  for _ in 0..2 { tab.click("Mute") }
  tab.click("How to play")
  expect tab.has_text(css(".help"), "make any move to take over from where the runner is")
  for key in ["down", "f", "space"] { tab.press(key) }
  wait(1s)
  tab.click("Close")
  wait_ticks(335)
  expect_last_tick_of_first_show(tab)
}

test "each move takes over, and leaves the runner, the sparks and the clock as they were" {
  tab = open_game()
  key = each("left", "right", "up", "down", "space", "f")
  show_for(tab, 190)
  before = (runner_at(tab), score(tab), view_box(tab))
  tab.key_down(key)
  expect (runner_at(tab), score(tab), view_box(tab)) == before
  expect not tab.is_visible(showing) and is_flipped(tab) == (key != "f")
}

test "a jump that takes over is made at once, at the runner's speed" {
  tab = open_game()
  show_for(tab, 60)
  tab.press("space")
  wait_ticks(1)
  expect runner_at(tab).0 > 228.0 and runner_at(tab).1 > 50.0
}

test "the results cover the whole way from the start, but set no record" {
  tab = open_game()
  show_for(tab, 300)
  follow_cues(tab, [:right_to(1120), :flip, :right_to(1204)])
  expect tab.texts(css(".results h2, .results .leaps"))
    == ["52 m on paper. 87 m in space.", "1 leap through depth"]
  expect results(tab) == ["3.6 s", "3 of 3", "3", "0"] and tab.is_visible(no_record)
  expect tab.texts(css(".results button")) == ["Run it again", "Next figure"]
  expect tab.stored(:local, "progress") is none

  tab.set_frame_rate(20)
  wait(1500ms)
  tab.click("Run it again")
  finish_first_level(tab)
  expect tab.is_visible("Best") and not tab.is_visible(no_record)
}

test "finishing a friend's run, even sooner than they did, leaves my figure as it was" {
  tab = open_game()
  address = "/#{forged(plank, plank_run_of(240))}"
  tab.visit(address)
  show_for(tab, each(10, 239))
  tab.set_frame_rate(10)
  hold(tab, "right", 3200ms)
  expect tab.is_visible(no_record) and not tab.is_visible("Best")
  tab.click("Share")
  expect tab.value("Link").ends_with(address)
  tab.click("Close")
  expect my_figures(tab) == [("Plank", "Not finished")]
}

test "a move before Show me's first tick leaves the whole attempt mine" {
  tab = open_game()
  tab.press("h")
  tab.press("down")
  finish_first_level(tab)
  expect tab.is_visible("Best") and not tab.is_visible(no_record)
}

test "a fall goes back to a rail that I got to after taking over" {
  tab = open_game()
  show_for(tab, 180)
  hold(tab, "right", 700ms)
  hold(tab, "left", 600ms)
  expect runner_at(tab).1 < 60.0
  wait(1s)
  expect runner_at(tab) == (721.5, 60.0)
}

// The runner's place on tick 480, after taking over in a rush up figure 2's last ramp. Show me
// presses Jump for tick 418, and that waits for the ramp's end.
fn after_rush(tab: BrowserTab, taken_at: Int, jumps: Bool) -> (F64, F64) {
  show_for(tab, taken_at)
  tab.key_down("right")
  if jumps { tab.press("space") }
  wait_ticks(480 - taken_at)
  tab.key_up("right")
  runner_at(tab)
}

test "a jump that Show me pressed in a rush isn't made after taking over, unless I press it too" {
  set_time_limit(120s)
  tab = open_game()
  choose(tab, 2)
  show_for(tab, 480)
  shown = runner_at(tab)
  unjumped = after_rush(tab, 417, false)
  expect unjumped.1 < shown.1 - 30.0
  expect after_rush(tab, 420, false) == unjumped and after_rush(tab, 420, true) == shown
}

test "the longest run can be taken over near its end, and go on past two minutes" {
  set_time_limit(120s)
  tab = open_game()
  tab.set_frame_rate(10)
  tab.visit("/#{forged(plank, plank_run_of(14_400))}")
  wait(150ms)
  tab.press("h")
  wait(119s + 500ms)
  before = runner_at(tab)
  tab.key_down("down")
  expect before.0 > 250.0 and runner_at(tab) == before and clock(tab) == "119.5 s"
  wait(1s)
  tab.key_up("down")
  hold(tab, "right", 2s)
  expect tab.texts(css(".results h2")) == ["20 m on paper. 20 m in space."]
  expect results(tab) == ["121.0 s", "0", "0"] and tab.is_visible(no_record)
}
