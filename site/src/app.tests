import test_tabs { BrowserTab, css, wait }
import ./helpers { enter, hold, lines_of, open_game, open_plank, runner_at, view_box }

with test_tabs

// Every beam that's drawn, with its sheet's classes, in the order that they're painted.
fn drawn_beams(tab: BrowserTab) -> List<(Text, Text)> {
  var beams = List<(Text, Text)>()
  for n in 1..=tab.count(css(".wires")) {
    sheet = ".wires:nth-of-type({n})"
    classes = tab.attribute(css(sheet), "class") else ""
    for line in lines_of(tab, "{sheet} .beams") { beams.push((line, classes)) }
  }

  beams
}

fn has_beam(tab: BrowserTab, line: Str, tone: Str) -> Bool {
  drawn_beams(tab).any(beam => beam.0 == line and beam.1.contains(tone))
}

const first_post = "160 0 L 160 -160"

test "a red post blocks the runner, and after a flip it's blue and lets them by" {
  tab = open_game()
  expect runner_at(tab) == (94.0, 48.0) and has_beam(tab, first_post, "in_front")
  tab.key_down("right")
  wait(1s)
  expect runner_at(tab) == (148.0, 48.0) and tab.is_visible("Flip!")
  tab.press("f")
  wait(500ms)
  expect runner_at(tab).0.is_near(298.0, 5.0) and not tab.is_visible("Flip!")
  expect has_beam(tab, first_post, "behind")
}

// Plays Plank, with some of a fixture's numbers changed and one more cube.
fn play_plank_with(fixture: Str, numbers: [(Str, Int)], cube: [Int]) -> BrowserTab {
  tab = open_plank()
  tab.click("Place {fixture}")
  for (label, value) in numbers { enter(tab, label, "{value}") }
  tab.click("Add block")
  for i, label in ["X", "Y", "Layer"] { enter(tab, label, "{cube[i]}") }
  tab.click("Play")
  tab
}

test "a ramp that blocks my rail is red as I come to it, and blue after a flip" {
  tab = play_plank_with("start", [("Across", 2), ("Up", 1)], [40, 140, -1])
  ramp = "200 -140 L 264 -188"
  expect runner_at(tab) == (350.0, 160.0)
  tab.key_down("left")
  for _ in 0..10 {
    expect has_beam(tab, ramp, "in_front")
    wait(100ms)
  }

  expect runner_at(tab) == (238.67, 160.0)

  // The cube's back rail crosses only a ramp that I'm not on.
  expect has_beam(tab, "104 -188 L 264 -188", "level")
  lines = drawn_beams(tab).map(it => it.0).sorted()
  tab.press("f")
  expect has_beam(tab, ramp, "behind") and drawn_beams(tab).map(it => it.0).sorted() == lines
}

test "a post that stops me as I turn onto a ramp is red, and blue after a flip" {
  tab = play_plank_with("door", [("Back", 1)], [486, -100, 0])
  post = "486 100 L 486 -60"
  tab.key_down("right")
  wait(1400ms)
  expect runner_at(tab).0 < 480.0 and has_beam(tab, post, "in_front")
  wait(1s)
  expect runner_at(tab) == (480.0, 0.0) and has_beam(tab, post, "in_front")
  tab.press("f")
  expect has_beam(tab, post, "behind")
  wait(1s)
  expect tab.is_visible(css(".results"))
}

test "a red post just past a rail's end stops the runner with no prompt, until a flip" {
  tab = open_plank()
  enter(tab, "Up", "1")
  tab.click("Place start")
  for (label, value) in [("Across", "2"), ("Back", "1")] { enter(tab, label, value) }
  tab.click("Add block")
  for (label, value) in [("X", "550"), ("Y", "-20"), ("Layer", "-3")] { enter(tab, label, value) }
  tab.click("Play")
  expect runner_at(tab) == (414.0, 48.0)
  tab.press("f")
  tab.key_down("right")
  wait(400ms)
  tab.press("f")
  wait(500ms)
  for _ in 0..10 {
    expect runner_at(tab) == (544.0, 48.0) and not tab.is_visible("Flip!")
    wait(100ms)
  }

  tab.press("f")
  wait(300ms)
  expect runner_at(tab).0 > 560.0 and runner_at(tab).1 < 48.0
}

test "a flip moves no line, nor the runner, nor the camera, and a second one undoes it" {
  tab = open_game()
  tab.press("f")
  hold(tab, "right", 1300ms)
  wait(200ms)
  (beams, runner, shot) = (drawn_beams(tab), runner_at(tab), view_box(tab))
  expect beams.size == 28 + 28 + 12

  tab.press("f")
  wait(1s)
  expect drawn_beams(tab) != beams
  expect drawn_beams(tab).map(it => it.0).sorted() == beams.map(it => it.0).sorted()
  expect runner_at(tab) == runner and view_box(tab) == shot

  tab.press("j")
  expect drawn_beams(tab) == beams
}

test "holding the flip key flips once, and the browser keeps Ctrl+F" {
  tab = open_game()
  tab.key_down("f")
  tab.key_repeat("f")
  tab.key_up("f")
  expect has_beam(tab, first_post, "behind")
  tab.press("ctrl+f")
  expect has_beam(tab, first_post, "behind")
}

test "space jumps, and up climbs the nearest post" {
  tab = open_game()
  tab.press("space")
  wait(350ms)
  expect runner_at(tab).1.is_near(48.0 + 84.0, 1.0)
  wait(500ms)
  hold(tab, "up", 2s)
  expect runner_at(tab) == (64.0, 148.0)
}

test "a red rail stops a jump, as the help says" {
  tab = open_game()
  hold(tab, "up", 1s)
  tab.press("space")
  wait(2s)
  expect runner_at(tab) == (64.0, 48.0)
  tab.press("?")
  expect tab.has_text(css(".help"), "red rails stop a jump")
}

test "the later of two opposite keys wins, until it's let go" {
  tab = open_game()
  tab.key_down("d")
  wait(1s)
  hold(tab, "left", 400ms)
  expect runner_at(tab).0 < 100.0
  wait(1s)
  expect runner_at(tab).0 == 148.0
}

test "a key that's down when the player leaves the tab doesn't stay down" {
  tab = open_game()
  tab.press("f")
  tab.key_down("right")
  wait(300ms)
  tab.hide()
  wait(5s)
  tab.show()
  wait(1s)
  expect 150.0 < runner_at(tab).0 < 200.0
}

test "a ramp's arrow points to its near end, and the shaded face is the near one" {
  tab = open_game()

  // The first ramp's middle is at (32, -24). Its sheet is the fifth from either end.
  arrows = ".wires:nth-of-type(5) .arrows"
  expect lines_of(tab, arrows)[0].starts_with("25.6 -19.2 ")
  expect tab.count(css(".face-near[d='M0 0L480 0L480 -160L0 -160']")) == 1
  tab.press("f")
  expect lines_of(tab, arrows)[0].starts_with("38.4 -28.8 ")
  expect tab.count(css(".face-near[d='M64 -48L544 -48L544 -208L64 -208']")) == 1
}

test "a runner who misses the jump comes back to the last rail" {
  tab = open_game()
  tab.press("f")
  hold(tab, "right", 2s)
  expect runner_at(tab).1 < 0.0
  wait(1s)
  (x, y) = runner_at(tab)
  expect x.is_near(384.0, 3.0) and y == 48.0
}

test "random clicks and keys never break the page" {
  set_time_limit(120s)
  tab = open_game()
  tab.set_frame_rate(10)
  tab.run_random_steps(40)
}

test "the door and the sparks are drawn where the runner meets them" {
  tab = open_game()
  expect tab.attribute(css(".door"), "transform") == "translate(1204 -108)"
  for place in ["430 -72", "610 -150", "1060 -84"] {
    expect tab.count(css(".spark[transform='translate({place})']")) == 1
  }
}

test "space still jumps after a Tab that was brushed in mid-run" {
  tab = open_game()
  tab.key_down("d")
  wait(1s)
  tab.press("tab")
  tab.press("space")
  wait(350ms)
  expect not tab.is_visible(css(".showing")) and runner_at(tab).1 > 120.0
}

test "whichever button has the focus, space jumps for a player who has gone on playing" {
  tab = open_game()
  key = each("left", "down", "f")
  for _ in 0..each(1..=5) { tab.press("tab") }
  tab.press(key)
  tab.press("space")
  wait(350ms)
  expect runner_at(tab).1 > 120.0
}

test "space presses a button that the player has just tabbed to" {
  tab = open_game()
  hold(tab, "d", 100ms)
  tab.press("tab")
  tab.press("space")
  expect tab.is_visible(css(".showing"))
}
