import test_tabs { BrowserTab, becomes_true, css, open_blank_tab, wait }
import ./rules/pilot { Cue }

// The simulated browser has no sound, so a test that isn't muted has to run in Chromium, slowly.
pub fn visit_muted(tab: BrowserTab) {
  tab.visit("/")
  tab.press("m")
}

pub fn open_game() -> BrowserTab {
  tab = open_blank_tab()
  visit_muted(tab)
  tab
}

// Windows from the smallest that has to fit, and on both sides of each size where the page changes.
pub const screens: List<(Int, Int)> = [
  (360, 640), (360, 1000), (412, 915), (481, 640), (481, 1000), (640, 360), (640, 480), (640, 640),
  (640, 1000), (641, 360), (641, 640), (641, 1000), (667, 375), (844, 390), (820, 1180),
  (901, 1200), (1024, 768), (1280, 720), (2560, 1440),
]

pub fn open_touch_screen(width: Int, height: Int) -> BrowserTab {
  tab = open_blank_tab()
  tab.add_touch_screen()
  tab.resize(width, height)
  visit_muted(tab)
  tab
}

pub fn open_phone() -> BrowserTab {
  tab = open_touch_screen(390, 800)
  tab.set_frame_rate(20)
  wait(100ms)
  tab
}

// Starts one of the eight, by its number.
pub fn choose(tab: BrowserTab, number: Int) {
  tab.press("l")
  tab.click(css(".plate:nth-child({number}) .name"))
}

// Each figure's name and standing, as "All figures" lists them. It's left open only if it was.
pub fn figures_listed(tab: BrowserTab, among: Str = ".plates") -> List<(Text, Text)> {
  was_open = tab.is_visible(css(".all-figures"))
  if not was_open { tab.click("All figures") }
  (names, standings) = (tab.texts(css("{among} .name")), tab.texts(css("{among} small")))
  if not was_open { tab.click("Close") }
  expect names.size == standings.size
  List.filled_by(names.size, i => (names[i], standings[i]))
}

pub fn my_figures(tab: BrowserTab) -> List<(Text, Text)> { figures_listed(tab, among: ".mine") }

pub fn press_all(tab: BrowserTab, keys: Str) {
  for key in keys.split(' ') { tab.press(key) }
}

pub fn hold(tab: BrowserTab, key: Str, time: Duration) {
  tab.key_down(key)
  wait(time)
  tab.key_up(key)
}

// Where the runner is drawn, in pixels, with y running up.
pub fn runner_at(tab: BrowserTab) -> (F64, F64) {
  transform = tab.attribute(css(".runner"), "transform") else panic("the runner has no place")
  [x, y] = numbers_in(transform.replace("translate(", "").replace(")", "")) else panic("not a pair")
  (x, 0.0 - y)
}

pub fn numbers_in(text: Str) -> List<F64> {
  text.split(' ').list().map(word => word.to_float() else panic("not a number"))
}

pub data ViewBox { left: F64, top: F64, width: F64, height: F64 }

// What's in sight on the page's one drawing: the stage, the workshop's or the turning scaffold.
pub fn view_box(tab: BrowserTab) -> ViewBox {
  text = tab.attribute(css(".stage, .draft, .solid"), "viewBox") else panic("no viewBox")
  [left, top, width, height] = numbers_in(text) else panic("not four numbers")
  ViewBox { left, top, width, height }
}

// The lines that a path draws, each as "x y L x y".
pub fn lines_of(tab: BrowserTab, selector: Str) -> List<Text> {
  path = tab.attribute(css(selector), "d") else panic("not a path")
  path.split('M').list().filter(line => line != "").map(line => line.replace("L", " L "))
}

// Makes at the keyboard the moves that Show me would make for these cues.
pub fn follow_cues(tab: BrowserTab, cues: [Cue]) {
  for cue in cues {
    match cue {
      :right_to(x) => hold_until(tab, "right", at => at.0 >= F64(x))
      :left_to(x) => hold_until(tab, "left", at => at.0 <= F64(x))
      :up_to(y) => hold_until(tab, "up", at => at.1 >= F64(y))
      :jump => tab.press("space")
      :flip => tab.press("f")
    }
  }
}

// Holds a key until the runner has got somewhere, or has left by the door.
fn hold_until(tab: BrowserTab, key: Str, has_arrived: fn((F64, F64)) -> Bool) {
  tab.key_down(key)
  expect becomes_true(5s, () => tab.count(css(".runner")) == 0 or has_arrived(runner_at(tab)))
  tab.key_up(key)
}

// Plays the first level from its start, with three flips, one jump and all three sparks.
pub fn finish_first_level(tab: BrowserTab) {
  tab.set_frame_rate(20)
  wait(100ms)
  tab.key_down("right")
  for (key, time) in [("f", 1450ms), ("space", 950ms), ("f", 1100ms), ("f", 300ms)] {
    tab.press(key)
    wait(time)
  }

  tab.key_up("right")
}

// Types a field's value, and enters it.
pub fn enter(tab: BrowserTab, label: Str, value: Str) {
  tab.type(label, value)
  tab.press("enter")
}

pub fn open_new_figure() -> BrowserTab {
  tab = open_game()
  tab.click("All figures")
  tab.click("New figure")
  tab
}

// One block that's 3 wide, with the start at its left and the door at its right.
pub fn build_plank(tab: BrowserTab) {
  tab.click("All figures")
  tab.click("New figure")
  enter(tab, "Name", "Plank")
  tab.click("Add block")
  enter(tab, "Wide", "3")
  tab.click("Place start")
  tab.click("Place door")
}

pub fn open_plank() -> BrowserTab {
  tab = open_game()
  build_plank(tab)
  tab
}

// Plays the figure that's in the workshop by holding right, and waits for the results' buttons.
pub fn run_right(tab: BrowserTab) {
  tab.set_frame_rate(10)
  tab.click("Play")
  hold(tab, "right", 2200ms)
  wait(1600ms)
}

// The workshop's list of parts.
pub fn parts_listed(tab: BrowserTab) -> List<Text> { tab.texts(css(".choice option"))[1..] }
