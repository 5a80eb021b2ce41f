import test_tabs { BrowserTab, css, wait }

pub fn hold(tab: BrowserTab, key: Str, time: Duration) {
  tab.key_down(key)
  wait(time)
  tab.key_up(key)
}

// Where the runner is drawn, in pixels, with y running up.
pub fn runner_at(tab: BrowserTab) -> (F64, F64) {
  transform = tab.attribute(css(".runner"), "transform") else panic("the runner has no place")
  [x, y] = numbers_in(transform.replace("translate(", "").replace(")", "")) else panic("not a pair")
  (x, 0.0 - y)
}

pub fn numbers_in(text: Str) -> List<F64> {
  text.split(' ').list().map(word => word.to_float() else panic("not a number"))
}

// The lines that a path draws, each as "x y L x y".
pub fn lines_of(tab: BrowserTab, selector: Str) -> List<Text> {
  path = tab.attribute(css(selector), "d") else panic("not a path")
  path.split('M').list().filter(line => line != "").map(line => line.replace("L", " L "))
}
