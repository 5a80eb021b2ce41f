import test_tabs { css, open_tab }

with test_tabs

test "the first level is drawn, with the runner on its back rail" {
  tab = open_tab("/")
  expect tab.attribute(css(".runner"), "transform") == "translate(94 -48)"
  expect tab.count(css(".spark")) == 3
}
