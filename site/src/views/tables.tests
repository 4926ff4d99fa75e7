import test_tabs { css, open_tab, role }

with test_tabs

test "the keyboard can pick the three plots that a lasso can, and take one out again" {
  tab = open_tab("/")
  tab.press_in(role(:tab, "Species"), "right")
  tab.press_in("Plot WP1", "enter")
  tab.press_in("Plot WP2", "shift+enter")
  tab.press_in("Plot WP6", "shift+enter")
  expect tab.texts(css("#selected")) == ["3 plots in West pit"]
  expect tab.texts(css(".tile strong")) == ["113.8%", "65.1%", "62.4%", "4.1%"]
  tab.press("shift+enter")
  expect tab.texts(css("tbody [aria-pressed=true]")) == ["WP1", "WP2"]
}
