import test_tabs { css, open_tab, role }
import ../helpers { selection_title, tiles }
import ../rules/mine

with test_tabs

test "the keyboard can pick the three plots that a lasso can, and take one out again" {
  tab = open_tab("/")
  tab.press_in(role(:tab, "Species"), "right")
  tab.press_in("Plot WP1", "enter")
  tab.press_in("Plot WP2", "shift+enter")
  tab.press_in("Plot WP6", "shift+enter")
  expect selection_title(tab) == "3 plots in West pit"
  expect tiles(tab) == ["113.8%", "65.1%", "62.4%", "4.1%"]
  tab.press("shift+enter")
  expect tab.texts(css("tbody [aria-pressed=true]")) == ["WP1", "WP2"]
}

test "every plot's tooltip can be read in the table, and every restored plot has a button" {
  set_time_limit(120s)
  tab = open_tab("/")
  if each(false, true) {
    tab.click(role(:tab, "Species"))
    tab.click("Find Marri")
  }

  tab.click(role(:tab, "Plots"))
  tab.click("2020")
  for land in mine.all_land() {
    tab.type(css("input[type=search]"), land.label())
    rows = land.plots().map(plot => {
      tip = tab.attribute(css(".plot[data-tip^='{plot.code()}:']"), "data-tip")
        else panic("it has a tip")
      tip.replace(":", " {land.label()}")
    })

    expect tab.texts(css("tbody tr")) == rows
    expect tab.count(css("tbody button")) == if land is :restored(_) { rows.size } else { 0 }
  }
}
