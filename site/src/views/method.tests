import test_tabs { css, open_tab }
import ../helpers { choose_file, selection_title }

with test_tabs

test "the example is a file that loads" {
  tab = open_tab("/")
  tab.click("Method")
  expect tab.has_text(css("dialog pre"), "2027,WP1,Jarrah,32.5")
  tab.press("escape")
  choose_file(tab, example_file)
  expect tab.texts(css("#sheet-counts li")) == ["2027: 2 new, 0 replaced and 0 unchanged"]
}

test "the method says what last time means" {
  tab = open_tab("/")
  tab.click("Method")
  expect tab.has_text(css("dialog"), "latest earlier year in which any of the selected plots")
  expect tab.has_text(css("dialog"), "compares only the plots surveyed both times")
}

test "the method gives the limits that the verdicts go by" {
  tab = open_tab("/")
  tab.click("Method")
  for limit in ["more than half of its plots", "by 5.0 points or more", "At most 10 years"] {
    expect tab.has_text(css("dialog"), limit)
  }
}

test "closing the method with Escape keeps the selection" {
  tab = open_tab("/")
  tab.click("Compost")
  tab.click("Method")
  expect tab.has_text(css("dialog"), "at least 5 plots on each side")
  tab.press("escape")
  expect tab.count(css("dialog")) == 0 and selection_title(tab) == "Compost"
}
