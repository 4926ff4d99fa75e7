import test_tabs { css, open_tab }
import ../helpers { choose_file }

test "the example is a file that loads" with test_tabs {
  tab = open_tab("/")
  tab.click("Method")
  expect tab.has_text(css("dialog pre"), "2027,WP1,Jarrah,32.5")
  tab.press("escape")
  choose_file(tab, example_file)
  expect tab.texts(css("#sheet-counts li")) == ["2027: 2 new, 0 replaced and 0 unchanged"]
}

test "the method says what last time means" with test_tabs {
  tab = open_tab("/")
  tab.click("Method")
  expect tab.has_text(css("dialog"), "latest earlier year in which any of the selected plots")
  expect tab.has_text(css("dialog"), "compares only the plots surveyed both times")
}
