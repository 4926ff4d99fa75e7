import test_tabs { open_tab, wait }
import ../helpers { year_shown }

with test_tabs

test "Play runs from the first year to the last, and stops" {
  tab = open_tab("/")
  expect year_shown(tab) == "2026"
  tab.click("Play the years")
  expect year_shown(tab) == "2017"
  wait(3500ms)
  expect year_shown(tab) == "2020"
  wait(20s)
  expect year_shown(tab) == "2026" and tab.is_visible("Play the years")
}

test "Pause, or choosing a year, holds that year, and Play goes on from it" {
  tab = open_tab("/")
  tab.click("Play the years")
  wait(1500ms)
  tab.click("Pause")
  wait(5s)
  expect year_shown(tab) == "2018"
  tab.click("Play the years")
  wait(1500ms)
  expect year_shown(tab) == "2019"
  tab.click("2023")
  wait(5s)
  expect year_shown(tab) == "2023"
}
