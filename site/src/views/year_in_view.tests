import test_tabs { BrowserTab, css, open_tab, role, wait }
import ../archive { Archive }
import ../helpers { choose_file }
import ../invented/fieldwork
import ../rules/examples { heading, sheet, west_pit_plot }
import ../rules/surveys { Surveys }

// The invented surveys, and one sheet from 2040.
data Extended {}

Extended is Archive {
  fn surveys(self) -> Surveys {
    var filed = fieldwork.invent()
    filed.sheets[(2040, west_pit_plot(1))] = sheet([(:jarrah, 500)])
    filed
  }
}

// Whether both the timeline and the scorecard show the year, clear of the scorecard's first column.
fn is_in_view(tab: BrowserTab, year: Int) -> Bool {
  strip = tab.bounding_box(css("#years"))
  button = tab.bounding_box(css("#years [aria-label='{year}']"))
  card = tab.bounding_box(css("#scorecard"))
  pinned = tab.bounding_box(css("#scorecard thead th:first-child"))
  column = tab.bounding_box(css("#scorecard thead th", text: "{year}"))
  strip.x <= button.x
    and button.x + button.width <= strip.x + strip.width
    and pinned.x + pinned.width <= column.x + 0.5
    and column.x + column.width <= card.x + card.width + 0.5
}

test "a phone's scorecard opens at the year on show, each time that it's opened" with test_tabs {
  tab = open_tab("/")
  tab.resize(390, 800)
  tab.reload()
  expect is_in_view(tab, 2026) and not is_in_view(tab, 2017)
  expect not tab.overflows_horizontally(css("#years"))
  tab.click(role(:tab, "Species"))
  tab.click(role(:tab, "Scorecard"))
  expect is_in_view(tab, 2026)
}

test "Play brings each of 24 years into view, and doesn't move the page"
    with test_tabs, Archive = Extended {} {
  set_time_limit(120s)
  tab = open_tab("/")
  tab.resize(each(320, 1280), 800)
  expect is_in_view(tab, 2040)
  tab.click("Play the years")
  top = tab.bounding_box(css("#headline")).y
  wait(500ms)
  for year in 2017..=2040 {
    expect is_in_view(tab, year)
    wait(1s)
  }

  expect tab.bounding_box(css("#headline")).y == top
  expect not tab.overflows_horizontally(css("html"))
  expect not tab.overflows_horizontally(css("#years button"))
}

test "one sheet from 2040 gives a phone 24 years, and each can be reached" with test_tabs {
  set_time_limit(120s)
  tab = open_tab("/")
  tab.resize(390, 800)
  choose_file(tab, "{heading}\n2040,WP1,Jarrah,50")
  expect tab.texts(css("#mark-changes li")) == ["West pit in 2040: Not surveyed to Too few plots"]
  tab.click("Load")
  expect is_in_view(tab, 2040)
  tab.reload()
  expect is_in_view(tab, 2040) and not tab.overflows_horizontally(css("html"))
  expect tab.count(css("#years button")) == 24 and tab.count(css("#scorecard thead th")) == 24 + 3
  for year in 2027..=2039 {
    expect tab.count(css(".year-mark[aria-label$='in {year}: Not surveyed']")) == 8
  }

  expect tab.bounding_boxes(css("#years button")).all(button => button.width >= 24.0)
  tab.scroll_by(css("#years"), -1000.0, 0.0)
  tab.click("2017")
  expect is_in_view(tab, 2017)
  tab.press_in("2030", "enter")
  expect is_in_view(tab, 2030)
}
