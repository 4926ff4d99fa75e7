import test_tabs { BrowserTab, css, open_tab, role, wait }
import ../archive { Archive }
import ../invented/fieldwork
import ../rules/examples { sheet }
import ../rules/mine { Plot }
import ../rules/surveys { Surveys }

// The invented surveys, and one sheet from 2040.
data Extended {}

Extended is Archive {
  fn surveys(self) -> Surveys {
    var filed = fieldwork.invent()
    filed.sheets[(2040, Plot { land: :restored(:west_pit), number: 1 })] = sheet([(:jarrah, 500)])
    filed
  }
}

// Whether both the timeline and the scorecard show the year, clear of the scorecard's first column.
pub fn is_in_view(tab: BrowserTab, year: Int) -> Bool {
  strip = tab.bounding_box(css("#years"))
  button = tab.bounding_box(css("#years [aria-label='{year}']"))
  card = tab.bounding_box(css("#scorecard"))
  pinned = tab.bounding_box(css("#scorecard thead th:first-child"))
  heading = tab.bounding_box(css("#scorecard thead th", text: "{year}"))
  strip.x <= button.x
    and button.x + button.width <= strip.x + strip.width
    and pinned.x + pinned.width <= heading.x + 0.5
    and heading.x + heading.width <= card.x + card.width + 0.5
}

test "a phone's scorecard opens at the year on show, each time that it's opened" with test_tabs {
  tab = open_tab("/")
  tab.resize(390, 800)
  tab.reload()
  expect is_in_view(tab, 2026) and not is_in_view(tab, 2017)
  expect not tab.overflows_horizontally(css("#years"))
  tab.click(role(:tab, "Species"))
  tab.click(role(:tab, "Scorecard"))
  expect is_in_view(tab, 2026)
}

test "Play brings each of 24 years into view, and doesn't move the page"
    with test_tabs, Archive = Extended {} {
  set_time_limit(120s)
  tab = open_tab("/")
  tab.resize(each(320, 1280), 800)
  expect is_in_view(tab, 2040)
  tab.click("Play the years")
  top = tab.bounding_box(css("#headline")).y
  wait(500ms)
  for year in 2017..=2040 {
    expect is_in_view(tab, year)
    wait(1s)
  }

  expect tab.bounding_box(css("#headline")).y == top
  expect not tab.overflows_horizontally(css("html"))
  expect not tab.overflows_horizontally(css("#years button"))
}
