import test_tabs { BrowserTab, css, open_tab }
import ../helpers { load, tiles }
import ../rules/examples { heading }

with test_tabs

fn record_of(tab: BrowserTab, area: Str) -> List<Text> {
  List.filled_by(4, i => {
    prefix = "{area} in {2023 + i}: "
    label = tab.attribute(css("[aria-label^='{prefix}']"), "aria-label") else ""
    label.replace(prefix, "")
  })
}

test "a missed year breaks a run of passes" {
  tab = open_tab("/")
  expect record_of(tab, "West pit")
    == ["Meets targets", "Not surveyed", "Meets targets", "Meets targets"]
  expect record_of(tab, "Ore pad") == ["Slipping", "Slipping", "Slipping", "Slipping"]
  expect tab.count(css(".year-mark .is-meets")) == 9
  expect tab.count(css(".year-mark .is-stalled")) == 6
  expect tab.count(css(".year-mark .is-slipping")) == 4
}

test "a mark opens its area and its year" {
  tab = open_tab("/")
  tab.click("Ore pad in 2023: Slipping")
  expect tiles(tab) == ["78.9%", "56.3%", "34.3%", "17.5%"]
}

test "each row names its area's treatment and reference" {
  expect open_tab("/").texts(css("tbody tr")) == [
    "West pit Fresh topsoil Ridge forest",
    "East pit seeded Fresh topsoil Wandoo woodland",
    "North dump Stored topsoil Ridge forest",
    "South dump seeded Stored topsoil Creek forest",
    "Gravel pit Compost Creek forest",
    "Ore pad Compost Wandoo woodland",
    "Mill site seeded Ripped only Wandoo woodland",
    "Tailings dam Ripped only Creek forest",
  ]
}

// A4 paper, less Chromium's default margins, in pixels. Letter is a little wider.
const paper_width = 717

test "however many years there are, up to 2040, each has a column of its own on the paper" {
  set_time_limit(300s)
  tab = open_tab("/")
  tab.resize(paper_width, 1046)
  for last_year in 2026..=2040 {
    load(tab, "{heading}\n{last_year},GP1,Jarrah,30")
    tab.set_printing(true)
    years = List.filled_by(last_year - 2016, i => "{2017 + i}")
    expect tab.texts(css("#scorecard th"))[1..] == years + ["Soil treatment", "Held against"]
    expect tab.bounding_boxes(css("#scorecard th, #scorecard .mark"))
      .all(box => 0.0 <= box.x and box.x + box.width <= F64(paper_width))
    expect not tab.overflows_horizontally(css("html, #years, #scorecard, th, td"))
    tab.set_printing(false)
  }
}
