import test_tabs { css, open_tab, role }
import ../helpers { standings, tiles }

with test_tabs

fn on_target(counts: [Int], areas: Int) -> List<Text> {
  counts.map(count => "{count} of {areas} areas on target")
}

test "two areas that both miss aren't on target because their pooled figure is" {
  tab = open_tab("/")
  tab.click("2022")
  tab.click("Stored topsoil")
  expect tab.texts(css("#tile-richness strong")) == ["76.3%"]
  expect standings(tab) == on_target([0, 0, 0, 0], 2)
}

test "an area that wasn't surveyed is among those selected, and isn't on target" {
  tab = open_tab("/")
  tab.click("Fresh topsoil")
  expect standings(tab) == on_target([1, 1, 1, 1], 2)
  expect tab.count(css(".standing.missed")) == 4
  tab.click("2025")
  expect standings(tab) == on_target([2, 2, 2, 2], 2)
  expect tab.count(css(".standing.missed")) == 0
}

test "an area with too few plots isn't on target, though its own figure is" {
  tab = open_tab("/")

  // West pit's six plots reach all four targets.
  tab.click("2020")
  tab.click("Fresh topsoil")
  expect standings(tab) == on_target([0, 0, 0, 0], 2)

  // Mill site's three plots are under the weed target, as Tailings dam is.
  tab.click("2023")
  tab.click("Ripped only")
  expect standings(tab) == on_target([0, 0, 0, 1], 2)
}

test "a plot less than an area, or a plot more, isn't held to the targets" {
  tab = open_tab("/")
  tab.click("West pit: Meets targets")
  expect standings(tab) == ["on target", "on target", "on target", "on target"]
  tab.click(role(:tab, "Plots"))
  tab.key_down("shift")
  tab.click("Plot WP14")
  expect tiles(tab) == ["98.8%", "77.9%", "58.0%", "2.2%"]
  expect standings(tab).is_empty()
  tab.key_up("shift")
  tab.click("Plot WP14")
  tab.key_down("shift")
  for added in ["North dump: Recovering", "Compost"] {
    tab.click(added)
    expect standings(tab).is_empty()
  }
}

test "one whole area is on target, short or over" {
  tab = open_tab("/")
  tab.click("Ore pad: Slipping")
  expect standings(tab) == ["on target", "0.2 short", "12.9 short", "27.5 over"]
  expect tab.texts(css(".standing.missed")) == ["0.2 short", "12.9 short", "27.5 over"]
}
