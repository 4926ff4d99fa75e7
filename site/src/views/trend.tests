import test_tabs { css, open_tab }
import ../helpers { number, pick_area, pick_plot }
import ../rules/mine { Area }
import ../invented/fieldwork

with test_tabs

test "West pit's weed line skips the year with no survey, and marks the partial one" {
  tab = open_tab("/")
  tab.click("West pit: Meets targets")
  expect tab.attribute(css("#tile-weed_cover svg"), "aria-label")
    == "Weed cover: 10.1% in 2017; 8.5% in 2018; 6.3% in 2019; 5.4% in 2020, from some of the plots; "
      + "4.6% in 2021; 3.7% in 2022; 3.3% in 2023; 2.5% in 2025; 2.2% in 2026"
  expect tab.count(css("#tile-weed_cover .step")) == 7
  expect tab.count(css("#tile-weed_cover .partial")) == 1

  // The scale runs from 0% at 54 to 30% at 6, and the shaded side of the target is below it.
  expect number(tab, "#tile-weed_cover .target-line", "y1") == 38.0
    and number(tab, "#tile-weed_cover .on-target", "y") == 38.0
  expect number(tab, "#tile-weed_cover [data-tip$='2025']", "cy") == 50.0
  expect number(tab, "#tile-weed_cover [data-tip$='2023']", "cx") == 158.0
}

test "a native target is shaded above its line, and the large dot is the year on show" {
  tab = open_tab("/")
  tab.click("West pit: Meets targets")
  tab.click("2023")
  shading = css("#tile-native_cover .on-target")
  expect tab.attribute(shading, "y") == "0"
  expect tab.attribute(shading, "height")
    == tab.attribute(css("#tile-native_cover .target-line"), "y1")
  expect number(tab, "#tile-weed_cover [data-tip$='2023']", "r") == 4.5
  expect number(tab, "#tile-weed_cover [data-tip$='2026']", "r") == 2.25
}

test "West pit's species line doesn't join 2020's six plots to the twelve before and after" {
  tab = open_tab("/")
  tab.click("West pit: Meets targets")
  expect tab.count(css("#tile-richness .step")) == 5
  expect tab.attribute(css("#tile-richness [data-tip*='in 2020']"), "data-tip")
    == "82.7% in 2020, at 6 plots, from some of the plots"
}

test "every area's species line joins just the years that were counted at one number of plots" {
  (tab, surveys) = (open_tab("/"), fieldwork.invent())
  for area in Area.all {
    pick_area(tab, area.label)
    counts = surveys.years().map(
      year => min(
        area.plots().count(plot => surveys.has(plot, year)),
        area.reference.plots().count(plot => surveys.has(plot, year)),
      )
    )
    for i in 1..counts.size {
      dot = css("#tile-richness [data-tip*='in {2017 + i}']")
      if counts[i] == 0 { continue }
      x = tab.attribute(dot, "cx") else panic("a dot has a place")
      is_joined = tab.count(css("#tile-richness .step[x2='{x}']")) == 1
      expect is_joined == (counts[i - 1] == counts[i])
    }
  }
}

test "WP1's 2020 is partial, since half of Ridge forest was missed" {
  tab = open_tab("/")
  pick_plot(tab, "WP1")
  expect tab.count(css(".tile .partial[data-tip*='in 2020']")) == 4
  expect tab.count(css(".tile [data-tip*='in 2021']:not(.partial)")) == 4
}
