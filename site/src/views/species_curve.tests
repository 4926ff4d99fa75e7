import test_tabs { BrowserTab, css, open_tab }

with test_tabs

// Reads a drawn line back as numbers of species. Zero is at 156, and each species is 3.5 higher.
fn species_along(tab: BrowserTab, line: Str) -> List<Text> {
  points = tab.attribute(css(".curve {line}"), "points") else panic("the line has no points")
  points.split(' ').list().map(point => {
    y = (point.cut(',').1 else "").to_float() else panic("that isn't a point")
    ((156.0 - y) / 3.5).to_fixed(1)
  })
}

test "70 restored plots are compared with 34 undisturbed ones at 34" {
  tab = open_tab("/")
  expect tab.texts(css("#compared")) == ["At 34 plots each: 33.4 restored, 36.0 undisturbed"]
  expect species_along(tab, ".restored .tail").last() == "35.0"
  cut = tab.attribute(css(".cut"), "x1")
  expect tab.attribute(css(".curve .restored circle"), "cx") == cut
  expect tab.attribute(css(".curve .reference circle"), "cx") == cut
}

test "the slider moves the comparison along both curves" {
  tab = open_tab("/")
  tab.click("Ore pad: Slipping")
  expect tab.texts(css("#compared")) == ["At 8 plots each: 24.0 restored, 30.5 undisturbed"]
  tab.type("Plots to compare at", "1")
  expect tab.texts(css("#compared")) == ["At 1 plot each: 9.0 restored, 12.7 undisturbed"]
  expect species_along(tab, ".restored .head") == ["0.0", "9.0"]
  expect species_along(tab, ".reference .head") == ["0.0", "12.7"]
  expect species_along(tab, ".reference .tail").last() == "33.0"
}

test "a slider that was left high comes down to what a smaller selection has, and goes back up" {
  tab = open_tab("/")
  tab.type("Plots to compare at", "20")
  tab.click("Tailings dam: Stalled")
  expect tab.texts(css("#compared")) == ["At 10 plots each: 19.2 restored, 33.0 undisturbed"]
  tab.click("Whole mine")
  expect tab.value("Plots to compare at") == "20"
}

test "there's no curve for ground that wasn't surveyed" {
  tab = open_tab("/")
  tab.click("East pit: Not surveyed")
  expect tab.count(css(".curve")) == 0
  expect tab.is_visible("There's no curve without a survey. Try another year.")
}

test "the slider never moves the figure, and once it's back at the top it stays there" {
  tab = open_tab("/")
  tab.click("Ore pad: Slipping")
  tab.type("Plots to compare at", "1")
  expect tab.texts(css("#tile-richness strong")) == ["78.7%"]
  tab.type("Plots to compare at", "8")
  tab.click("Whole mine")
  expect tab.value("Plots to compare at") == "34"
}
