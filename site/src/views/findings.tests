// The figures in the page tests were worked out from the field sheets by a separate program, in
// exact fractions and from the textbook formulas.
import test_tabs { BrowserTab, css, open_tab }

with test_tabs

fn readings(tab: BrowserTab) -> List<Text> { tab.texts(css(".tile strong")) }

test "the page opens on the whole mine in the latest year" {
  tab = open_tab("/")
  expect tab.texts(css("#selected, #effort")) == [
    "All restored ground",
    "70 of 84 plots surveyed in 2026, against 34 undisturbed plots in Ridge forest, Wandoo woodland and Creek forest.",
  ]
  expect tab.texts(css(".tile h3")) == ["Native species", "Likeness", "Native cover", "Weed cover"]
  expect readings(tab) == ["92.7%", "59.9%", "36.7%", "11.4%"]
  expect tab.texts(css(".target"))
    == ["Target ≥ 70%", "Target ≥ 50%", "Target ≥ 45%", "Target ≤ 10%"]
  expect tab.texts(css(".standing")) == [5, 4, 2, 4].map(met => "{met} of 8 areas on target")
}

test "clicking a treatment redraws the figures, and it stays selected in another year" {
  tab = open_tab("/")
  tab.click("Compost")
  expect readings(tab) == ["88.2%", "63.2%", "41.2%", "24.0%"]
  expect tab.count(css(".plot.selected")) == 15
  expect tab.count(css(".plot:not(.aside)")) == 15 + 22
  tab.click("2021")
  expect readings(tab) == ["79.8%", "52.1%", "35.8%", "16.4%"]
  tab.click("Whole mine")
  expect tab.count(css(".plot.selected")) == 84
}

test "an area that passed last year has no pass and no figures in a year with no survey" {
  tab = open_tab("/")
  tab.click("2025")
  tab.click("East pit: Meets targets")
  expect tab.count(css(".standing")) == 4
  tab.click("2026")
  expect tab.is_visible("East pit: Not surveyed")
  expect readings(tab) == ["–", "–", "–", "–"] and tab.count(css(".standing")) == 0
}

test "Shift adds and removes areas, and removing the last goes back to the whole mine" {
  tab = open_tab("/")
  tab.click("Ore pad: Slipping")
  tab.key_down("shift")
  tab.click("Tailings dam: Stalled")
  expect tab.texts(css("#selected")) == ["22 plots in Ore pad and Tailings dam"]
  tab.click("Ore pad: Slipping")
  expect readings(tab) == ["58.2%", "26.2%", "14.8%", "7.2%"]
  tab.click("Tailings dam: Stalled")
  expect tab.texts(css("#selected")) == ["All restored ground"]
}

test "the download is of the selection and the year on show" {
  tab = open_tab("/")
  tab.click("East pit: Not surveyed")
  expect tab.is_disabled("Field sheets")
  tab.click("2025")
  tab.click("Field sheets")
  file = tab.downloads()[0]
  expect file.name == "karrak-hill-2025.csv"
  expect file.text().lines()[1].starts_with("2025,East pit,Fresh topsoil,EP1,")
}

test "26 species against 32.5 is 80.0%, in the figure and in its trend" {
  tab = open_tab("/")
  tab.click("2024")
  tab.click(each("East pit: Meets targets", "Fresh topsoil"))
  expect tab.texts(css("#compared")) == ["At 11 plots each: 26.0 restored, 32.5 undisturbed"]
  expect readings(tab) == ["80.0%", "67.8%", "47.6%", "5.9%"]
  expect tab.count(css("#tile-richness [data-tip^='80.0% in 2024']")) == 1
}

test "a share of species that's between two tenths goes down, however near the next it is" {
  (year, selection, reading) = each(
    ("2022", "Stored topsoil", "76.3%"),         // 76.3975%
    ("2023", "Tailings dam: Stalled", "57.5%"),  // 57.5969%
    ("2025", "Whole mine", "93.1%"),             // The largest selection, of 84 plots against 34.
  )
  tab = open_tab("/")
  tab.click(year)
  tab.click(selection)
  expect readings(tab)[0] == reading
}
