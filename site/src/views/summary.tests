import test_tabs { css, open_tab }
import ../helpers { explanation, tiles }

with test_tabs

test "the headline counts the passes and names the stalls and slips" {
  tab = open_tab("/")
  expect tab.is_visible(
    "In 2026, 2 of 8 areas meet every target. Tailings dam has stalled. Ore pad is slipping."
  )
  tab.click("2021")
  expect tab.is_visible("In 2021, 1 of 8 areas meets every target. Tailings dam has stalled.")
  tab.click("2017")
  expect tab.is_visible("In 2017, 0 of 8 areas meet every target.")
}

test "each verdict is explained" {
  tab = open_tab("/")
  tab.click("West pit: Meets targets")
  expect explanation(tab) == "Meets targets. All four are met, 11 years after seeding."
  tab.click("Ore pad: Slipping")
  expect explanation(tab)
    == "Slipping. It misses on likeness, native cover and weed cover. "
      + "Its gap to the targets was 33.6 points in 2025, and is now 40.6, "
      + "with species counted in 8 plots."
  tab.click("Tailings dam: Stalled")
  expect explanation(tab)
    == "Stalled. It misses on native species, likeness and native cover. "
      + "Its gap to the targets was 69.6 points in 2023, and is now 65.8, "
      + "with species counted in 10 plots."
  tab.click("North dump: Recovering")
  expect explanation(tab)
    == "Recovering. It misses on native cover and weed cover. "
      + "Its gap to the targets was 22.8 points in 2023, and is now 2.2, "
      + "with species counted in 11 plots."
  tab.click("East pit: Not surveyed")
  expect explanation(tab).contains("Nobody visited in 2026")
  tab.click("2017")
  tab.click("South dump: Not surveyed")
  expect explanation(tab).ends_with("seeded, in 2021.")
  tab.click("West pit: Recovering")
  expect explanation(tab).ends_with("too soon to tell whether it has stalled.")
}

test "three plots have figures, but none of them is called on target" {
  tab = open_tab("/")
  tab.click("2023")
  tab.click("Mill site: Too few plots")
  expect explanation(tab)
    == "Too few plots. A verdict needs 5 of its 7 plots surveyed, "
      + "and at least 5 in Wandoo woodland."
  expect tiles(tab) == ["36.6%", "14.2%", "5.3%", "7.7%"]
  expect tab.texts(css("#tile-weed_cover .standing")) == ["too few plots"]
}

test "six plots are too few for West pit's fourteen, and enough for East pit's eleven" {
  tab = open_tab("/")
  tab.click("2020")
  tab.click("West pit: Too few plots")
  expect explanation(tab)
    == "Too few plots. A verdict needs 8 of its 14 plots surveyed, and at least 5 in Ridge forest."
  expect tiles(tab) == ["82.7%", "51.0%", "45.5%", "5.4%"]
  expect tab.count(css(".standing", text: "too few plots")) == 4
  expect tab.texts(css("#headline")) == ["In 2020, 0 of 8 areas meet every target."]
  expect tab.is_visible("East pit: Recovering")
}

test "a gap that has nearly doubled is a slip, and one that has grown by 2.9 points isn't" {
  tab = open_tab("/")
  tab.click("2023")
  tab.click("Ore pad: Slipping")
  expect explanation(tab)
    == "Slipping. It misses on native cover and weed cover. "
      + "Its gap to the targets was 9.5 points in 2022, and is now 18.2, "
      + "with species counted in 8 plots."
  expect tab.is_visible("Tailings dam: Stalled")
}

test "two stalls and two slips are named" {
  tab = open_tab("/")
  tab.click("Targets")
  tab.type("Native species target", "100")
  expect tab.texts(css("#headline")).join("")
    == "In 2026, 0 of 8 areas meet every target. West pit and Tailings dam have stalled. "
      + "Gravel pit and Ore pad are slipping."
}
