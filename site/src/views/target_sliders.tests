import test_tabs { BrowserTab, css, open_tab }
import ../helpers { explanation }

with test_tabs

test "easing the two targets that North dump misses lets it pass, and one alone doesn't" {
  tab = open_tab("/")
  tab.click("Targets")
  tab.type("Weed cover target", "12")
  expect tab.is_visible("North dump: Recovering")
  tab.type("Native cover target", "44")
  expect tab.is_visible("North dump: Meets targets")
  expect tab.is_visible("North dump in 2026: Meets targets")
}

test "even targets that ask for nothing don't pass an area that wasn't surveyed" {
  tab = open_tab("/")
  tab.click("Targets")
  for name in ["Native species", "Likeness", "Native cover"] { tab.type("{name} target", "0") }
  tab.type("Weed cover target", "100")
  expect tab.is_visible("In 2026, 7 of 8 areas meet every target.")
  expect tab.is_visible("East pit: Not surveyed")
}

test "targets that ask for nothing pass an area in the year after its seeding" {
  tab = open_tab("/")
  tab.click("2018")
  tab.click("Targets")
  for name in ["Native species", "Likeness", "Native cover"] { tab.type("{name} target", "0") }
  tab.type("Weed cover target", "100")
  expect tab.texts(css("#headline")) == ["In 2018, 6 of 8 areas meet every target."]
  tab.click("East pit: Meets targets")
  expect explanation(tab) == "Meets targets. All four are met, 1 year after seeding."
}

test "changed targets outlast a reload, say so, and can be put back" {
  tab = open_tab("/")
  tab.click("Targets")
  tab.type("Likeness target", "70")
  tab.reload()
  expect tab.texts(css("#tile-likeness .target")) == ["Target ≥ 70%"]
  tab.click("Use the team's targets")
  expect tab.texts(css("#tile-likeness .target")) == ["Target ≥ 50%"]
  expect not tab.is_visible("Use the team's targets")
}

test "two tabs can each change a target without undoing the other's" {
  (first, second) = (open_tab("/"), open_tab("/"))
  first.click("Targets")
  second.click("Targets")
  first.type("Likeness target", "60")
  second.type("Weed cover target", "5")
  expect first.value("Likeness target") == "60" and first.value("Weed cover target") == "5"
}

// East pit has exactly 80% of its reference's species in both 2023 and 2024.
fn open_east_pit(year: Int, species_target: Int) -> BrowserTab {
  tab = open_tab("/")
  tab.click("Targets")
  tab.type("Native species target", "{species_target}")
  tab.click(css("[aria-label^='East pit in {year}']"))
  tab
}

test "an area that's exactly on its species target meets it" {
  tab = open_east_pit(2024, 80)
  expect tab.texts(css("#tile-richness .standing")) == ["on target"]
  expect tab.is_visible("East pit: Meets targets")
  expect tab.is_visible("East pit in 2024: Meets targets")
  expect tab.texts(css("#headline"))
    == ["In 2024, 1 of 8 areas meets every target. Tailings dam has stalled. Ore pad is slipping."]
}

test "an area that's exactly a point under its species target is a point short" {
  tab = open_east_pit(2024, 81)
  expect tab.texts(css("#tile-richness .standing")) == ["1.0 short"]
  expect explanation(tab)
    == "Recovering. It misses on native species. "
      + "Its gap to the targets was 18.4 points in 2021, and is now 1.0, "
      + "with species counted in 11 plots."
}

test "a species target that's exactly met adds nothing to the gap" {
  tab = open_east_pit(2024, 80)
  tab.type("Native cover target", "50")
  expect tab.texts(css("#tile-richness strong, #tile-native_cover strong")) == ["80.0%", "47.6%"]
  expect explanation(tab)
    == "Recovering. It misses on native cover. "
      + "Its gap to the targets was 22.4 points in 2021, and is now 2.4, "
      + "with species counted in 11 plots."
}

test "a target is met on all of this year's plots, though progress is counted at the baseline's" {
  tab = open_east_pit(2023, 80)
  expect tab.texts(css("#tile-richness strong")) == ["80.0%"]

  // At 2020's six plots it has 76.8%, which adds 3.2 points to native cover's 3.3.
  expect explanation(tab)
    == "Recovering. It misses on native cover. "
      + "Its gap to the targets was 31.1 points in 2020, and is now 6.5, "
      + "with species counted in 6 plots."
}

test "saved targets that are damaged or out of range give way to the team's" {
  tab = open_tab("/")
  tab.store(:local, "targets", `{"richness":0,"likeness":0,"native_cover":0,"weed_cover":100}`)
  expect tab.is_visible("Ore pad: Meets targets")
  tab.store(
    :local,
    "targets",
    each(
      `{"richness":0,"likeness":0,"native_cover":0,"weed_cover":101}`,
      `{"richness":-1,"likeness":0,"native_cover":0,"weed_cover":100}`,
      `{"richness":0,"like`,
    ),
  )
  tab.reload()
  expect tab.is_visible("Ore pad: Slipping")
  expect tab.texts(css(".target"))
    == ["Target ≥ 70%", "Target ≥ 50%", "Target ≥ 45%", "Target ≤ 10%"]
}

test "Ore pad's six plots in 2020 and eight in 2023 are both counted at six" {
  tab = open_tab("/")
  tab.click("Targets")
  tab.type("Native species target", "85")
  tab.type("Likeness target", "40")
  tab.type("Native cover target", "25")

  // Its gap went from 15.7 to 13.1, which is fast enough. Counted at eight, it would be 13.6.
  expect tab.is_visible("Ore pad in 2023: Recovering")
}

test "Gravel pit's falling weeds don't speed it toward a target for native cover" {
  tab = open_tab("/")
  tab.click("Targets")
  tab.type("Native cover target", "100")
  tab.click(css("[aria-label^='Gravel pit in 2025']"))

  // It has closed 8.9 points, and needed 9.45. Its weeds closed another 4.3.
  expect explanation(tab)
    == "Stalled. It misses on native cover. Its gap to the native targets was 63.0 points in 2022, "
      + "and is now 54.1, "
      + "with species counted in 7 plots."
}
