import test_tabs { BrowserTab, css, open_tab, role }
import ../helpers { load, pick_area, pick_plot, remove_loaded, selection_title }
import ../rules/examples { heading }

with test_tabs

test "a species has one row, however many plots hold it" {
  tab = open_tab("/")
  tab.click("Ore pad: Slipping")
  tab.click(role(:tab, "Species"))
  expect tab.texts(css("#species-found"))
    == ["The selected plots held 24 natives and 9 weeds in 2026."]
  expect tab.texts(css("tbody tr")).has("Capeweed Arctotheca calendula herb Weed 8 of 8 1 of 12")
  tab.type(css("input[type=search]"), "banksia")
  expect tab.texts(css("tbody tr")) == [
    "Parrot bush Banksia sessilis shrub Returned 4 of 8 6 of 12",
    "Bull banksia Banksia grandis tree Not found 0 of 8 4 of 12",
    "Couch honeypot Banksia dallanneyi shrub Not found 0 of 8 3 of 12",
  ]
}

test "a species can be followed on the plan through the years" {
  tab = open_tab("/")
  tab.click(role(:tab, "Species"))
  tab.type(css("input[type=search]"), "zamia")
  tab.click("Find Zamia")
  expect tab.count(css(".plot .sighting")) == 27 and tab.count(css(".plot .arc")) == 0
  expect tab.attribute(css(".plot[data-tip^='RF1:']"), "data-tip") == "RF1: 4.1% Zamia"
  expect tab.attribute(css(".plot[data-tip^='RF3:']"), "data-tip") == "RF3: no Zamia"
  tab.click("2017")
  expect tab.count(css(".plot .sighting")) == 23
  tab.click("Show ground cover")
  expect tab.count(css(".plot .sighting")) == 0 and tab.count(css(".plot .arc")) > 0
}

test "with no survey, no species is called missing" {
  tab = open_tab("/")
  tab.click("East pit: Not surveyed")
  tab.click(role(:tab, "Species"))
  expect tab.is_visible("None of the selected plots were surveyed in 2026.")
  expect tab.count(css("#species-found, #last-time")) == 0
}

test "Escape closes a filter and keeps the selection" {
  tab = open_tab("/")
  tab.click("Compost")
  tab.click(role(:tab, "Species"))
  tab.click("Filter by Standing")
  expect tab.is_visible(role(:checkbox))
  tab.press("escape")
  expect not tab.is_visible(role(:checkbox))
  tab.press_in(css("input[type=search]"), "escape")
  expect selection_title(tab) == "Compost"
}

fn open_species() -> BrowserTab {
  tab = open_tab("/")
  tab.click(role(:tab, "Species"))
  tab
}

// Goes to a year, and returns the natives that were held and how that compares.
fn natives_in(tab: BrowserTab, year: Str) -> (Text, Text) {
  tab.click(year)
  [found, compared] = tab.texts(css("#species-found, #last-time")) else panic("there are two")
  held = found.strip_prefix("The selected plots held ") else panic("that's how it opens")
  (held.cut_text(" and ").0, compared)
}

test "the comparison follows the count, and the year on show, and skips a year with no survey" {
  set_time_limit(120s)
  tab = open_species()
  pick_area(tab, "Gravel pit")
  expect tab.has_text(
    role(:tabpanel),
    "The selected plots held 28 natives and 9 weeds in 2026. That's 1 fewer native than in 2025. A",
  )
  expect natives_in(tab, "2025") == ("29 natives", "That's 2 more natives than in 2024.")
  expect natives_in(tab, "2021") == ("22 natives", "That's 6 more natives than in 2019.")
  pick_area(tab, "West pit")
  expect natives_in(tab, "2025") == ("33 natives", "That's as many natives as in 2023.")
  pick_area(tab, "South dump")
  expect natives_in(tab, "2021") == ("19 natives", "This is their first survey.")
}

test "the whole mine, a treatment and one plot are compared with last time too" {
  set_time_limit(120s)
  tab = open_species()
  expect natives_in(tab, "2022") == ("36 natives", "That's as many natives as in 2021.")
  tab.click("Compost")
  expect natives_in(tab, "2025") == ("32 natives", "That's 2 more natives than in 2024.")
  pick_plot(tab, "WP1")
  tab.click(role(:tab, "Species"))
  expect natives_in(tab, "2026") == ("13 natives", "That's 1 more native than in 2025.")
}

test "losing a weed isn't losing a native" {
  tab = open_species()
  pick_area(tab, "Ore pad")
  tab.click("2021")
  expect tab.is_visible("The selected plots held 24 natives and 9 weeds in 2021.")
  tab.click("2022")
  expect tab.texts(css("#species-found, #last-time")) == [
    "The selected plots held 24 natives and 8 weeds in 2022.",
    "That's as many natives as in 2021.",
  ]
}

// These differences are from a separate calculation, on the Field sheets downloads.
test "two years with different numbers of plots are compared in those that they share" {
  set_time_limit(120s)
  tab = open_species()
  expect natives_in(tab, "2026")
    == ("35 natives", "The 70 plots surveyed both times held as many natives as in 2025.")
  expect natives_in(tab, "2024")
    == ("34 natives", "The 66 plots surveyed both times held as many natives as in 2023.")

  // West pit held 27 in 2019, when all 14 of its plots were visited.
  pick_area(tab, "West pit")
  expect natives_in(tab, "2020")
    == ("24 natives", "The 6 plots surveyed both times held 3 more natives than in 2019.")
  expect natives_in(tab, "2021")
    == ("33 natives", "The 6 plots surveyed both times held 2 more natives than in 2020.")
}

test "only the plots that were surveyed both times are compared" {
  set_time_limit(120s)
  tab = open_species()
  expect natives_in(tab, "2021")
    == ("36 natives", "The 24 plots surveyed both times held 2 more natives than in 2020.")
  tab.click("Fresh topsoil")
  expect natives_in(tab, "2024").1
    == "The 11 plots surveyed both times held as many natives as in 2023."
  pick_area(tab, "Mill site")
  expect natives_in(tab, "2024").1
    == "The 3 plots surveyed both times held 1 more native than in 2023."
  tab.click("Ripped only")
  expect natives_in(tab, "2020").1 == "None of them was surveyed in both 2019 and 2020."
  load(tab, "{heading}\n2027,WP1,Jarrah,50")
  pick_area(tab, "West pit")
  expect natives_in(tab, "2027")
    == ("1 native", "The 1 plot surveyed both times held 12 fewer natives than in 2026.")
}

test "a second plot isn't called a gain, though it doubles the count" {
  set_time_limit(120s)
  tab = open_species()
  load(tab, "{heading}\n2027,WP1,Jarrah,50\n2028,WP1,Jarrah,50\n2028,WP2,Marri,50")
  expect natives_in(tab, "2028")
    == ("2 natives", "The 1 plot surveyed both times held as many natives as in 2027.")
}

test "a loaded bare sheet is a survey to compare with, until it's removed" {
  set_time_limit(120s)
  tab = open_tab("/")
  load(tab, "{heading}\n2025,GP1,,0")
  pick_plot(tab, "GP1")
  tab.click(role(:tab, "Species"))
  expect natives_in(tab, "2025") == ("0 natives", "That's 9 fewer natives than in 2024.")
  expect natives_in(tab, "2026") == ("10 natives", "That's 10 more natives than in 2025.")
  remove_loaded(tab)
  expect tab.texts(css("#last-time")) == ["That's 1 more native than in 2025."]
}

test "neither year needs its undisturbed plots, and empty years between are skipped" {
  set_time_limit(120s)
  tab = open_tab("/")
  load(tab, "{heading}\n2029,WP1,Jarrah,50")
  pick_plot(tab, "WP1")
  tab.click(role(:tab, "Species"))
  expect natives_in(tab, "2029") == ("1 native", "That's 12 fewer natives than in 2026.")
  load(tab, "{heading}\n2030,WP2,Jarrah,50\n2031,WP1,,0")
  expect natives_in(tab, "2031") == ("0 natives", "That's 1 fewer native than in 2029.")
}
