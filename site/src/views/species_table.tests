import test_tabs { css, open_tab, role }

with test_tabs

test "a species has one row, however many plots hold it" {
  tab = open_tab("/")
  tab.click("Ore pad: Slipping")
  tab.click(role(:tab, "Species"))
  expect tab.texts(css("#species-found"))
    == ["The selected plots held 24 natives and 9 weeds in 2026."]
  expect tab.texts(css("tbody tr")).has("Capeweed Arctotheca calendula herb Weed 8 of 8 1 of 12")
  tab.type(css("input[type=search]"), "banksia")
  expect tab.texts(css("tbody tr")) == [
    "Parrot bush Banksia sessilis shrub Returned 4 of 8 6 of 12",
    "Bull banksia Banksia grandis tree Not found 0 of 8 4 of 12",
    "Couch honeypot Banksia dallanneyi shrub Not found 0 of 8 3 of 12",
  ]
}

test "a species can be followed on the plan through the years" {
  tab = open_tab("/")
  tab.click(role(:tab, "Species"))
  tab.type(css("input[type=search]"), "zamia")
  tab.click("Find Zamia")
  expect tab.count(css(".plot .sighting")) == 27 and tab.count(css(".plot .arc")) == 0
  expect tab.attribute(css(".plot[data-tip^='RF1:']"), "data-tip") == "RF1: 4.1% Zamia"
  expect tab.attribute(css(".plot[data-tip^='RF3:']"), "data-tip") == "RF3: no Zamia"
  tab.click("2017")
  expect tab.count(css(".plot .sighting")) == 23
  tab.click("Show ground cover")
  expect tab.count(css(".plot .sighting")) == 0 and tab.count(css(".plot .arc")) > 0
}

test "with no survey, no species is called missing" {
  tab = open_tab("/")
  tab.click("East pit: Not surveyed")
  tab.click(role(:tab, "Species"))
  expect tab.is_visible("None of the selected plots were surveyed in 2026.")
}

test "Escape closes a filter and keeps the selection" {
  tab = open_tab("/")
  tab.click("Compost")
  tab.click(role(:tab, "Species"))
  tab.click("Filter by Standing")
  expect tab.is_visible(role(:checkbox))
  tab.press("escape")
  expect not tab.is_visible(role(:checkbox))
  tab.press_in(css("input[type=search]"), "escape")
  expect tab.texts(css("#selected")) == ["Compost"]
}
