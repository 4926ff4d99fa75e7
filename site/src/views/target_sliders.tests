import test_tabs { css, open_tab }

with test_tabs

test "easing the two targets that North dump misses lets it pass, and one alone doesn't" {
  tab = open_tab("/")
  tab.click("Targets")
  tab.type("Weed cover target", "12")
  expect tab.is_visible("North dump: Recovering")
  tab.type("Native cover target", "44")
  expect tab.is_visible("North dump: Meets targets")
  expect tab.is_visible("North dump in 2026: Meets targets")
}

test "even targets that ask for nothing don't pass an area that wasn't surveyed" {
  tab = open_tab("/")
  tab.click("Targets")
  for name in ["Native species", "Likeness", "Native cover"] { tab.type("{name} target", "0") }
  tab.type("Weed cover target", "100")
  expect tab.is_visible("In 2026, 7 of 8 areas meet every target.")
  expect tab.is_visible("East pit: Not surveyed")
}

test "changed targets outlast a reload, say so, and can be put back" {
  tab = open_tab("/")
  tab.click("Targets")
  tab.type("Likeness target", "70")
  tab.reload()
  expect tab.texts(css("#tile-likeness .target")) == ["Target ≥ 70%"]
  tab.click("Use the team's targets")
  expect tab.texts(css("#tile-likeness .target")) == ["Target ≥ 50%"]
  expect not tab.is_visible("Use the team's targets")
}

test "two tabs can each change a target without undoing the other's" {
  (first, second) = (open_tab("/"), open_tab("/"))
  first.click("Targets")
  second.click("Targets")
  first.type("Likeness target", "60")
  second.type("Weed cover target", "5")
  expect first.value("Likeness target") == "60" and first.value("Weed cover target") == "5"
}
