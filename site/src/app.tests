import test_tabs { css, open_tab, role }

with test_tabs

test "closing the method with Escape keeps the selection" {
  tab = open_tab("/")
  tab.click("Compost")
  tab.click("Method")
  expect tab.has_text(css("dialog"), "at least 5 plots on each side")
  tab.press("escape")
  expect tab.count(css("dialog")) == 0 and tab.texts(css("#selected")) == ["Compost"]
}

test "the page fits a phone, whichever table is open" {
  tab = open_tab("/")
  tab.resize(360, 740)
  tab.click("Targets")
  for name in ["Scorecard", "Treatments", "Species"] {
    tab.click(role(:tab, name))
    expect not tab.overflows_horizontally(css("html"))
  }
}

test "random use never breaks the page" {
  set_time_limit(120s)
  open_tab("/").run_random_steps(80)
}

test "Escape drops an area that was picked in the scorecard" {
  tab = open_tab("/")
  tab.click("Ore pad in 2023: Recovering")
  tab.press("escape")
  expect tab.texts(css("#selected")) == ["All restored ground"]
}
