import test_tabs { css, open_tab }

with test_tabs

test "a plot's ring shows that year's sheet" {
  tab = open_tab("/")
  ring = ".plot[data-tip^='OP1:']"
  expect tab.attribute(css(ring), "data-tip") == "OP1: 29.3% natives, 43.7% weeds"
  expect tab.attribute(css("{ring} .natives"), "stroke-dasharray") == "293 1000"
  expect tab.attribute(css("{ring} .weeds"), "stroke-dasharray") == "730 1000"
}

test "plots and areas that weren't visited are drawn empty" {
  tab = open_tab("/")
  expect tab.count(css(".land.unseen")) == 1
  expect tab.count(css(".plot.unseen")) == 11 + 3
  expect tab.attribute(css(".plot[data-tip^='ND12:']"), "data-tip") == "ND12: not surveyed in 2026"
  tab.click("2025")
  expect tab.count(css(".unseen")) == 0
}
