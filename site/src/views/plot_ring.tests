import test_tabs { css, open_tab, role, wait }

with test_tabs

test "a plot's ring shows that year's sheet" {
  tab = open_tab("/")
  ring = ".plot[data-tip^='OP1:']"
  expect tab.attribute(css(ring), "data-tip") == "OP1: 29.3% natives, 43.7% weeds"
  expect tab.attribute(css("{ring} .natives"), "stroke-dasharray") == "293 1000"
  expect tab.attribute(css("{ring} .weeds"), "stroke-dasharray") == "730 1000"
}

test "a plot's tooltip doesn't keep 2017's cover during Play" {
  set_time_limit(120s)
  tab = open_tab("/")
  tab.click("Play the years")
  tab.hover(css(".plot[data-tip^='WP1:']"))
  wait(500ms)
  expect tab.texts(role(:tooltip)) == ["WP1: 15.7% natives, 19.9% weeds"]
  wait(7s)
  expect tab.texts(role(:tooltip)).all(tip => tip == "WP1: not surveyed in 2024")
  wait(2s)
  expect tab.texts(role(:tooltip)).all(tip => tip == "WP1: 68.7% natives, 5.4% weeds")
}
