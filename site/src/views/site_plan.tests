import test_tabs { BrowserTab, css, open_tab, role, wait }
import ../helpers { number }
import ../map/bushes
import ../rules/examples { west_pit_plot }
import ../rules/flora { Origin }

with test_tabs

test "a plot's ring shows that year's sheet" {
  tab = open_tab("/")
  ring = ".plot[data-tip^='OP1:']"
  expect tab.attribute(css(ring), "data-tip") == "OP1: 29.3% natives, 43.7% weeds"
  expect tab.attribute(css("{ring} .natives"), "stroke-dasharray") == "293 1000"
  expect tab.attribute(css("{ring} .weeds"), "stroke-dasharray") == "730 1000"
}

test "plots and areas that weren't visited are drawn empty" {
  tab = open_tab("/")
  expect tab.count(css(".land.unseen")) == 1
  expect tab.count(css(".plot.unseen")) == 11 + 3
  expect tab.attribute(css(".plot[data-tip^='ND12:']"), "data-tip") == "ND12: not surveyed in 2026"
  tab.click("2025")
  expect tab.count(css(".unseen")) == 0
}

test "natives green the plan, and weeds don't" {
  tab = open_tab("/")

  // Ore pad has 32.1% natives and 37.5% weeds.
  edge = shapes.svg_points(plan.outline(:restored(:ore_pad)))
  expect number(tab, ".greening[points='{edge}']", "opacity") == 0.321

  // WP1 has 68.7% natives and 5.4% weeds, and a bush's size goes by cover to the power of 0.8.
  nearby = bushes.by_plot[west_pit_plot(1)]
  for (origin, scale) in [(Origin.native, "0.741"), (Origin.weed, "0.097")] {
    bush = nearby.first_where(one => one.origin == origin) else panic("WP1 has both kinds")
    drawn =
      ".bush-{origin.name}[cx='{bush.position.x.to_fixed(0)}'][cy='{bush.position.y.to_fixed(0)}']"
    expect (number(tab, drawn, "r") / bush.size).to_fixed(3) == scale
  }
}

test "a plot's tooltip doesn't keep 2017's cover during Play" {
  set_time_limit(120s)
  tab = open_tab("/")
  tab.click("Play the years")
  tab.hover(css(".plot[data-tip^='WP1:']"))
  wait(500ms)
  expect tab.texts(role(:tooltip)) == ["WP1: 15.7% natives, 19.9% weeds"]
  wait(7s)
  expect tab.texts(role(:tooltip)).all(tip => tip == "WP1: not surveyed in 2024")
  wait(2s)
  expect tab.texts(role(:tooltip)).all(tip => tip == "WP1: 68.7% natives, 5.4% weeds")
}
