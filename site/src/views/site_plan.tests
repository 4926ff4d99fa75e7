import test_tabs { css, open_tab }
import ../helpers { number }
import ../map/bushes
import ../rules/examples { west_pit_plot }
import ../rules/flora { Origin }

with test_tabs

test "plots and areas that weren't visited are drawn empty" {
  tab = open_tab("/")
  expect tab.count(css(".land.unseen")) == 1
  expect tab.count(css(".plot.unseen")) == 11 + 3
  expect tab.attribute(css(".plot[data-tip^='ND12:']"), "data-tip") == "ND12: not surveyed in 2026"
  tab.click("2025")
  expect tab.count(css(".unseen")) == 0
}

test "natives green the plan, and weeds don't" {
  tab = open_tab("/")

  // Ore pad has 32.1% natives and 37.5% weeds.
  edge = shapes.svg_points(plan.outline(:restored(:ore_pad)))
  expect number(tab, ".greening[points='{edge}']", "opacity") == 0.321

  // WP1 has 68.7% natives and 5.4% weeds, and a bush's size goes by cover to the power of 0.8.
  nearby = bushes.by_plot[west_pit_plot(1)]
  for (origin, scale) in [(Origin.native, "0.741"), (Origin.weed, "0.097")] {
    bush = nearby.first_where(one => one.origin == origin) else panic("WP1 has both kinds")
    drawn =
      ".bush-{origin.name}[cx='{bush.position.x.to_fixed(0)}'][cy='{bush.position.y.to_fixed(0)}']"
    expect (number(tab, drawn, "r") / bush.size).to_fixed(3) == scale
  }
}
