import test_tabs { BrowserTab, css, open_tab, role }
import ./helpers { area_label, selection_title, tiles }
import ./rules/mine

with test_tabs

const drawing = role(:img, "Site plan")

// This goes round WP1, WP2 and WP6.
const three_plots = [(55.0, 322.0), (140.0, 322.0), (100.0, 400.0), (70.0, 380.0)]
const ore_pad = [(545.0, 60.0), (740.0, 60.0), (740.0, 210.0), (545.0, 210.0)]

fn start_drawing(tab: BrowserTab, points: [(F64, F64)]) {
  for i, (x, y) in points {
    tab.point_at(drawing, x, y)
    if i == 0 { tab.pointer_down() }
  }
}

fn draw(tab: BrowserTab, points: [(F64, F64)]) {
  start_drawing(tab, points)
  tab.pointer_up()
}

test "the figures follow a lasso while it's drawn, and stay when it's let go" {
  tab = open_tab("/")
  start_drawing(tab, three_plots)
  expect selection_title(tab) == "3 plots in West pit" and tab.count(css(".lasso")) == 1
  tab.pointer_up()
  tab.point_at(drawing, 430.0, 330.0)
  expect tab.count(css(".lasso")) == 0
  expect tiles(tab) == ["113.8%", "65.1%", "62.4%", "4.1%"]
}

test "the comparison with last time follows a lasso while it's drawn" {
  tab = open_tab("/")
  tab.click("2021")
  tab.click(role(:tab, "Species"))
  start_drawing(tab, three_plots)
  expect tab.texts(css("#selected, #last-time"))
    == ["3 plots in West pit", "That's 2 more natives than in 2020."]
}

test "a new lasso replaces the last, and one with Shift adds each plot once" {
  tab = open_tab("/")
  draw(tab, ore_pad)
  expect selection_title(tab) == "Ore pad"
  draw(tab, three_plots)
  tab.key_down("shift")
  draw(tab, [(55.0, 322.0), (255.0, 322.0), (255.0, 355.0), (55.0, 355.0)])
  expect selection_title(tab) == "6 plots in West pit"
}

test "Escape drops a lasso that's half drawn, and then the selection" {
  tab = open_tab("/")
  tab.click("Compost")
  start_drawing(tab, three_plots)
  tab.press("escape")
  tab.pointer_up()
  expect selection_title(tab) == "Compost" and tab.count(css(".lasso")) == 0
  tab.press("escape")
  expect selection_title(tab) == "All restored ground"
}

test "Escape that's held down drops the lasso, and not the selection too" {
  tab = open_tab("/")
  tab.click("Compost")
  start_drawing(tab, three_plots)
  tab.key_down("escape")
  tab.key_repeat("escape")
  expect selection_title(tab) == "Compost" and tab.count(css(".lasso")) == 0
}

test "a shaky click picks one plot, and a click between plots picks the area" {
  tab = open_tab("/")
  draw(tab, [(79.0, 339.0), (82.0, 341.0)])
  expect selection_title(tab) == "Plot WP1 in West pit"
  draw(tab, [(150.0, 445.0)])
  expect selection_title(tab) == "West pit"
}

test "undisturbed plots are left out of a lasso" {
  tab = open_tab("/")
  draw(tab, [(545.0, 60.0), (990.0, 60.0), (990.0, 210.0), (545.0, 210.0)])
  expect selection_title(tab) == "Ore pad"
}

test "a lasso with no restored plots says why, and keeps the selection" {
  tab = open_tab("/")
  tab.click("Compost")
  draw(tab, [(20.0, 80.0), (240.0, 80.0), (240.0, 200.0), (20.0, 200.0)])
  expect tab.has_text(css(".toasts"), "Undisturbed plots are the yardstick.")
  draw(tab, [(380.0, 280.0), (480.0, 280.0), (430.0, 350.0)])
  expect tab.has_text(css(".toasts"), "The lasso caught no plots.")
  expect selection_title(tab) == "Compost"
}

test "a second finger doesn't disturb the first one's lasso" {
  tab = open_tab("/")
  tab.finger_down(drawing, 545.0, 40.0)
  tab.finger_move(drawing, 740.0, 40.0)
  tab.finger_down(drawing, 150.0, 445.0, finger: 2)
  tab.finger_move(drawing, 30.0, 300.0, finger: 2)
  tab.finger_up(finger: 2)
  tab.finger_move(drawing, 740.0, 210.0)
  tab.finger_move(drawing, 545.0, 210.0)
  tab.finger_up()
  expect selection_title(tab) == "Ore pad"
}

test "a single plot's share of species is exact" {
  tab = open_tab("/")
  for (year, position, name, share) in [
    ("2017", (79.0, 339.0), "Plot WP1 in West pit", "50.0%"),   // 6 against 12
    ("2017", (212.0, 374.0), "Plot WP9 in West pit", "75.0%"),  // 9 against 12
    ("2019", (856.0, 390.0), "Plot EP5 in East pit", "40.0%"),  // 5 against 12.5
  ] {
    tab.click(year)
    draw(tab, [position])
    expect tab.texts(css("#selected, #tile-richness strong")) == [name, share]
  }
}

test "five plots of an area get no target and no verdict, and four are too few" {
  tab = open_tab("/")
  draw(tab, [(55.0, 322.0), (255.0, 322.0), (255.0, 355.0), (55.0, 355.0)])
  expect selection_title(tab) == "5 plots in West pit"
  expect tiles(tab) == ["104.6%", "72.2%", "65.4%", "2.1%"]
  expect tab.count(css(".standing")) == 0
  expect tab.count(css("#explanation .mark")) == 0
  tab.key_down("shift")
  draw(tab, [(79.0, 339.0)])
  expect tiles(tab) == ["105.2%", "73.6%", "64.6%", "1.3%"]
  expect tab.count(css(".standing", text: "too few plots")) == 4
}

test "an area that's lassoed in two goes has its own figures and verdict, even before letting go" {
  tab = open_tab("/")
  draw(tab, [(545.0, 120.0), (740.0, 120.0), (740.0, 210.0), (545.0, 210.0)])
  expect selection_title(tab) == "5 plots in Ore pad"
  tab.key_down("shift")
  start_drawing(tab, [(545.0, 86.0), (740.0, 86.0), (740.0, 120.0), (545.0, 120.0)])
  expect tiles(tab) == ["78.7%", "49.8%", "32.1%", "37.5%"]
  expect tab.count(css("#explanation .mark.is-slipping")) == 1
}

// Touches a point of the plan, and slides so many of the screen's pixels before letting go.
fn tap(tab: BrowserTab, point: Point, slide: F64) {
  units = slide * plan.width / tab.bounding_box(drawing).width
  tab.finger_down(drawing, point.x, point.y)
  tab.finger_move(drawing, point.x + units, point.y)
  tab.finger_up()
}

test "on a phone, a tap that slides four pixels still picks its plot" {
  tab = open_tab("/")
  tab.resize(390, 800)
  tap(tab, Point(155.0, 409.0), 4.0)
  expect selection_title(tab) == "Plot WP12 in West pit"
}

test "on a phone, a tap on a plot under an area's label picks the plot" {
  tab = open_tab("/")
  tab.resize(390, 800)
  tap(tab, Point(155.0, 339.0), 0.0)
  expect selection_title(tab) == "Plot WP3 in West pit"
}

test "on any screen, an unsteady tap picks a plot in each area's top row, and its label the area" {
  set_time_limit(120s)
  tab = open_tab("/")
  tab.resize(each(360, 800), 900)
  for area in mine.Area.all {
    plot = mine.Plot { land: :restored(area), number: 2 }
    tap(tab, plan.positions[plot], 8.0)
    expect selection_title(tab) == "Plot {plot.code()} in {area.label}"
    tab.tap(css(area_label(area.label)))
    expect selection_title(tab) == area.label
  }
}
