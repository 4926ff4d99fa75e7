// The figures in the page tests were worked out from the field sheets by a separate program, in
// exact fractions and from the textbook formulas.
import test_tabs { BrowserTab, css, open_tab, role }
import ../helpers {
  download_2025, just_plots, load, pick_area, pick_plot, selection_title, standings, tiles,
}
import ../rules/examples { heading }
import ../rules/mine { Stand }

with test_tabs

test "the page opens on the whole mine in the latest year" {
  tab = open_tab("/")
  expect tab.texts(css("#selected, #effort")) == [
    "All restored ground",
    "70 of 84 plots surveyed in 2026, against 34 undisturbed plots in Ridge forest, Wandoo woodland and Creek forest.",
  ]
  expect tab.texts(css(".tile h3")) == ["Native species", "Likeness", "Native cover", "Weed cover"]
  expect tiles(tab) == ["92.7%", "59.9%", "36.7%", "11.4%"]
  expect tab.texts(css(".target"))
    == ["Target ≥ 70%", "Target ≥ 50%", "Target ≥ 45%", "Target ≤ 10%"]
  expect standings(tab) == [5, 4, 2, 4].map(met => "{met} of 8 areas on target")
}

test "clicking a treatment redraws the figures, and it stays selected in another year" {
  tab = open_tab("/")
  tab.click("Compost")
  expect tiles(tab) == ["88.2%", "63.2%", "41.2%", "24.0%"]
  expect tab.count(css(".plot.selected")) == 15
  expect tab.count(css(".plot:not(.aside)")) == 15 + 22
  tab.click("2021")
  expect tiles(tab) == ["79.8%", "52.1%", "35.8%", "16.4%"]
  tab.click("Whole mine")
  expect tab.count(css(".plot.selected")) == 84
}

test "an area that passed last year has no pass and no figures in a year with no survey" {
  tab = open_tab("/")
  tab.click("2025")
  tab.click("East pit: Meets targets")
  expect tab.count(css(".standing")) == 4
  tab.click("2026")
  expect tab.is_visible("East pit: Not surveyed")
  expect tiles(tab) == ["–", "–", "–", "–"] and tab.count(css(".standing")) == 0
}

test "Shift adds and removes areas, and removing the last goes back to the whole mine" {
  tab = open_tab("/")
  tab.click("Ore pad: Slipping")
  tab.key_down("shift")
  tab.click("Tailings dam: Stalled")
  expect selection_title(tab) == "22 plots in Ore pad and Tailings dam"
  tab.click("Ore pad: Slipping")
  expect tiles(tab) == ["58.2%", "26.2%", "14.8%", "7.2%"]
  tab.click("Tailings dam: Stalled")
  expect selection_title(tab) == "All restored ground"
}

test "one plot is held against its whole stand, and compared at one plot" {
  tab = open_tab("/")
  pick_plot(tab, "WP1")
  expect tab.texts(css("#effort, #compared")) == [
    "1 of 1 plot surveyed in 2026, against 12 undisturbed plots in Ridge forest.",
    "At 1 plot each: 13.0 restored, 11.8 undisturbed",
  ]
  expect tab.is_disabled("Plots to compare at")
}

test "an area that wasn't surveyed adds to a selection's size, and not to its figures" {
  tab = open_tab("/")
  tab.click("Compost")
  tab.key_down("shift")
  pick_area(tab, "East pit")
  expect tab.texts(css("#selected, #effort")) == [
    "26 plots in 3 areas",
    "15 of 26 plots surveyed in 2026, against 22 undisturbed plots in Wandoo woodland and Creek forest.",
  ]
  expect tiles(tab) == ["88.2%", "63.2%", "41.2%", "24.0%"]
  expect standings(tab) == [2, 1, 1, 1].map(met => "{met} of 3 areas on target")
  tab.key_up("shift")
  pick_area(tab, "East pit")
  expect tab.texts(css("#effort")) == ["No plots here were surveyed in 2026."]
}

test "the download is of the selection and the year on show" {
  tab = open_tab("/")
  tab.click("East pit: Not surveyed")
  expect tab.is_disabled("Field sheets")
  tab.click("2025")
  tab.click("Field sheets")
  file = tab.downloads()[0]
  expect file.name == "karrak-hill-2025.csv"
  expect file.text().lines()[1].starts_with("2025,East pit,Fresh topsoil,EP1,")
}

test "26 species against 32.5 is 80.0%, in the figure and in its trend" {
  tab = open_tab("/")
  tab.click("2024")
  tab.click(each("East pit: Meets targets", "Fresh topsoil"))
  expect tab.texts(css("#compared")) == ["At 11 plots each: 26.0 restored, 32.5 undisturbed"]
  expect tiles(tab) == ["80.0%", "67.8%", "47.6%", "5.9%"]
  expect tab.count(css("#tile-richness [data-tip^='80.0% in 2024']")) == 1
}

test "a share of species that's between two tenths goes down, however near the next it is" {
  (year, selection, share) = each(
    ("2022", "Stored topsoil", "76.3%"),         // 76.3975%
    ("2023", "Tailings dam: Stalled", "57.5%"),  // 57.5969%
    ("2025", "Whole mine", "93.1%"),             // The largest selection, of 84 plots against 34.
  )
  tab = open_tab("/")
  tab.click(year)
  tab.click(selection)
  expect tiles(tab)[0] == share
}

// The likeness trend's words for a year, and whether its dot is hollow.
fn dot(tab: BrowserTab, year: Int) -> (Text?, Bool) {
  circle = "#tile-likeness [data-tip*='in {year}']"
  (tab.attribute(css(circle), "data-tip"), tab.count(css("{circle}.partial")) == 1)
}

test "a stand isn't a source until it has a sheet, and the year is partial until it has them all" {
  set_time_limit(120s)
  tab = open_tab("/")
  file = download_2025(tab).replace("2025", "2027")
  load(tab, just_plots(file, ["GP", "OP", "WW"]))
  tab.click("Compost")
  expect tab.texts(css("#effort")) == [
    "15 of 15 plots surveyed in 2027, against 12 undisturbed plots in Wandoo woodland. Creek forest wasn't surveyed.",
  ]
  expect tiles(tab)[1] == "44.8%"
  expect dot(tab, 2027) == ("44.8% in 2027, from some of the plots", true)

  creek = just_plots(file, ["CF"])
  load(tab, creek.lines().filter(line => not line.contains(",CF10,")).join("\n"))
  expect tab.texts(css("#effort")) == [
    "15 of 15 plots surveyed in 2027, against 21 undisturbed plots in Wandoo woodland and Creek forest.",
  ]
  expect dot(tab, 2027) == ("59.4% in 2027, from some of the plots", true)
  load(tab, creek)
  expect dot(tab, 2027) == ("59.4% in 2027", false)
}

test "without Creek forest, whatever is held against it has too few plots" {
  set_time_limit(120s)
  tab = open_tab("/")
  lines = download_2025(tab).replace("2025", "2027").lines().map(line => Text(line))
  load(tab, lines.filter(line => not line.contains(",CF")).join("\n"))
  expect tab.texts(css("#effort")) == [
    "84 of 84 plots surveyed in 2027, against 24 undisturbed plots in Ridge forest and Wandoo woodland. Creek forest wasn't surveyed.",
  ]
  expect tiles(tab) == ["88.8%", "55.0%", "36.5%", "10.2%"]
  expect standings(tab) == List<Text>.filled(4, "too few plots")
  expect tab.texts(css(".area[aria-label$=': Too few plots']"))
    == ["South dump", "Gravel pit", "Tailings dam"]
  tab.click(role(:tab, "Treatments"))
  expect tab.has_text(css("thead"), "Native species in 24 plots")
  expect tab.texts(css("tbody tr > :is(:first-child, :nth-child(3), :nth-child(4), :nth-child(5))"))
    == ["Fresh topsoil", "25", "34.9", "36.0"]
}

test "without any of the three stands, all are named, and no treatment is compared" {
  set_time_limit(120s)
  tab = open_tab("/")
  load(tab, just_plots(download_2025(tab).replace("2025", "2027"), ["WP", "EP", "GP"]))
  expect tab.texts(css("#effort")) == [
    "32 of 84 plots surveyed in 2027. Ridge forest, Wandoo woodland and Creek forest weren't surveyed.",
  ]
  tab.click(role(:tab, "Treatments"))
  expect tab.count(css("tbody tr")) == 0 and tab.is_visible("Too few plots were surveyed in 2027.")
}

test "with no stand surveyed, the plots are against nothing" {
  set_time_limit(120s)
  tab = open_tab("/")
  load(tab, "{heading}\n2027,WP1,Jarrah,50\n2027,GP1,Jarrah,50")
  expect tab.texts(css("#effort"))
    == ["2 of 84 plots surveyed in 2027. Ridge forest and Creek forest weren't surveyed."]
}

test "whichever stands have a sheet, the plots are against just those, and the rest are named next" {
  set_time_limit(120s)

  // Each year has one plot for each stand to be held against, and its own choice of stands.
  choices = List.filled_by(8, bits => Stand.all.filter(stand => (bits >> Int(stand)) % 2 == 1))
  var file = "{heading}\n"
  for i, visited in choices {
    for code in ["WP", "EP", "GP"] { file.add("{2027 + i},{code}1,Jarrah,50\n") }
    for stand in visited { file.add("{2027 + i},{stand.code}2,,0\n") }
  }

  tab = open_tab("/")
  load(tab, file)
  for i, visited in choices {
    tab.click("{2027 + i}")
    (first, second) = tab.texts(css("#effort"))[0].cut_text(". ")
    expect first.contains("against") == not visited.is_empty()
    expect Stand.all.filter(stand => first.contains(stand.label)) == visited
    expect Stand.all.filter(stand => not (second else "").contains(stand.label)) == visited
  }
}
