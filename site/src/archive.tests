// These open the page on surveys with gaps that the invented ones don't have.
import test_tabs { BrowserTab, css, open_tab, role, wait }
import ./helpers { explanation, pick_area, year_shown }
import ./rules/examples { sheet }
import ./rules/mine { Area, Stand, Year }
import ./rules/surveys { Cover }

// The invented surveys, with only so many plots of West pit and of its reference visited in 2026.
data Shortened { restored: Int, reference: Int }

Shortened is Archive {
  fn surveys(self) -> Surveys {
    var kept = fieldwork.invent()
    kept.sheets.retain((visit, _) => match (visit.0, visit.1.land) {
      (2026, :restored(:west_pit)) => visit.1.number <= @restored
      (2026, :undisturbed(:ridge)) => visit.1.number <= @reference
      else => true
    })

    kept
  }
}

test "an area isn't judged against four undisturbed plots"
    with test_tabs, Archive = Shortened { restored: 14, reference: 4 } {
  tab = open_tab("/")
  tab.click("West pit: Too few plots")
  expect tab.texts(css("#effort"))
    == ["14 of 14 plots surveyed in 2026, against 4 undisturbed plots in Ridge forest."]
}

test "West pit has too few plots with seven of its fourteen, and passes with eight"
    with test_tabs, Archive = Shortened { restored: 0, reference: 0 } {
  (restored, verdict) = each((7, "Too few plots"), (8, "Meets targets"))
  Archive.surveys.answer_next(Shortened { restored, reference: 12 }.surveys())
  expect open_tab("/").is_visible("West pit: {verdict}")
}

test "nothing is on target against one undisturbed plot"
    with test_tabs, Archive = Shortened { restored: 14, reference: 1 } {
  tab = open_tab("/")
  tab.click("West pit: Too few plots")
  expect tab.count(css(".standing", text: "too few plots")) == 4
  expect tab.has_text(css("#effort"), "against 1 undisturbed plot in")
}

test "an area that was visited isn't told otherwise because its reference wasn't"
    with test_tabs, Archive = Shortened { restored: 14, reference: 0 } {
  tab = open_tab("/")
  tab.click("West pit: Too few plots")
  expect explanation(tab)
    == "Too few plots. A verdict needs 8 of its 14 plots surveyed, and at least 5 in Ridge forest."
}

test "the tables do without a stand that nobody visited"
    with test_tabs, Archive = Shortened { restored: 14, reference: 0 } {
  tab = open_tab("/")
  tab.click("West pit: Too few plots")
  tab.click("Treatments")
  expect tab.texts(css("tbody tr > :first-child")) == ["Compost", "Ripped only"]
  tab.click(role(:tab, "Species"))
  expect tab.texts(css("tbody tr"))[0]
    == "Jarrah Eucalyptus marginata tree Returned 12 of 14 not surveyed"
}

// In 2026, West pit is all that was surveyed of Fresh topsoil. Stored topsoil has 20 plots, and is
// held against Ridge forest and all of Creek forest.
test "the page asks for most of an area, five plots of a treatment, and five in each stand"
    with test_tabs, Archive = Shortened { restored: 0, reference: 0 } {
  set_time_limit(120s)
  (restored, reference) = (each(0, 4, 5, 8), each(0, 4, 5))
  Archive.surveys.answer_next(Shortened { restored, reference }.surveys())
  has_enough = restored >= 8 and reference >= 5
  tab = open_tab("/")
  pick_area(tab, "West pit")
  expect tab.count(css(".standing:not(.unsure)")) == if has_enough { 4 } else { 0 }
  expect tab.has_text(css("#explanation"), "Nobody visited") == (restored == 0)
  expect tab.has_text(css("#explanation"), "at least 5") == (restored > 0 and not has_enough)
  tab.click("Stored topsoil")
  expect tab.count(css(".standing:not(.unsure)")) == if reference >= 5 { 4 } else { 0 }
  tab.click("Treatments")
  expect tab.has_text(css("tbody"), "Fresh topsoil") == (restored >= 5 and reference >= 5)
  expect tab.has_text(css("tbody"), "Stored topsoil") == (reference >= 5)
}

// Every plot of Gravel pit and of its reference, with this much jarrah in each year.
fn jarrah_alone(covers: [(Year, Cover)]) -> Surveys {
  var filed = Surveys { sheets: Map() }
  for (year, cover) in covers {
    for plot in Area.gravel_pit.plots().union(Stand.creek.plots()) {
      filed.sheets[(year, plot)] = sheet([(:jarrah, cover)])
    }
  }

  filed
}

fn open_gravel_pit(filed: Surveys) -> BrowserTab {
  Archive.surveys.answer_next(filed)
  tab = open_tab("/")
  pick_area(tab, "Gravel pit")
  tab
}

test "twenty years on, an area that has just halved its gap is recovering"
    with test_tabs, Archive = InventedArchive {} {
  (cover, verdict, gap) = each((250, "Recovering", "20.0"), (249, "Stalled", "20.1"))
  tab = open_gravel_pit(jarrah_alone([(2006, 50), (2026, cover)]))
  expect explanation(tab)
    == "{verdict}. It misses on native cover. Its gap to the targets was 40.0 points in 2006, "
      + "and is now {gap}, with species counted in 7 plots."

  // The trends run from 2017, so they have no place for the baseline.
  expect tab.count(css("#tile-native_cover circle")) == 1
}

test "a gap that grows by 5.0 points is a slip, and one that grows by 4.9 isn't"
    with test_tabs, Archive = InventedArchive {} {
  expect explanation(open_gravel_pit(jarrah_alone([(2025, 300), (2026, 250)])))
    == "Slipping. It misses on native cover. Its gap to the targets was 15.0 points in 2025, "
      + "and is now 20.0, with species counted in 7 plots."
  expect explanation(open_gravel_pit(jarrah_alone([(2025, 300), (2026, 251)])))
    == "Recovering. It misses on native cover. It's too soon to tell whether it has stalled."
}

test "clearing the weeds doesn't hide a slip in the natives"
    with test_tabs, Archive = InventedArchive {} {
  var filed = jarrah_alone([(2025, 300), (2026, 250)])
  for plot in Area.gravel_pit.plots() {
    filed.sheets[(2025, plot)] = sheet([(:jarrah, 300), (:capeweed, 400)])
  }

  expect explanation(open_gravel_pit(filed))
    == "Slipping. It misses on native cover. "
      + "Its gap to the native targets was 15.0 points in 2025, and is now 20.0, "
      + "with species counted in 7 plots."
}

test "three stalls and three slips are counted and not named"
    with test_tabs, Archive = InventedArchive {} {
  var filed = Surveys { sheets: Map() }
  for plot in mine.all_plots() {
    cover: Cover = match plot.land {
      :restored(:west_pit | :east_pit | :north_dump) => 300
      :restored(:south_dump | :gravel_pit | :ore_pad) => 200
      else => 450
    }

    filed.sheets[(2023, plot)] = sheet([(:jarrah, 300)])
    filed.sheets[(2026, plot)] = sheet([(:jarrah, cover)])
  }

  expect open_gravel_pit(filed).texts(css("#headline"))
    == ["In 2026, 2 of 8 areas meet every target. 3 have stalled. 3 are slipping."]
}

test "the years run from 2017 to the latest with a sheet, through the empty ones"
    with test_tabs, Archive = InventedArchive {} {
  tab = open_gravel_pit(jarrah_alone([(2006, 50), (2023, 300), (2029, 450)]))
  years = List.filled_by(13, i => "{2017 + i}")
  expect tab.texts(css(".years button")) == years
  expect tab.texts(css("thead th"))[1..] == years + ["Soil treatment", "Held against"]
  expect year_shown(tab) == "2029"
  expect tab.is_visible("Gravel pit in 2028: Not surveyed")

  // The trend's axis runs from 6 to 234, and 2023 is halfway along it.
  expect tab.texts(css("#tile-likeness footer span")) == ["2017", "Target ≥ 50%", "2029"]
  expect tab.attribute(css("#tile-likeness [data-tip$='2023']"), "cx") == "120"

  tab.click("2026")
  tab.click("Play the years")
  wait(1500ms)
  expect year_shown(tab) == "2027"
  wait(10s)
  expect year_shown(tab) == "2029"
}
