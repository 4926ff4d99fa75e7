// These open the page on surveys with gaps that the invented ones don't have.
import test_tabs { css, open_tab, role }

// The invented surveys, with only so many plots of West pit and of its reference visited in 2026.
data Shortened { restored: Int, reference: Int }

Shortened is Archive {
  fn surveys(self) -> Surveys {
    var kept = fieldwork.invent()
    kept.sheets.retain((visit, _) => match (visit.0, visit.1.land) {
      (2026, :restored(:west_pit)) => visit.1.number <= @restored
      (2026, :undisturbed(:ridge)) => visit.1.number <= @reference
      else => true
    })

    kept
  }
}

test "an area isn't judged against four undisturbed plots"
    with test_tabs, Archive = Shortened { restored: 14, reference: 4 } {
  tab = open_tab("/")
  tab.click("West pit: Too few plots")
  expect tab.texts(css("#effort"))
    == ["14 of 14 plots surveyed in 2026, against 4 undisturbed plots in Ridge forest."]
}

test "nothing is on target against one undisturbed plot"
    with test_tabs, Archive = Shortened { restored: 14, reference: 1 } {
  tab = open_tab("/")
  tab.click("West pit: Too few plots")
  expect tab.count(css(".standing", text: "too few plots")) == 4
  expect tab.has_text(css("#effort"), "against 1 undisturbed plot in")
}

test "an area that was visited isn't told otherwise because its reference wasn't"
    with test_tabs, Archive = Shortened { restored: 14, reference: 0 } {
  tab = open_tab("/")
  tab.click("West pit: Too few plots")
  expect tab.texts(css("#explanation"))
    == ["Too few plots. A verdict needs at least 5 surveyed plots on each side."]
}

test "the tables do without a stand that nobody visited"
    with test_tabs, Archive = Shortened { restored: 14, reference: 0 } {
  tab = open_tab("/")
  tab.click("West pit: Too few plots")
  tab.click("Treatments")
  expect tab.texts(css("tbody tr > :first-child")) == ["Compost", "Ripped only"]
  tab.click(role(:tab, "Species"))
  expect tab.texts(css("tbody tr"))[0]
    == "Jarrah Eucalyptus marginata tree Returned 12 of 14 not surveyed"
}
