// Other tests read a verdict from its label. These read the mark, which is what most people go by.
import test_tabs { BrowserTab, css, open_tab }
import ../helpers { area_label, pick_area }

with test_tabs

// Each area's verdicts from 2017 to 2026, as a separate program worked them out from the sheets.
const verdicts_by_year: List<(Text, Text)> = [
  ("West pit", "RRR?MMM-MM"),
  ("East pit", "-RRRRRRMM-"),
  ("North dump", "RRR-RRRRRR"),
  ("South dump", "----RRRRRR"),
  ("Gravel pit", "RRR-RRRRMM"),
  ("Ore pad", "RRRRRRvvvv"),
  ("Mill site", "---RRR?RRR"),
  ("Tailings dam", "RRR-SSSSSS"),
]

table letter(verdict: Verdict) -> Text {
  :meets         => "M"
  :recovering    => "R"
  :stalled       => "S"
  :slipping      => "v"
  :too_few_plots => "?"
  :not_surveyed  => "-"
}

fn mark_in(tab: BrowserTab, place: Str) -> Text {
  Verdict.all
    .filter(verdict => tab.count(css("{place} .is-{verdict.name}")) > 0)
    .map(letter)
    .join("")
}

test "the plan marks every area with its own verdict in every year" {
  set_time_limit(120s)
  tab = open_tab("/")
  for i in 0..10 {
    tab.click("{2017 + i}")
    for (area, letters) in verdicts_by_year {
      expect mark_in(tab, area_label(area)) == letters[i..i + 1]
    }
  }
}

test "the scorecard has the same marks, from each area's first survey on" {
  tab = open_tab("/")
  for (area, letters) in verdicts_by_year {
    marks = List.filled_by(10, i => mark_in(tab, "[aria-label^='{area} in {2017 + i}:']"))
    first_survey = letters.bytes.find_where(byte => byte != '-') else panic("it has no survey")
    expect marks.join("") == letters[first_survey..]
  }
}

test "an area's explanation has its mark, and a selection of several areas has none" {
  tab = open_tab("/")
  for (area, letters) in verdicts_by_year {
    pick_area(tab, area)
    expect mark_in(tab, "#explanation") == letters[9..]
  }

  tab.click("Fresh topsoil")
  expect mark_in(tab, "#explanation") == ""
}

test "each verdict has a shape of its own, and only a pass has the tick" {
  tab = open_tab("/")
  shapes = Verdict.all.map(verdict => tab.attribute(css(".legend .is-{verdict.name} path"), "d"))
  expect Set.of(shapes).size == 6
  expect shapes[Int(Verdict.meets)] == "M20 6 9 17l-5-5"
}
