import ./examples { sheet, west_pit_plot }

test "each visited plot gives its own sheet, even one that's bare or just like another's" {
  (lush, bare) = (sheet([(:jarrah, 900)]), sheet([]))
  var surveys = Surveys { sheets: Map() }
  surveys.sheets[(2021, west_pit_plot(3))] = lush
  surveys.sheets[(2020, west_pit_plot(4))] = bare
  surveys.sheets[(2020, west_pit_plot(2))] = bare
  surveys.sheets[(2020, west_pit_plot(1))] = lush
  expect surveys.of(mine.Area.west_pit.plots(), 2020) == [lush, bare, bare]
  expect surveys.of(mine.Area.east_pit.plots(), 2020).is_empty()
  expect surveys.years() == [2020, 2021]
}
