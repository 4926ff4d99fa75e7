import ../invented/fieldwork
import ./examples { sheet }

test "an area is recognized in any order, with repeats, and with undisturbed plots mixed in" {
  plots = Area.ore_pad.plots().keys()
  expect Selection(plots.reversed() + plots + Stand.ridge.plots().keys()).area() == :ore_pad
  expect Selection(plots[1..]).area() is none
}

test "toggling adds what's partly selected, and removes what's wholly selected" {
  compost = of_area(:ore_pad).toggled(of_treatment(:compost))
  expect compost.treatment() == :compost
  expect compost.toggled(of_area(:ore_pad)).area() == :gravel_pit
}

test "a selection is made of whole areas only if it has no plot more or less" {
  plots = of_treatment(:compost).plots.keys()
  expect Selection(plots.reversed()).whole_areas() == [:gravel_pit, :ore_pad]
  expect Selection(plots[1..]).whole_areas().is_empty()
  expect Selection(plots + Area.west_pit.plots().keys()[..1]).whole_areas().is_empty()
  expect Selection([]).whole_areas().is_empty()
}

test "a stand counts once for two areas, and not at all for one that wasn't surveyed" {
  surveys = fieldwork.invent()
  neighbors = of_area(:west_pit).toggled(of_area(:north_dump)).sample(surveys, 2025)
  expect (neighbors.restored.size, neighbors.reference.size) == (28, 12)
  expect of_treatment(:fresh_topsoil).sample(surveys, 2025).stands == [:ridge, :woodland]
  expect of_treatment(:fresh_topsoil).sample(surveys, 2026).stands == [:ridge]
}

test "a sample has one sheet for each selected plot that was visited that year, and no others" {
  west = Area.west_pit.plots().keys()
  (thin, lush, forest) = (sheet([(:jarrah, 10)]), sheet([(:jarrah, 900)]), sheet([(:marri, 500)]))
  var surveys = Surveys { sheets: Map() }
  surveys.sheets[(2020, west[0])] = thin
  surveys.sheets[(2019, west[1])] = lush
  surveys.sheets[(2020, west[2])] = lush
  surveys.sheets[(2020, Stand.ridge.plots().keys()[0])] = forest
  surveys.sheets[(2021, Stand.ridge.plots().keys()[1])] = lush
  surveys.sheets[(2020, Stand.creek.plots().keys()[0])] = lush
  expect Selection([west[0], west[1], west[0]]).sample(surveys, 2020)
    == Sample { restored: [thin], reference: [forest], stands: [:ridge], sources: [:ridge] }
  expect Selection([]).sample(surveys, 2020)
    == Sample { restored: [], reference: [], stands: [], sources: [] }
}
