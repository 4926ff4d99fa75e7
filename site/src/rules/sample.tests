import ../invented/fieldwork
import ./examples { ridge_plot, sheet, west_pit_plot }
import ./selection { of_area, of_treatment }

test "a stand counts once for two areas, and not at all for one that wasn't surveyed" {
  surveys = fieldwork.invent()
  neighbors = Sample(surveys, of_area(:west_pit).toggled(of_area(:north_dump)), 2025)
  expect (neighbors.restored.size, neighbors.reference.size) == (28, 12)
  expect Sample(surveys, of_treatment(:fresh_topsoil), 2025).stands == [:ridge, :woodland]
  expect Sample(surveys, of_treatment(:fresh_topsoil), 2026).stands == [:ridge]
}

test "a sample has one sheet for each selected plot that was visited that year, and no others" {
  (thin, lush, forest) = (sheet([(:jarrah, 10)]), sheet([(:jarrah, 900)]), sheet([(:marri, 500)]))
  var surveys = Surveys { sheets: Map() }
  surveys.sheets[(2020, west_pit_plot(1))] = thin
  surveys.sheets[(2019, west_pit_plot(2))] = lush
  surveys.sheets[(2020, west_pit_plot(3))] = lush
  surveys.sheets[(2020, ridge_plot(1))] = forest
  surveys.sheets[(2021, ridge_plot(2))] = lush
  surveys.sheets[(2020, Plot { land: :undisturbed(:creek), number: 1 })] = lush
  found = Sample(surveys, Selection([1, 2, 1].map(west_pit_plot)), 2020)
  missed = [west_pit_plot(2)] + List.filled_by(11, i => ridge_plot(i + 2))
  expect found == Sample { restored: [thin], reference: [forest], stands: [:ridge], missed }
  expect found.surveyed_stands() == [:ridge] and found.missed_stands().is_empty()
  expect Sample(surveys, Selection([]), 2020)
    == Sample { restored: [], reference: [], stands: [], missed: [] }
}
