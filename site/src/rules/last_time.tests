import ./examples { west_pit_plot, west_pit_visits }

test "the previous survey is the latest earlier one of any selected plot, even a bare one" {
  // They're out of order, plot 3 isn't selected, and no undisturbed plot has a sheet.
  surveys = west_pit_visits([
    (2040, 1, [:marri]),
    (2022, 2, []),
    (2024, 3, [:marri]),
    (2006, 1, [:marri]),
    (2025, 1, [:marri]),
  ])
  selected = Selection([west_pit_plot(1), west_pit_plot(2)])
  expect previous_survey(surveys, selected, 2040) == 2025
  expect previous_survey(surveys, selected, 2025) == 2022
  expect previous_survey(surveys, selected, 2022) == 2006
  expect previous_survey(surveys, selected, 2006) is none
  expect previous_survey(surveys, Selection([]), 2040) is none
  expect previous_survey(west_pit_visits([]), selected, 2040) is none
}

test "with the same plots in both years, each native counts once and no weed does" {
  surveys = west_pit_visits([
    (2020, 1, [:marri, :capeweed, :catsear]),
    (2020, 2, [:marri]),
    (2021, 2, [:marri, :jarrah]),
    (2021, 1, [:balga, :jarrah]),
  ])
  expect change(surveys, selection.of_area(:west_pit), 2020, 2021)
    == Change { gain: 2, plots: 2, has_same_plots: true }
}

test "as many plots aren't the same plots" {
  surveys = west_pit_visits([
    (2020, 1, [:marri, :capeweed, :catsear]),
    (2020, 2, [:marri]),
    (2021, 2, [:marri, :jarrah]),
    (2021, 3, [:balga, :jarrah]),
  ])
  expect change(surveys, selection.of_area(:west_pit), 2020, 2021)
    == Change { gain: 1, plots: 1, has_same_plots: false }
  expect change(surveys, Selection([west_pit_plot(1), west_pit_plot(3)]), 2020, 2021)
    == Change { gain: 0, plots: 0, has_same_plots: false }
}

test "visiting more plots isn't a gain, and visiting fewer isn't a loss" {
  // Each plot has one native of its own throughout, so the plain counts are 1, 2 and 1.
  surveys = west_pit_visits([
    (2020, 1, [:marri]),
    (2021, 1, [:marri]),
    (2021, 2, [:jarrah]),
    (2022, 2, [:jarrah]),
  ])
  year: Year = each(2021, 2022)
  expect change(surveys, selection.of_area(:west_pit), year - 1, year)
    == Change { gain: 0, plots: 1, has_same_plots: false }
}

test "visiting more plots doesn't hide a loss" {
  // The plain count rises from 2 to 3, but the plot that was seen both times falls from 2 to 1.
  surveys = west_pit_visits([
    (2020, 1, [:marri, :balga]),
    (2021, 1, [:marri]),
    (2021, 2, [:jarrah, :zamia]),
  ])
  expect change(surveys, selection.of_area(:west_pit), 2020, 2021)
    == Change { gain: -1, plots: 1, has_same_plots: false }
}
