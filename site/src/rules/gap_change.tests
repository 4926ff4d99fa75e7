import ./examples { cover_only, jarrah_by_year }

test "a change isn't measured from a survey that was too small" {
  var surveys = jarrah_by_year([(2019, 100), (2020, 400), (2023, 400)])
  visited = each(4, 7)
  surveys.sheets.retain((key, _) => key.0 != 2020 or key.1.number <= visited)
  gaps = Gaps { then: 400, now: 100 }
  expect of(surveys, :west_pit, 2023, cover_only, :baseline)
    == GapChange { since: 2019, plots: 5, overall: gaps, natives: gaps }
}

test "a baseline is at least three years back, and the last survey may be only one" {
  surveys = jarrah_by_year([(2019, 100), (2020, 200), (2021, 300), (2022, 350), (2023, 400)])
  expect of(surveys, :west_pit, 2023, cover_only, :baseline)?.since == 2020
  expect of(surveys, :west_pit, 2023, cover_only, :last_judged)?.since == 2022
  expect of(surveys, :west_pit, 2021, cover_only, :baseline) is none
  expect of(surveys, :west_pit, 2024, cover_only, :last_judged) is none
}
