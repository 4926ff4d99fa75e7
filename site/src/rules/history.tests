import ./examples { holding, west_pit_and_ridge }

test "a year needs sheets on both sides, and is partial if either side had a plot missed" {
  jarrah = [holding([:jarrah])]
  surveys = west_pit_and_ridge([
    (2024, jarrah.repeat(14), jarrah.repeat(12)),
    (2023, jarrah.repeat(14), jarrah.repeat(11)),
    (2022, jarrah.repeat(13), jarrah.repeat(12)),
    (2021, jarrah.repeat(14), []),
    (2020, [], jarrah.repeat(12)),
  ])
  points = of(surveys, selection.of_area(:west_pit))
  expect points.map(point => (point.year, point.plots, point.is_partial))
    == [(2022, 12, true), (2023, 11, true), (2024, 12, false)]
}
