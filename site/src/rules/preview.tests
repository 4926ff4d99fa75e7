import ../invented/fieldwork
import ./examples { batch_of }

test "sheets are counted by year, and the order of a sheet's rows doesn't change it" {
  surveys = batch_of("2025,WP1,Jarrah,5\n2025,WP1,Marri,6\n2025,WP2,,0\n2025,WP3,Marri,1")
    .over(Surveys { sheets: Map() })
  file = batch_of("2030,WP1,,0\n2025,WP1,Marri,6\n2025,WP1,Jarrah,5\n2025,WP2,Marri,1\n2025,WP3,,0")
  expect count_sheets(file, surveys) == [
    YearCount { year: 2025, new: 0, replaced: 2, unchanged: 1 },
    YearCount { year: 2030, new: 1, replaced: 0, unchanged: 0 },
  ]
}

test "a sheet can change a later year's mark, and is previewed against what's loaded already" {
  (built_in, file) = (fieldwork.invent(), batch_of("2025,OP1,Capeweed,100"))
  expect changed_marks(Batch(), file, built_in, Targets {})
    == [MarkChange { area: :ore_pad, year: 2026, before: :slipping, after: :stalled }]
  expect changed_marks(file, file, built_in, Targets {}).is_empty()
}
