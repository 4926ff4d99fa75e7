import ./examples { sheet, west_pit_and_ridge }

fn visited(own: Size, reference: Size) -> Surveys {
  (thin, lush) = (sheet([(:jarrah, 300)]), sheet([(:jarrah, 600)]))
  west_pit_and_ridge([(2020, List.filled(own, thin), List.filled(reference, lush))])
}

test "a survey that's large enough has each side's own sheets, and their figures" {
  survey = try to_judge(visited(8, 5), :west_pit, 2020)
  expect (survey.own.size, survey.reference.size, survey.smaller_side()) == (8, 5, 5)
  expect survey.figures()
    == Figures { richness: 1000, likeness: 666, native_cover: 300, weed_cover: 0 }
}

test "one that's too small, or misses a side altogether, isn't given out" {
  (own, reference) = each((7, 12), (14, 4), (14, 0), (0, 12))
  expect to_judge(visited(own, reference), :west_pit, 2020) is none
}
