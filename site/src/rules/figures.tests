import ./examples { holding, sheet }

fn forest() -> List<Sheet> { [sheet([(:jarrah, 400), (:zamia, 100), (:catsear, 10)])] }

test "the four figures of a small survey, worked out by hand" {
  restored = [sheet([(:jarrah, 200), (:marri, 301), (:capeweed, 51)]), sheet([(:jarrah, 100)])]

  // One plot has 1.5 natives on average, to the forest's 2. The two share 15% jarrah, and their
  // natives cover 30.05% and 50%, so the likeness is 30 / 80.05.
  expect of(restored, forest())
    == Figures { richness: 750, likeness: 374, native_cover: 300, weed_cover: 26 }
}

test "a plot of nothing but weeds scores nothing, even for a weed that the forest has too" {
  restored = [sheet([(:catsear, 600), (:capeweed, 300)])]
  expect of(restored, forest())
    == Figures { richness: 0, likeness: 0, native_cover: 0, weed_cover: 900 }
}

test "ground that's just like the forest scores in full, however many plots it has" {
  expect of(forest().repeat(7), forest())
    == Figures { richness: 1000, likeness: 1000, native_cover: 500, weed_cover: 10 }
}

test "two bare surveys aren't called alike" { expect of([sheet([])], [sheet([])])?.likeness == 0 }

test "a share of species that's short of a tenth by a hair goes down, however large the survey" {
  (plots, reference_plots) = each((84, 34), (400, 200))
  (jarrah, bare) = ([holding([:jarrah])], [holding([])])

  // Just one way of picking the restored plots finds no jarrah, out of more than 10^23.
  restored = jarrah.repeat(plots - reference_plots) + bare.repeat(reference_plots)
  expect of(restored, jarrah.repeat(reference_plots))?.richness == 999
  expect of(jarrah.repeat(reference_plots), restored)?.richness == 1000
}

test "a trace of weed is never rounded away, and a trace of native is never rounded up" {
  restored = [sheet([(:jarrah, 13), (:capeweed, 1)])] + [sheet([])].repeat(13)
  expect of(restored, forest()) is some(Figures { native_cover: 0, weed_cover: 1, .. })
}

test "likeness is of the average plots, whichever side has more of them" {
  // The means are 30% jarrah and 10% marri, to the forest's 40% jarrah and 10% zamia: 60 / 90.
  patchy = [sheet([(:jarrah, 600)]), sheet([(:marri, 200)])]
  expect of(patchy, forest().repeat(each(1, 5)))?.likeness == 666
  expect of(forest(), patchy)?.likeness == 666
}
