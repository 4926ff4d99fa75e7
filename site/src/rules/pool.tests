import ./examples { sheet }

fn three_plots() -> List<Sheet> {
  [sheet([(:jarrah, 200), (:capeweed, 50)]), sheet([(:zamia, 5), (:jarrah, 100)]), sheet([])]
}

test "a species in two plots is listed once, and its cover is added up" {
  natives = Pool(three_plots(), :native)
  expect natives.species().keys() == [:jarrah, :zamia]
  expect natives.tally(:jarrah) == Tally { plots: 2, cover: 300 }
  expect natives.total_cover() == 305
}

test "weeds have a pool of their own, and a bare plot is still a plot" {
  weeds = Pool(three_plots(), :weed)
  expect weeds.species().keys() == [:capeweed]
  expect (weeds.plots, weeds.total_cover()) == (3, 50)
}
