import ./examples { batch_of, ridge_plot, sheet, west_pit_plot }

const wp1 = west_pit_plot(1)

fn found(species: Species, cover: Cover) -> Entry {
  Entry { year: 2027, plot: wp1, plant: Plant { species, cover } }
}

fn bare(year: Year, plot: Plot) -> Entry { Entry { year, plot, plant: none } }

test "a sheet has each species once, and may total exactly 100%" {
  var batch = Batch()
  batch.add(found(:jarrah, 600))
  expect batch.add(found(:jarrah, 50)) fails Misfit.listed_twice(:jarrah)
  expect batch.add(found(:capeweed, 401)) fails Misfit.over_full(1001)
  batch.add(found(:capeweed, 400))
  expect batch.sheets.values() == [sheet([(:jarrah, 600), (:capeweed, 400)])]
}

test "a bare plot has just one row" {
  var batch = Batch()
  batch.add(bare(2027, wp1))
  expect batch.add(bare(2027, wp1)) fails Misfit.already_bare
  expect batch.add(found(:jarrah, 1)) fails Misfit.already_bare
  expect batch.sheets.values() == [sheet([])]

  batch = Batch()
  batch.add(found(:jarrah, 1))
  expect batch.add(bare(2027, wp1)) fails Misfit.has_plants
}

test "a visit is to a plot on the plan, from 2017 to 2040, and after any seeding" {
  rf1 = ridge_plot(1)
  sd1 = Plot { land: :restored(:south_dump), number: 1 }
  var batch = Batch()
  expect batch.add(bare(2016, rf1)) fails Misfit.year_out_of_range(2016)
  expect batch.add(bare(2041, rf1)) fails Misfit.year_out_of_range(2041)
  expect batch.add(bare(2020, sd1)) fails Misfit.before_seeding(:south_dump)
  expect batch.add(bare(2027, west_pit_plot(15))) fails Misfit.no_such_plot
  for entry in [bare(2017, rf1), bare(2040, rf1), bare(2021, sd1)] { batch.add(entry) }
  expect batch.sheets.size == 3
}

test "later files add to the loaded sheets, and one that's built in isn't kept" {
  built_in = batch_of("2025,WP1,Jarrah,5\n2025,WP1,Marri,6").over(Surveys { sheets: Map() })
  first = Batch().followed_by(batch_of("2025,WP1,Marri,7\n2026,WP2,,0"), built_in)
  expect first.over(built_in).sheets == batch_of("2025,WP1,Marri,7\n2026,WP2,,0").sheets
  expect first.count_differing(built_in) == 2
  second = first.followed_by(batch_of("2025,WP1,Marri,6\n2025,WP1,Jarrah,5\n2027,WP3,,0"), built_in)
  expect second == batch_of("2026,WP2,,0\n2027,WP3,,0")
}
