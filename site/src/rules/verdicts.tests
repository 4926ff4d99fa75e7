import ./examples { cover_only, holding, jarrah_by_year, ridge_plot, sheet, west_pit_and_ridge }
import ./flora { Species }
import ./mine { Plot }
import ./surveys { Sheet }

fn visit(edit surveys: Surveys, plots: Set<Plot>, count: Int, year: Year, found: Sheet) {
  for plot in plots.keys().first_items(count) { surveys.sheets[(year, plot)] = found }
}

fn verdict(surveys: Surveys, year: Year) -> Verdict { judge(surveys, :west_pit, year, cover_only) }

test "an area passes exactly on its target, and not a tenth of a point under" {
  expect verdict(jarrah_by_year([(2020, 500)]), 2020) == :meets
  expect verdict(jarrah_by_year([(2020, 499)]), 2020) == :recovering
}

test "a pass isn't carried into a year with no survey, or over to a neighbor" {
  surveys = jarrah_by_year([(2020, 600), (2022, 600)])
  expect verdict(surveys, each(2019, 2021, 2023, 9999)) == :not_surveyed
  expect judge(surveys, :north_dump, 2020, cover_only) == :not_surveyed
}

test "four good plots aren't enough, on either side" {
  (own, reference) = each((4, 12), (14, 4), (14, 0))
  var surveys = Surveys { sheets: Map() }
  visit(edit surveys, Area.west_pit.plots(), own, 2020, sheet([(:jarrah, 600)]))
  visit(edit surveys, Area.west_pit.reference.plots(), reference, 2020, sheet([(:jarrah, 600)]))
  expect verdict(surveys, 2020) == :too_few_plots
}

test "an area needs more than half of its plots and at least five, and its stand only five" {
  (area, needed) = each(
    (Area.west_pit, 8),
    (Area.east_pit, 6),
    (Area.south_dump, 5),
    (Area.ore_pad, 5),
    (Area.gravel_pit, 5),
  )
  var surveys = Surveys { sheets: Map() }
  visit(edit surveys, area.reference.plots(), 5, 2020, sheet([(:jarrah, 600)]))
  visit(edit surveys, area.plots(), needed - 1, 2020, sheet([(:jarrah, 600)]))
  expect judge(surveys, area, 2020, Targets {}) == :too_few_plots
  visit(edit surveys, area.plots(), needed, 2020, sheet([(:jarrah, 600)]))
  expect judge(surveys, area, 2020, Targets {}) == :meets
}

test "weeds don't make up missing native cover" {
  var surveys = jarrah_by_year([(2020, 300)])
  visit(edit surveys, Area.west_pit.plots(), 8, 2020, sheet([(:jarrah, 300), (:capeweed, 600)]))
  expect verdict(surveys, 2020) == :recovering
}

test "a gap of 40 points has to close by 6 in three years, and by 10 in five" {
  expect verdict(jarrah_by_year([(2020, 100), (2023, 160)]), 2023) == :recovering
  expect verdict(jarrah_by_year([(2020, 100), (2023, 159)]), 2023) == :stalled
  expect verdict(jarrah_by_year([(2020, 100), (2025, 200)]), 2025) == :recovering
  expect verdict(jarrah_by_year([(2020, 100), (2025, 199)]), 2025) == :stalled
}

test "two flat years are too soon to call a stall" {
  expect verdict(jarrah_by_year([(2020, 100), (2022, 100)]), 2022) == :recovering
}

test "early growth doesn't hide a later stall, whatever order the surveys were entered in" {
  expect verdict(jarrah_by_year([(2023, 400), (2020, 400), (2017, 10), (2026, 10)]), 2023)
    == :stalled
}

test "an area that falls a point short has stalled, and one that holds its targets hasn't" {
  expect verdict(jarrah_by_year([(2020, 600), (2023, 490)]), 2023) == :stalled
  expect verdict(jarrah_by_year([(2020, 600), (2023, 500)]), 2023) == :meets
}

test "one bare plot is a survey, though too small a one, and a visit to the reference alone isn't" {
  var surveys = Surveys { sheets: Map() }
  visit(edit surveys, Area.west_pit.reference.plots(), 12, 2020, sheet([(:jarrah, 600)]))
  expect verdict(surveys, 2020) == :not_surveyed
  visit(edit surveys, Area.west_pit.plots(), 1, 2020, sheet([]))
  expect verdict(surveys, 2020) == :too_few_plots
}

test "progress isn't measured from a year when only the reference was too small" {
  var surveys = jarrah_by_year([(2019, 100), (2020, 400), (2023, 400)])
  _ = surveys.sheets.swap_remove((2020, ridge_plot(5)))
  expect verdict(surveys, 2023) == :recovering
}

test "the first and last years that there can be are judged like any others" {
  surveys = jarrah_by_year([(0, 100), (3, 100), (65532, 100), (65535, 160)])
  expect verdict(surveys, 0) == :recovering and verdict(surveys, 3) == :stalled
  expect verdict(surveys, 65532) == :stalled and verdict(surveys, 65535) == :recovering
}

test "from ten years after its baseline on, an area has to have halved its gap" {
  expect verdict(jarrah_by_year([(2000, 100), (2009, 280)]), 2009) == :recovering
  year: Year = each(2010, 2011, 2020, 9999)
  expect verdict(jarrah_by_year([(2000, 100), (year, 300)]), year) == :recovering
  expect verdict(jarrah_by_year([(2000, 100), (year, 299)]), year) == :stalled
}

const species_only = Targets { richness: 100, likeness: 0, native_cover: 0, weed_cover: 100 }

// Plots that have no species in common, so that the count keeps rising with every plot.
fn patchy(plots: Size, species_each: Size) -> List<Sheet> {
  List.filled_by(plots, i => holding(Species.all[i * species_each..(i + 1) * species_each]))
}

// Plots that each hold every species, so that the count doesn't.
fn forest(plots: Size) -> List<Sheet> { List.filled(plots, holding(Species.all)) }

test "surveying more of the forest doesn't make unchanged ground recover" {
  surveys =
    west_pit_and_ridge([(2020, patchy(12, 2), forest(5)), (2023, patchy(12, 2), forest(12))])
  expect judge(surveys, :west_pit, 2023, species_only) == :stalled
}

test "surveying less of the forest doesn't stall ground whose species have doubled" {
  surveys =
    west_pit_and_ridge([(2020, patchy(12, 1), forest(12)), (2023, patchy(12, 2), forest(5))])
  expect judge(surveys, :west_pit, 2023, species_only) == :recovering
}

test "unchanged ground that passed at five plots, and misses at twelve, has stalled" {
  five_species = holding(Species.all[..5])
  surveys = west_pit_and_ridge([
    (2020, List.filled(12, five_species), patchy(5, 1)),
    (2023, List.filled(12, five_species), patchy(12, 1)),
  ])
  expect judge(surveys, :west_pit, 2020, species_only) == :meets
  expect judge(surveys, :west_pit, 2023, species_only) == :stalled
}

type EnoughPlots = Int where 5 <= it <= 12
type MostOfWestPit = Int where 8 <= it <= 14

// One side's plots are all alike, so visiting more or fewer of them can show nothing new.
test "ground that hasn't changed is never recovering, however many plots are visited" (
  varied: [Sheet; 12],
  alike: Sheet,
  before: EnoughPlots,
  after: EnoughPlots,
  own_before: MostOfWestPit,
  own_after: MostOfWestPit,
  drawn: Targets,
) {
  (same, targets) =
    (each(alike, holding([:jarrah]), holding(Species.all)), each(drawn, species_only))
  (first, second) = (List.filled(before, same), List.filled(after, same))
  (own_first, own_second) = (List.filled(own_before, same), List.filled(own_after, same))
  for surveys in [
    west_pit_and_ridge([(2020, varied.list(), first), (2023, varied.list(), second)]),
    west_pit_and_ridge([(2020, own_first, varied.list()), (2023, own_second, varied.list())]),
  ] {
    expect judge(surveys, :west_pit, 2023, targets) is :stalled | :meets
  }
}

test "spraying the weeds doesn't make ground recover whose natives have halved, or never came" {
  (before, after, expected) = each(
    (sheet([(:jarrah, 300), (:capeweed, 600)]), sheet([(:jarrah, 150)]), Verdict.slipping),
    (sheet([(:capeweed, 600)]), sheet([]), Verdict.stalled),
  )
  bush = List.filled(5, sheet([(:jarrah, 600)]))
  surveys =
    west_pit_and_ridge([(2020, List.filled(8, before), bush), (2023, List.filled(8, after), bush)])
  expect judge(surveys, :west_pit, 2023, Targets {}) == expected
}

test "ground that misses only on weeds is recovering while they fall, and stalled if they don't" {
  bush = List.filled(5, sheet([(:jarrah, 600)]))
  weedy = List.filled(8, sheet([(:jarrah, 600), (:capeweed, 400)]))
  sprayed = List.filled(8, sheet([(:jarrah, 600), (:capeweed, 200)]))
  surveys = west_pit_and_ridge([(2020, weedy, bush), (2023, sprayed, bush), (2026, sprayed, bush)])
  expect judge(surveys, :west_pit, 2023, Targets {}) == :recovering
  expect judge(surveys, :west_pit, 2026, Targets {}) == :stalled
}

test "a slip comes before a stall or a recovery, and needs no baseline" {
  expect verdict(jarrah_by_year([(2020, 400), (2021, 350)]), 2021) == :slipping
  expect verdict(jarrah_by_year([(2020, 10), (2022, 400), (2023, 350)]), 2023) == :slipping
  expect verdict(jarrah_by_year([(2020, 10), (2022, 400), (2023, 351)]), 2023) == :recovering
  expect verdict(jarrah_by_year([(0, 400), (65535, 350)]), 65535) == :slipping
  expect verdict(jarrah_by_year([(0, 400), (65535, 351)]), 65535) == :stalled
}

test "a slip is measured from the survey before, and not from a better or a later one" {
  surveys = jarrah_by_year([(2021, 360), (2023, 490), (2022, 320), (2020, 400)])
  expect verdict(surveys, each(2020, 2021, 2022)) == :recovering
}

test "a survey of half the area neither hides a slip nor makes one" {
  (before, between, expected) = each((400, 300, Verdict.slipping), (300, 400, Verdict.recovering))
  var surveys = jarrah_by_year([(2020, before), (2021, between), (2022, 300)])
  surveys.sheets.retain((key, _) => key.0 != 2021 or key.1.number <= 7)
  expect verdict(surveys, 2022) == expected
}

test "weeds alone can make an area slip" {
  bush = List.filled(8, sheet([(:jarrah, 600)]))
  weedy = List.filled(8, sheet([(:jarrah, 600), (:capeweed, 150)]))
  surveys = west_pit_and_ridge([(2020, bush, bush), (2021, weedy, bush)])
  expect judge(surveys, :west_pit, 2021, Targets {}) == :slipping
}

test "surveying less of the forest doesn't make unchanged ground slip" {
  surveys =
    west_pit_and_ridge([(2020, patchy(12, 2), forest(12)), (2021, patchy(12, 2), forest(5))])
  expect judge(surveys, :west_pit, 2021, species_only) == :recovering
}
