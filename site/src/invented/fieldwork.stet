// Ten years of invented surveys. They come from a fixed seed, so everyone sees the same ones.
import random
import ../rules/flora { Species }
import ../rules/mine { Plot, Year, first_year }
import ../rules/surveys { Cover, Sheet, Surveys, whole }
import ./ecology

const last_year: Year = 2026
const seed = 1

// As in any real program, some visits were missed. Most were in 2020, when the crew was short.
fn was_visited(plot: Plot, year: Year) -> Bool {
  if plot.area() is some(area) and year <= area.seeded { return false }
  match (plot.land, year) {
    (:restored(:north_dump | :tailings | :gravel_pit), 2020) => false
    (_, 2020) => plot.number <= 6
    (:restored(:mill_site), 2023) => plot.number <= 3
    (:restored(:west_pit), 2024) | (:restored(:east_pit), 2026) => false
    (:restored(:north_dump), 2026) => plot.number <= 11
    else => true
  }
}

// Everything grows a little more in a wet year, and a little less in a dry one.
table season(year: Year) -> F64 {
  2019 or 2023 => 0.93
  2021         => 1.05
  else         => 1.0
}

pub fn invent() -> Surveys {
  var sheets = Map<(Year, Plot), Sheet>()
  for index, plot in mine.all_plots() {
    for year in first_year..=last_year {
      if was_visited(plot, year) { sheets[(year, plot)] = visit(plot, index, year) }
    }
  }

  Surveys { sheets }
}

fn visit(plot: Plot, index: Int, year: Year) -> Sheet {
  // A plot draws the same luck every year, so that a plant that has arrived stays there.
  var luck = random.stream(seed, index)
  var noise = random.stream(seed + Int(year), index)
  var found = List<(Species, F64)>()
  for species in Species.all {
    usual = ecology.abundance(species, plot.land, year)
    is_there = luck.float() < usual.chance * (0.94 + 0.12 * noise.float())
    vigor = (0.6 + 0.8 * luck.float()) * (0.9 + 0.2 * noise.float())
    if is_there { found.push((species, usual.cover * vigor * season(year))) }
  }

  write_up(found)
}

// Plants that would cover more ground than there is crowd each other out.
fn write_up(percentages: [(Species, F64)]) -> Sheet {
  crowding = max(1.0, percentages.sum(entry => entry.1) / 96.0)
  var cover = Map<Species, Cover>()
  for (species, percent) in percentages {
    cover[species] = (10.0 * percent / crowding).round().to_int_clamped(1, whole)
  }

  Sheet { cover }
}

test "no plot is more than fully covered, or surveyed before it was seeded" {
  for (year, plot), sheet in invent().sheets {
    expect sheet.total(:native) + sheet.total(:weed) <= whole
    if plot.area() is some(area) { expect year > area.seeded }
  }
}

test "every stand is surveyed every year, so each area always has its own reference" {
  surveys = invent()
  for year in first_year..=last_year {
    expect mine.Stand.all.all(stand => surveys.of(stand.plots(), year).size >= 5)
  }
}
