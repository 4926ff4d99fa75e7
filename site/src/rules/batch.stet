// Sheets that a crew has handed in, built up a row at a time.
import ./flora { Species }
import ./mine { Area, Plot, Year, first_year }
import ./surveys { Cover, Sheet, Surveys, whole }

pub const final_year: Year = 2040

// One row: a plant that was found in a plot, or none if the plot was bare.
pub data Entry { year: Year, plot: Plot, plant: Plant? }
pub data Plant { species: Species, cover: Cover }

// Why a row can't join the rows before it.
pub type Misfit =
  | year_out_of_range
  | no_such_plot
  | before_seeding(Area)
  | already_bare
  | has_plants
  | listed_twice(Species)
  | over_full(total: Int)

pub type Batch { pub readonly sheets: Map<(Year, Plot), Sheet> }
  claim every visit, sheet in @sheets {
    could_be_visited(visit.1, visit.0) and sheet.cover.values().sum() <= 1000
  }

spec fn could_be_visited(plot: Plot, year: Year) -> Bool {
  2017 <= year <= 2040 and plot.exists() and if plot.land is :restored(area) { year > area.seeded }
}

pub fn Batch.new() -> Batch { Batch { sheets: Map() } }

// The batch's sheet has this row.
pub spec fn Batch.holds(self, entry: Entry) -> Bool {
  @sheets.get((entry.year, entry.plot)) is some(sheet) and match entry.plant {
    some(plant) => sheet.cover.get(plant.species) == plant.cover
    none => sheet.cover.is_empty()
  }
}

spec fn Batch.has_room_for(self, entry: Entry) -> Bool {
  sheet = @sheets.get((entry.year, entry.plot)) else return true
  entry.plant is some(plant)
    and not sheet.cover.is_empty()
    and not sheet.cover.has(plant.species)
    and sheet.cover.values().sum() + plant.cover <= 1000
}

pub fn Batch.add(edit self, entry: Entry) {
  claim succeeds == (could_be_visited(entry.plot, entry.year) and (old self).has_room_for(entry))
  claim if fails { identical(self, old self) }
  claim if succeeds {
    every other: Entry { @holds(other) == (other == entry or (old self).holds(other)) }
  }

  if not (first_year <= entry.year <= final_year) { fail Misfit.year_out_of_range }
  if not entry.plot.exists() { fail Misfit.no_such_plot }
  if entry.plot.area() is some(area) and entry.year <= area.seeded {
    fail Misfit.before_seeding(area)
  }

  visit = (entry.year, entry.plot)
  if @sheets.get(visit) is some(sheet) {
    if sheet.cover.is_empty() { fail Misfit.already_bare }
    plant = entry.plant else fail Misfit.has_plants
    if sheet.has(plant.species) { fail Misfit.listed_twice(plant.species) }
    total = sheet.cover.values().sum() + plant.cover
    if total > whole { fail Misfit.over_full(total) }
  }

  edit sheet = @sheets.get_or_insert(visit, Sheet { cover: Map() })
  if entry.plant is some(plant) { sheet.cover[plant.species] = plant.cover }
}
