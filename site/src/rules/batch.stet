// Sheets that a crew has handed in, built up a row at a time.
import json { Json }
import ./flora { Species }
import ./mine { Area, Plot, Year, first_year }
import ./surveys { Cover, Sheet, Surveys, whole }

pub const final_year: Year = 2040

// One row: a plant that was found in a plot, or none if the plot was bare.
pub data Entry { year: Year, plot: Plot, plant: Plant? }
pub data Plant { species: Species, cover: Cover }

// Why a row can't join the rows before it.
pub type Misfit =
  | year_out_of_range(Year)
  | no_such_plot
  | before_seeding(Area)
  | already_bare
  | has_plants
  | listed_twice(Species)
  | over_full(total: Int)

pub type Batch { pub readonly sheets: Map<(Year, Plot), Sheet> }
  claim every visit, sheet in @sheets {
    could_be_visited(visit.1, visit.0) and sheet.cover.values().sum() <= 1000
  }

// The page saves one. The claim above is checked as that's read back.
pub Batch is Json

fn could_be_visited(plot: Plot, year: Year) -> Bool {
  if plot.land is :restored(area) and year <= area.seeded { return false }
  2017 <= year <= 2040 and plot.exists()
}

pub fn Batch.new() -> Batch { Batch { sheets: Map() } }

// The batch's sheet has this row.
pub spec fn Batch.holds(self, entry: Entry) -> Bool {
  @sheets.get((entry.year, entry.plot)) is some(sheet) and match entry.plant {
    some(plant) => sheet.cover.get(plant.species) == plant.cover
    none => sheet.cover.is_empty()
  }
}

// A bare plot's sheet has one row, and any other has one for each species.
pub spec fn Batch.row_count(self) -> Int { @sheets.values().sum(sheet => max(1, sheet.cover.size)) }

spec fn Batch.has_room_for(self, entry: Entry) -> Bool {
  sheet = @sheets.get((entry.year, entry.plot)) else return true
  entry.plant is some(plant)
    and not sheet.cover.is_empty()
    and not sheet.cover.has(plant.species)
    and sheet.cover.values().sum() + plant.cover <= 1000
}

pub fn Batch.add(edit self, entry: Entry) {
  claim succeeds == (could_be_visited(entry.plot, entry.year) and (old self).has_room_for(entry))
  claim if fails { identical(self, old self) }
  claim if succeeds {
    every other: Entry { @holds(other) == (other == entry or (old self).holds(other)) }
  }

  claim if succeeds { @row_count() == (old self).row_count() + 1 }

  if not (first_year <= entry.year <= final_year) { fail Misfit.year_out_of_range(entry.year) }
  if not entry.plot.exists() { fail Misfit.no_such_plot }
  if entry.plot.area() is some(area) and entry.year <= area.seeded {
    fail Misfit.before_seeding(area)
  }

  visit = (entry.year, entry.plot)
  if @sheets.get(visit) is some(sheet) {
    if sheet.cover.is_empty() { fail Misfit.already_bare }
    plant = entry.plant else fail Misfit.has_plants
    if sheet.has(plant.species) { fail Misfit.listed_twice(plant.species) }
    total = sheet.cover.values().sum() + plant.cover
    if total > whole { fail Misfit.over_full(total) }
  }

  edit sheet = @sheets.get_or_insert(visit, Sheet { cover: Map() })
  if entry.plant is some(plant) { sheet.cover[plant.species] = plant.cover }
}

pub spec fn Batch.sheet_over(self, surveys: Surveys, visit: (Year, Plot)) -> Sheet? {
  if @sheets.has(visit) { @sheets.get(visit) } else { surveys.sheets.get(visit) }
}

// The surveys, with each of these sheets in place of the whole of any that they had for that visit.
pub fn Batch.over(self, surveys: Surveys) -> Surveys {
  claim every visit: (Year, Plot) {
    identical(result.sheets.get(visit), @sheet_over(surveys, visit))
  }

  var sheets = copy surveys.sheets
  for visit, sheet in @sheets { sheets[visit] = sheet }
  Surveys { sheets }
}

// What has been loaded, once `file` has been too. It leaves out what's built in already.
pub fn Batch.followed_by(self, file: Batch, built_in: Surveys) -> Batch {
  // Each of the file's sheets is then exactly as written, and every other is as it was.
  claim every visit, sheet in file.sheets { result.sheet_over(built_in, visit) == sheet }
  claim every visit: (Year, Plot) {
    file.sheets.has(visit) or result.sheet_over(built_in, visit) == @sheet_over(built_in, visit)
  }

  var sheets = file.over(Surveys { sheets: @sheets }).sheets
  sheets.retain((visit, sheet) => built_in.sheets.get(visit) != sheet)
  Batch { sheets }
}

// How many of these sheets are new, or differ from the built-in ones.
pub fn Batch.count_differing(self, built_in: Surveys) -> Int {
  // The page never shows other sheets than the built-in ones without saying so.
  claim (result == 0)
    == every visit: (Year, Plot) { @sheet_over(built_in, visit) == built_in.sheets.get(visit) }

  @sheets.count((visit, sheet) => built_in.sheets.get(visit) != sheet)
}

pub fn Batch.years(self) -> List<Year> { Surveys { sheets: @sheets }.years() }
