// What was written down in the field.
import json { Json }
import ./cover { on_sheet }
import ./flora { Origin, Species }
import ./mine { Plot, Year, first_year }

// Every share is counted in tenths of a percent, so this is 100%.
pub const whole = 1000

// How much of a plot's ground one species covers.
pub type Cover = Int where 1 <= it <= whole

// The record of one visit to one plot. An empty sheet means bare ground, which is not the same as
// a plot that nobody visited. That has no sheet at all.
pub data Sheet { cover: Map<Species, Cover> }
pub Sheet is Json

pub fn Sheet.has(self, species: Species) -> Bool {
  claim result == (@cover_of(species) > 0)  // The least trace of a species counts.

  @cover.has(species)
}

pub fn Sheet.cover_of(self, species: Species) -> Int {
  if @cover.get(species) is some(cover) { cover } else { 0 }
}

pub fn Sheet.total(self, origin: Origin) -> Int {
  claim result == on_sheet(self, origin)

  Species.all.sum(species => if species.origin == origin { @cover_of(species) } else { 0 })
}

// A plot has at most one sheet a year, so it can't be counted twice as effort.
pub data Surveys { sheets: Map<(Year, Plot), Sheet> }

pub fn Surveys.has(self, plot: Plot, year: Year) -> Bool { @sheets.has((year, plot)) }

pub fn Surveys.sheet(self, plot: Plot, year: Year) -> Sheet? { @sheets.get((year, plot)) }

// Each plot's own sheet for the year, once, and nothing for a plot that has none.
pub spec fn Surveys.filed_for(self, plots: [Plot], year: Year) -> [Sheet] {
  plots.filter_map(plot => @sheets.get((year, plot)))
}

// Returns the sheets of those plots that were visited in this very year.
pub fn Surveys.of(self, plots: Set<Plot>, year: Year) -> List<Sheet> {
  claim identical(result, @filed_for(plots.keys(), year))
  claim result.size == plots.count(plot => @has(plot, year))
  claim every sheet in result {
    any plot in plots { @sheets.get((year, plot)) == sheet }
  }

  plots.filter_map(plot => @sheet(plot, year))
}

// Returns those of the plots that have no sheet for the year.
pub fn Surveys.missed(self, plots: Set<Plot>, year: Year) -> List<Plot> {
  claim every plot: Plot {
    result.has(plot) == (plots.has(plot) and not @sheets.has((year, plot)))
  }

  plots.keys().filter(plot => not @has(plot, year))
}

// The years in which anything was surveyed, earliest first.
pub fn Surveys.years(self) -> List<Year> {
  claim every visit, _ in @sheets { result.has(visit.0) }
  claim every year in result {
    any visit, _ in @sheets { visit.0 == year }
  }

  claim every later in 0..result.size {
    every earlier in 0..later { result[earlier] < result[later] }
  }

  Set.of(@sheets.map((visit, _) => visit.0)).into_list().sorted()
}

// Where the timeline ends.
pub fn Surveys.last_year(self) -> Year {
  claim every visit, _ in @sheets { visit.0 <= result }
  claim result >= 2017
  claim result == 2017 or any visit, _ in @sheets { visit.0 == result }

  max(first_year, @years().last() else first_year)
}

pub proof fn the_same_plots_have_the_same_sheets(
  surveys: Surveys,
  a: Set<Plot>,
  b: Set<Plot>,
  year: Year,
) {
  require every plot: Plot { a.has(plot) == b.has(plot) }
  claim is_permutation(surveys.filed_for(a.keys(), year), surveys.filed_for(b.keys(), year))

  // A set lists each of its plots once, so the two lists differ only in their order.
  prove every plot in a.keys() + b.keys() {
    a.keys().count_of(plot) == b.keys().count_of(plot)
  } by {
    listed_once(a.keys(), plot)
    listed_once(b.keys(), plot)
  }

  prove is_permutation(a.keys(), b.keys())

  spec from_a = surveys.filed_for(a.keys(), year)
  spec from_b = surveys.filed_for(b.keys(), year)

  // Then each sheet belongs to as many plots in one list as in the other.
  prove every sheet in from_a + from_b { from_a.count_of(sheet) == from_b.count_of(sheet) } by {
    count_by_plot(surveys, a.keys(), year, sheet)
    count_by_plot(surveys, b.keys(), year, sheet)
  }
}

// A sheet turns up just as often as there are plots that have it, so none stands in for another.
proof fn count_by_plot(surveys: Surveys, plots: [Plot], year: Year, sheet: Sheet) {
  claim surveys.filed_for(plots, year).count_of(sheet)
    == plots.count(plot => identical(surveys.sheets.get((year, plot)), some(sheet)))

  if plots.size > 0 { count_by_plot(surveys, plots[..plots.size - 1], year, sheet) }
}

proof fn listed_once(plots: [Plot], plot: Plot) {
  require plots.all_distinct(one => one)
  claim plots.count_of(plot) == if plots.has(plot) { 1 } else { 0 }
}
