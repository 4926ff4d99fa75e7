// Whether a selection holds more native species than it did at its previous survey.
import ./flora { Species }
import ./mine { Plot, Year }
import ./picks { finds, natives_in }
import ./pool { Pool }
import ./selection { Selection }
import ./surveys { Surveys }

spec fn was_surveyed(surveys: Surveys, selected: Selection, year: Year) -> Bool {
  any plot in selected.plots { surveys.sheets.has((year, plot)) }
}

// The selection's history won't do for this, since it leaves out a year with no undisturbed sheets.
pub fn previous_survey(surveys: Surveys, selected: Selection, year: Year) -> Year? {
  claim if result is some(then) { then < year and was_surveyed(surveys, selected, then) }

  // No survey is passed over, whether for an older one or for none.
  claim every other: Year {
    if other < year and was_surveyed(surveys, selected, other) {
      result is some(then) and other <= then
    }
  }

  surveys.years().last_where(earlier => {
    earlier < year and selected.plots.any(plot => surveys.has(plot, earlier))
  })
}

spec fn was_seen_twice(surveys: Surveys, plot: Plot, a: Year, b: Year) -> Bool {
  surveys.sheets.has((a, plot)) and surveys.sheets.has((b, plot))
}

// The native was found in `year`, in a selected plot that has a sheet in `other` too.
spec fn was_held(
  surveys: Surveys,
  selected: Selection,
  species: Species,
  year: Year,
  other: Year,
) -> Bool {
  species.origin == :native and any plot in selected.plots {
    surveys.sheets.has((other, plot))
      and surveys.sheets.get((year, plot)) is some(sheet)
      and sheet.has(species)
  }
}

spec fn natives_held(surveys: Surveys, selected: Selection, year: Year, other: Year) -> Int {
  Species.all.count(species => was_held(surveys, selected, species, year, other))
}

// `gain` is in native species, and is negative for a loss. It's counted in the `plots` selected
// plots that were surveyed in both years. `has_same_plots` says that neither year had any others.
pub data Change { gain: Int, plots: Size, has_same_plots: Bool }

pub fn change(surveys: Surveys, selected: Selection, since: Year, year: Year) -> Change {
  spec before = surveys.of(selected.plots, since)
  spec after = surveys.of(selected.plots, year)
  claim result.has_same_plots == every plot in selected.plots {
    surveys.sheets.has((since, plot)) == surveys.sheets.has((year, plot))
  }

  claim if result.has_same_plots { result.gain == natives_in(after) - natives_in(before) }

  // A plot that was surveyed in only one of the years plays no part.
  claim result.plots == selected.plots.count(plot => was_seen_twice(surveys, plot, since, year))
  claim result.gain
    == natives_held(surveys, selected, year, since) - natives_held(surveys, selected, since, year)

  // Nobody is told of gaining more natives than they hold, or of losing more than they had.
  claim -natives_in(before) <= result.gain <= natives_in(after)

  Change {
    gain: count_natives(surveys, selected, year, since)
      - count_natives(surveys, selected, since, year),
    plots: selected.plots.count(plot => surveys.has(plot, since) and surveys.has(plot, year)),
    has_same_plots: selected.plots.all(plot => surveys.has(plot, since) == surveys.has(plot, year)),
  }
}

// Counts the natives of `year`, in just those plots that were surveyed in `other` too.
fn count_natives(surveys: Surveys, selected: Selection, year: Year, other: Year) -> Int {
  spec all_sheets = surveys.of(selected.plots, year)
  spec leaves_none_out = every plot in selected.plots {
    surveys.sheets.has((other, plot)) or not surveys.sheets.has((year, plot))
  }

  claim result == natives_held(surveys, selected, year, other)
  claim 0 <= result <= natives_in(all_sheets)
  claim if leaves_none_out { result == natives_in(all_sheets) }

  sheets = surveys.of(selected.plots.filter(plot => surveys.has(plot, other)), year)
  proof count_same(
    Species.all,
    species => finds(sheets, species),
    species => was_held(surveys, selected, species, year, other),
  )
  proof picks.fewer_sheets_find_no_more(sheets, all_sheets, Species.all)
  prove if leaves_none_out { natives_in(all_sheets) <= natives_in(sheets) } by {
    picks.fewer_sheets_find_no_more(all_sheets, sheets, Species.all)
  }

  proof picks.a_pool_counts_each_native_once(sheets)
  Pool(sheets, :native).tallies.count(tally => tally.plots > 0)
}
