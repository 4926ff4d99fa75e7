// Whether a selection holds more native species than it did at its previous survey.
import ./flora { Species }
import ./mine { Plot, Year }
import ./picks { natives_in }
import ./pool { Pool }
import ./richness { expected, one }
import ./selection { Selection }
import ./surveys { Surveys }

spec fn was_surveyed(surveys: Surveys, selected: Selection, year: Year) -> Bool {
  any plot in selected.plots { surveys.sheets.has((year, plot)) }
}

// The selection's history won't do for this, since it leaves out a year with no undisturbed sheets.
pub fn previous_survey(surveys: Surveys, selected: Selection, year: Year) -> Year? {
  claim if result is some(then) { then < year and was_surveyed(surveys, selected, then) }

  // No survey is passed over, whether for an older one or for none.
  claim every other: Year {
    if other < year and was_surveyed(surveys, selected, other) {
      result is some(then) and other <= then
    }
  }

  surveys.years().last_where(earlier => {
    earlier < year and selected.plots.any(plot => surveys.has(plot, earlier))
  })
}

spec fn was_seen_twice(surveys: Surveys, plot: Plot, a: Year, b: Year) -> Bool {
  surveys.sheets.has((a, plot)) and surveys.sheets.has((b, plot))
}

// How many natives were found in `year`, in the selected plots that have a sheet in `other` too.
spec fn natives_held(surveys: Surveys, selected: Selection, year: Year, other: Year) -> Int {
  Species.all.count(
    species => species.origin == :native and any plot in selected.plots {
      surveys.sheets.has((other, plot))
        and surveys.sheets.get((year, plot)) is some(sheet)
        and sheet.has(species)
    }
  )
}

// `gain` is in billionths of a species, with both years counted at `plots` plots. It's negative for
// a loss. `is_cut_down` says that one of the years had more plots than that.
pub data Change { gain: Int, plots: Size, is_cut_down: Bool }

pub fn change(surveys: Surveys, selected: Selection, since: Year, year: Year) -> Change {
  spec before = surveys.of(selected.plots, since)
  spec after = surveys.of(selected.plots, year)
  claim result.is_cut_down == (before.size != after.size)
  claim if not result.is_cut_down {
    result.gain == (natives_in(after) - natives_in(before)) * one
  }

  // Neither year gets credit for having more plots than the other.
  claim result.plots == min(before.size, after.size)
  claim result.gain
    == expected(Pool(after, :native), result.plots) - expected(Pool(before, :native), result.plots)

  // A plot that was surveyed in only one of the years plays no part.
  claim result.plots == selected.plots.count(plot => was_seen_twice(surveys, plot, since, year))
  claim result.gain
    == one * (
      natives_held(surveys, selected, year, since) - natives_held(surveys, selected, since, year)
    )

  // Nobody is told of gaining more natives than they hold, or of losing more than they had.
  claim -natives_in(before) * one <= result.gain <= natives_in(after) * one

  then = Pool(surveys.of(selected.plots, since), :native)
  now = Pool(surveys.of(selected.plots, year), :native)
  plots = min(then.plots, now.plots)
  proof picks.a_pool_counts_each_native_once(before)
  proof picks.a_pool_counts_each_native_once(after)
  Change {
    gain: expected(now, plots) - expected(then, plots),
    plots,
    is_cut_down: then.plots != now.plots,
  }
}
