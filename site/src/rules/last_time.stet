// Whether a selection holds more native species than it did at its previous survey.
import ./mine { Year }
import ./picks { natives_in }
import ./pool { Pool }
import ./richness { expected, one }
import ./selection { Selection }
import ./surveys { Surveys }

spec fn was_surveyed(surveys: Surveys, selected: Selection, year: Year) -> Bool {
  any plot in selected.plots { surveys.sheets.has((year, plot)) }
}

// The selection's history won't do for this, since it leaves out a year with no undisturbed sheets.
pub fn previous_survey(surveys: Surveys, selected: Selection, year: Year) -> Year? {
  claim if result is some(then) { then < year and was_surveyed(surveys, selected, then) }

  // No survey is passed over, whether for an older one or for none.
  claim every other: Year {
    if other < year and was_surveyed(surveys, selected, other) {
      result is some(then) and other <= then
    }
  }

  surveys.years().last_where(earlier => {
    earlier < year and selected.plots.any(plot => surveys.has(plot, earlier))
  })
}

// `gain` is in billionths of a species, with both years counted at `plots` plots. It's negative for
// a loss. `is_cut_down` says that one of the years had more plots than that.
pub data Change { gain: Int, plots: Size, is_cut_down: Bool }

pub fn change(surveys: Surveys, selected: Selection, since: Year, year: Year) -> Change {
  spec before = surveys.of(selected.plots, since)
  spec after = surveys.of(selected.plots, year)
  claim result.is_cut_down == (before.size != after.size)
  claim if not result.is_cut_down {
    result.gain == (natives_in(after) - natives_in(before)) * one
  }

  // Neither year gets credit for having more plots than the other.
  claim result.plots == min(before.size, after.size)
  claim result.gain
    == expected(Pool(after, :native), result.plots) - expected(Pool(before, :native), result.plots)

  // Nobody is told of gaining more natives than they hold, or of losing more than they had.
  claim -natives_in(before) * one <= result.gain <= natives_in(after) * one

  then = Pool(surveys.of(selected.plots, since), :native)
  now = Pool(surveys.of(selected.plots, year), :native)
  plots = min(then.plots, now.plots)
  proof picks.a_pool_counts_each_native_once(before)
  proof picks.a_pool_counts_each_native_once(after)
  Change {
    gain: expected(now, plots) - expected(then, plots),
    plots,
    is_cut_down: then.plots != now.plots,
  }
}
