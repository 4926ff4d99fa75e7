// A selection's figures over the years, which its trends are drawn from.
import ./figures { Figures }
import ./mine { Plot, Year }
import ./sample { Sample, lacks_a_sheet }
import ./selection { Selection }
import ./surveys { Surveys }

// `plots` is how many the species were counted at, and `is_partial` says that a plot was missed
// that year, in the selection or in a stand that it's held against.
pub data TrendPoint { year: Year, figures: Figures, plots: Size, is_partial: Bool }

// There's a point for each year that has figures. That takes a sheet on both sides, so a year with
// no undisturbed sheets has none, even if the selected plots were surveyed.
pub fn of(surveys: Surveys, selected: Selection) -> List<TrendPoint> {
  claim every point in result {
    figures_of(Sample(surveys, selected, point.year)) == point.figures
  }

  // A year looks complete just when no plot that its figures should rest on was missed.
  claim every point in result {
    point.is_partial == misses_a_plot(surveys, selected, point.year)
  }

  claim every point in result {
    point.plots == min(
      Sample(surveys, selected, point.year).restored.size,
      Sample(surveys, selected, point.year).reference.size,
    )
  }

  claim every year in surveys.years() {
    figures_of(Sample(surveys, selected, year)) is none
      or any point in result { point.year == year }
  }

  claim every i in 1..result.size { result[i - 1].year < result[i].year }

  surveys.years().filter_map(year => {
    sample = Sample(surveys, selected, year)
    some(TrendPoint {
      year,
      figures: try sample.figures(),
      plots: sample.smaller_side(),
      is_partial: sample.is_partial(),
    })
  })
}

// The claims use these and not the sample's own methods, so that they check those too.

spec fn figures_of(sample: Sample) -> Figures? { figures.of(sample.restored, sample.reference) }

spec fn misses_a_plot(surveys: Surveys, selected: Selection, year: Year) -> Bool {
  stands = Sample(surveys, selected, year).stands
  any plot: Plot { lacks_a_sheet(plot, surveys, selected, stands, year) }
}
