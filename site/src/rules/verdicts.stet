// Decides which areas meet the targets in a year, and which have stalled.
import ./figures { Figures }
import ./mine { Area, Year }
import ./surveys { Surveys }
import ./targets { Targets }

// An area isn't judged on fewer plots than this, of its own or of its reference.
pub const fewest_plots = 5

// One dry year shouldn't look like a stall, so progress is measured over at least this many.
pub const stall_years = 3

// An area has stalled if it closes less than this percentage of its gap in an average year.
pub const slowest_pace = 5

pub table Verdict | label: Str {
  meets           | "Meets targets"
  recovering      | "Recovering"
  stalled         | "Stalled"
  too_few_plots   | "Too few plots"
  not_surveyed    | "Not surveyed"
}

// The gap to the targets, as it was at an earlier survey.
pub data Baseline { year: Year, gap: Int }

pub fn judge(surveys: Surveys, area: Area, year: Year, targets: Targets) -> Verdict {
  spec own = surveys.of(area.plots(), year)
  spec reference = surveys.of(area.reference.plots(), year)
  spec has_enough_plots = own.size >= 5 and reference.size >= 5
  claim (result == :meets)
    == (has_enough_plots
      and figures.of(own, reference) is some(found)
      and targets.are_met_by(found))

  // Whatever the targets, and however good its other years, an area never passes unseen.
  claim if result == :meets {
    any plot in area.plots() {
      plot.land == :restored(area) and surveys.sheets.has((year, plot))
    }
  }

  if surveys.of(area.plots(), year).is_empty() { return :not_surveyed }
  gap = targets.gap(figures_to_judge(surveys, area, year) else return :too_few_plots)
  if gap == 0 { return :meets }
  earlier = baseline(surveys, area, year, targets) else return :recovering
  years = Int(year) - Int(earlier.year)
  if 100 * (earlier.gap - gap) < slowest_pace * years * earlier.gap {
    :stalled
  } else {
    :recovering
  }
}

fn figures_to_judge(surveys: Surveys, area: Area, year: Year) -> Figures? {
  own = surveys.of(area.plots(), year)
  reference = surveys.of(area.reference.plots(), year)
  if min(own.size, reference.size) < fewest_plots { return none }
  figures.of(own, reference)
}

// Finds the latest survey that's old enough, and large enough, to measure progress from.
pub fn baseline(surveys: Surveys, area: Area, year: Year, targets: Targets) -> Baseline? {
  for earlier in reverse surveys.years() {
    if Int(earlier) + stall_years > year { continue }
    found = figures_to_judge(surveys, area, earlier) else continue
    return Baseline { year: earlier, gap: targets.gap(found) }
  }

  none
}
