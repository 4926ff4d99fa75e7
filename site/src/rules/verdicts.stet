// Decides which areas meet the targets in a year, and which have stalled.
import ./cover { likeness_reaches }
import ./figures { Figures }
import ./mine { Area, Year }
import ./picks { share_reaches }
import ./surveys { Surveys }
import ./targets {
  Targets, rounding_never_decides_the_other_targets, rounding_never_decides_the_species_target,
}

// An area isn't judged on fewer plots than this, of its own or of its reference.
pub const fewest_plots = 5

// One dry year shouldn't look like a stall, so progress is measured over at least this many.
pub const stall_years = 3

// An area has stalled if it closes less than this percentage of its gap in an average year.
pub const slowest_pace = 5

pub table Verdict | label: Str {
  meets           | "Meets targets"
  recovering      | "Recovering"
  stalled         | "Stalled"
  too_few_plots   | "Too few plots"
  not_surveyed    | "Not surveyed"
}

// The gap to the targets, as it was at an earlier survey.
pub data Baseline { year: Year, gap: Int }

// The claims spell out their numbers, so that changing a constant above can't go unnoticed.
spec fn can_judge(surveys: Surveys, area: Area, year: Year) -> Bool {
  area.plots().count(plot => surveys.sheets.has((year, plot))) >= 5
    and area.reference.plots().count(plot => surveys.sheets.has((year, plot))) >= 5
}

spec fn gap_in(surveys: Surveys, area: Area, year: Year, targets: Targets) -> Int? {
  own = surveys.of(area.plots(), year)
  reference = surveys.of(area.reference.plots(), year)
  targets.missed_by(try figures.of(own, reference))
}

pub fn judge(surveys: Surveys, area: Area, year: Year, targets: Targets) -> Verdict {
  spec own = surveys.of(area.plots(), year)
  spec reference = surveys.of(area.reference.plots(), year)
  spec has_enough_plots = own.size >= 5 and reference.size >= 5
  claim (result == :meets)
    == (has_enough_plots
      and figures.of(own, reference) is some(found)
      and targets.are_met_by(found))

  // Whatever the targets, and however good its other years, an area never passes unseen.
  claim if result == :meets {
    any plot in area.plots() {
      plot.land == :restored(area) and surveys.sheets.has((year, plot))
    }
  }

  spec was_visited = any plot in area.plots() { surveys.sheets.has((year, plot)) }
  claim (result == :not_surveyed) == not was_visited
  claim (result == :too_few_plots) == (was_visited and not can_judge(surveys, area, year))

  // An area that misses its targets has stalled if it has closed less than a twentieth of its
  // baseline's gap for each year since. Otherwise, or with no baseline yet, it's recovering.
  spec gap_now = gap_in(surveys, area, year, targets) else 0
  spec misses = can_judge(surveys, area, year) and gap_now > 0
  spec since = baseline(surveys, area, year, targets)
  spec is_slow = since is some(then) and 20 * (then.gap - gap_now) < (year - then.year) * then.gap
  claim (result == :stalled) == (misses and is_slow)
  claim (result == :recovering) == (misses and not is_slow)

  // Whatever the pace, ground that has stood still or slipped back is never said to be recovering.
  claim if result == :recovering and since is some(then) { gap_now < then.gap }

  if surveys.of(area.plots(), year).is_empty() { return :not_surveyed }
  gap = targets.gap(figures_to_judge(surveys, area, year) else return :too_few_plots)
  if gap == 0 { return :meets }
  earlier = baseline(surveys, area, year, targets) else return :recovering
  years = Int(year) - Int(earlier.year)
  if 100 * (earlier.gap - gap) < slowest_pace * years * earlier.gap {
    :stalled
  } else {
    :recovering
  }
}

fn figures_to_judge(surveys: Surveys, area: Area, year: Year) -> Figures? {
  claim (result is not none) == can_judge(surveys, area, year)

  own = surveys.of(area.plots(), year)
  reference = surveys.of(area.reference.plots(), year)
  if min(own.size, reference.size) < fewest_plots { return none }
  figures.of(own, reference)
}

// Finds the latest survey that's old enough, and large enough, to measure progress from.
pub fn baseline(surveys: Surveys, area: Area, year: Year, targets: Targets) -> Baseline? {
  claim if result is some(then) {
    then.year + 3 <= year
      and can_judge(surveys, area, then.year)
      and gap_in(surveys, area, then.year, targets) == then.gap
  }

  // No such survey is passed over, whether for an older one or for none.
  claim every other: Year {
    if other + 3 <= year and can_judge(surveys, area, other) {
      result is some(then) and other <= then.year
    }
  }

  years = surveys.years()
  prove every other: Year {
    if can_judge(surveys, area, other) { years.has(other) }
  }

  for earlier in reverse years {
    if Int(earlier) + stall_years > year { continue }
    found = figures_to_judge(surveys, area, earlier) else continue
    return Baseline { year: earlier, gap: targets.gap(found) }
  }

  none
}

// From the field sheets to the verdict, with no figure in between: an area passes just when that
// year's sheets reach all four targets, unrounded.
pub proof fn a_pass_is_earned_on_the_sheets(
  surveys: Surveys,
  area: Area,
  year: Year,
  targets: Targets,
) {
  spec own = surveys.filed_for(area.plots().keys(), year)
  spec reference = surveys.filed_for(area.reference.plots().keys(), year)
  spec is_earned = own.size >= 5
    and reference.size >= 5
    and share_reaches(own, reference, targets.richness, 100)
    and likeness_reaches(own, reference, targets.likeness, 100)
    and cover.on_sheets(own, :native) >= 10 * targets.native_cover * own.size
    and cover.on_sheets(own, :weed) <= 10 * targets.weed_cover * own.size
  claim if judge(surveys, area, year, targets) returns verdict { (verdict == :meets) == is_earned }

  spec ours = surveys.of(area.plots(), year)
  spec theirs = surveys.of(area.reference.plots(), year)
  rounding_never_decides_the_species_target(ours, theirs, targets)
  rounding_never_decides_the_other_targets(ours, theirs, targets)
}
