// Measures how an area's gap to the targets has changed since an earlier survey.
import ./area_survey { AreaSurvey, area_figures, can_judge, own_sheets, reference_sheets }
import ./figures { Figures }
import ./mine { Area, Year }
import ./surveys { Surveys }
import ./targets { Targets }

// One dry year shouldn't look like a stall, so a baseline is at least this many years old.
pub const baseline_years = 3

// Which earlier survey to measure from. It's the latest one that's old enough, and that's large
// enough for the area to be judged on.
pub table Start | min_years: Size {
  last_judged   | 1
  baseline      | baseline_years
}

// A gap, as it was at an earlier survey and as it is at this one.
pub data Gaps { then: Int, now: Int }

// The gaps to all four targets and to the three native ones, with species counted at `plots`.
pub data GapChange { since: Year, plots: Size, overall: Gaps, natives: Gaps }

// Returns none if the area can't be judged that year, or if it has no such earlier survey.
pub fn of(surveys: Surveys, area: Area, year: Year, targets: Targets, start: Start) -> GapChange? {
  claim result?.since
    == if can_judge(surveys, area, year) {
      start_of(surveys, area, year, start)?.year
    } else {
      none
    }

  claim if result is some(change) { is_at_equal_plots(change, surveys, area, year, targets) }

  survey = try area_survey.to_judge(surveys, area, year)
  up_to(survey, survey.figures(), surveys, targets, start)
}

// The same, for a caller that has the year's survey and its figures already. A share of species
// moves with the number of plots, so both years are counted at the smallest side of either.
pub fn up_to(
  survey: AreaSurvey,
  found: Figures,
  surveys: Surveys,
  targets: Targets,
  start: Start,
) -> GapChange? {
  spec area = survey.area
  spec year = survey.year
  proved require survey.is_from(surveys, area, year)
  proved require area_figures(surveys, area, year, none) == found
  claim result?.since == start_of(surveys, area, year, start)?.year
  claim if result is some(change) { is_at_equal_plots(change, surveys, area, year, targets) }

  earlier = try start_of(surveys, survey.area, survey.year, start)
  plots = min(earlier.smaller_side(), survey.smaller_side())
  then = earlier.figures(limit: plots)

  // A slider judges the whole scorecard as it moves, so this year is only recounted if it must be.
  proof figures.a_limit_of_every_plot_changes_nothing(survey.own, survey.reference, plots)
  now = if plots < survey.smaller_side() { survey.figures(limit: plots) } else { found }
  GapChange {
    since: earlier.year,
    plots,
    overall: Gaps { then: targets.gap(then), now: targets.gap(now) },
    natives: Gaps { then: targets.native_gap(then), now: targets.native_gap(now) },
  }
}

fn start_of(surveys: Surveys, area: Area, year: Year, start: Start) -> AreaSurvey? {
  spec min_years = if start == :baseline { 3 } else { 1 }
  claim if result is some(then) {
    then.year + min_years <= year
      and can_judge(surveys, area, then.year)
      and then.is_from(surveys, area, then.year)
  }

  // No such survey is passed over, whether for an older one or for none.
  claim every other: Year {
    if other + min_years <= year and can_judge(surveys, area, other) {
      result is some(then) and other <= then.year
    }
  }

  years = surveys.years()
  prove every other: Year {
    if can_judge(surveys, area, other) { years.has(other) }
  }

  for earlier in reverse years {
    if Int(earlier) + start.min_years > year { continue }
    found = area_survey.to_judge(surveys, area, earlier)
    if found is not none { return found }
  }

  none
}

// The rest is what claims are stated in.

pub spec fn gap_in(
  surveys: Surveys,
  area: Area,
  year: Year,
  targets: Targets,
  limit: Size?,
) -> Int? {
  targets.missed_by(try area_figures(surveys, area, year, limit))
}

pub spec fn native_gap_in(
  surveys: Surveys,
  area: Area,
  year: Year,
  targets: Targets,
  limit: Size?,
) -> Int? {
  targets.natives_missed_by(try area_figures(surveys, area, year, limit))
}

spec fn smaller_side_in(surveys: Surveys, area: Area, year: Year) -> Int {
  min(own_sheets(surveys, area, year).size, reference_sheets(surveys, area, year).size)
}

// Its gaps are those of the two years' sheets, with species counted at the smallest side of either.
spec fn is_at_equal_plots(
  change: GapChange,
  surveys: Surveys,
  area: Area,
  year: Year,
  targets: Targets,
) -> Bool {
  change.plots
      == min(smaller_side_in(surveys, area, change.since), smaller_side_in(surveys, area, year))
    and gap_in(surveys, area, change.since, targets, change.plots) == change.overall.then
    and gap_in(surveys, area, year, targets, change.plots) == change.overall.now
    and native_gap_in(surveys, area, change.since, targets, change.plots) == change.natives.then
    and native_gap_in(surveys, area, year, targets, change.plots) == change.natives.now
}
