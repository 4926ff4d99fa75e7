// Decides which areas meet the targets in a year, and which have stalled or are slipping.
import ./area_survey {
  AreaSurvey, area_figures, can_judge, own_sheets, reference_sheets, unvisited,
}
import ./cover { likeness_reaches }
import ./figures { Figures }
import ./mine { Area, Year }
import ./picks { share_reaches }
import ./surveys { Surveys }
import ./targets {
  Targets, rounding_never_decides_the_other_targets, rounding_never_decides_the_species_target,
}

// One dry year shouldn't look like a stall, so progress is measured over at least this many.
pub const stall_years = 3

// An area has stalled if it closes less than this percentage of its gap in an average year.
pub const slowest_pace = 5

// The pace doesn't compound, so without a limit a long break would ask for the whole gap, or more.
pub const most_pace_years = 10

// An area is slipping if a gap grows by this many tenths of a point from one survey to the next.
pub const smallest_slip = 50

pub table Verdict | label: Str {
  meets           | "Meets targets"
  recovering      | "Recovering"
  stalled         | "Stalled"
  slipping        | "Slipping"
  too_few_plots   | "Too few plots"
  not_surveyed    | "Not surveyed"
}

// A gap, as it was at an earlier survey and as it is at this one.
pub data Gaps { then: Int, now: Int }

pub fn Gaps.is_closing(self, years: Int) -> Bool {
  claim result == keeps_pace(self, years)

  closed = @then - @now
  closed > 0 and 100 * closed >= slowest_pace * min(years, most_pace_years) * @then
}

pub fn Gaps.has_slipped(self) -> Bool {
  claim result == grew_five_points(self)

  @now - @then >= smallest_slip
}

// The gaps to all four targets and to the three native ones, with species counted at `plots`.
pub data Progress { since: Year, plots: Size, overall: Gaps, natives: Gaps }

// The claims spell out their numbers, so that changing a constant above can't go unnoticed.
spec fn keeps_pace(gaps: Gaps, years: Int) -> Bool {
  gaps.now < gaps.then and 20 * (gaps.then - gaps.now) >= min(years, 10) * gaps.then
}

spec fn grew_five_points(gaps: Gaps) -> Bool { gaps.now >= gaps.then + 50 }

spec fn has_halved(gaps: Gaps) -> Bool { gaps.then > 0 and 2 * gaps.now <= gaps.then }

spec fn gap_in(surveys: Surveys, area: Area, year: Year, targets: Targets, limit: Size?) -> Int? {
  targets.missed_by(try area_figures(surveys, area, year, limit))
}

spec fn native_gap_in(
  surveys: Surveys,
  area: Area,
  year: Year,
  targets: Targets,
  limit: Size?,
) -> Int? {
  targets.natives_missed_by(try area_figures(surveys, area, year, limit))
}

// Its gaps are those of the two years' sheets, with species counted at the smallest side of either.
spec fn is_at_equal_plots(
  made: Progress,
  surveys: Surveys,
  area: Area,
  year: Year,
  targets: Targets,
) -> Bool {
  own = min(own_sheets(surveys, area, made.since).size, own_sheets(surveys, area, year).size)
  reference = min(
    reference_sheets(surveys, area, made.since).size,
    reference_sheets(surveys, area, year).size,
  )
  made.plots == min(own, reference)
    and gap_in(surveys, area, made.since, targets, made.plots) == made.overall.then
    and gap_in(surveys, area, year, targets, made.plots) == made.overall.now
    and native_gap_in(surveys, area, made.since, targets, made.plots) == made.natives.then
    and native_gap_in(surveys, area, year, targets, made.plots) == made.natives.now
}

pub fn judge(surveys: Surveys, area: Area, year: Year, targets: Targets) -> Verdict {
  spec own = own_sheets(surveys, area, year)
  spec reference = reference_sheets(surveys, area, year)
  spec has_enough = own.size >= 5 and 2 * own.size > area.plot_count and reference.size >= 5
  claim (result == :meets)
    == (has_enough and figures.of(own, reference) is some(found) and targets.are_met_by(found))

  // Whatever the targets, and however good its other years, an area never passes unseen.
  claim if result == :meets {
    any plot in area.plots() {
      plot.land == :restored(area) and surveys.sheets.has((year, plot))
    }
  }

  // Nor does it pass when half or more of its plots were missed.
  claim if result == :meets { 2 * unvisited(surveys, area, year) < area.plots().size }

  spec was_visited = any plot in area.plots() { surveys.sheets.has((year, plot)) }
  claim (result == :not_surveyed) == not was_visited
  claim (result == :too_few_plots) == (was_visited and not can_judge(surveys, area, year))

  // An area that misses its targets is slipping if either gap has grown by five points since it
  // was last judged.
  spec misses =
    can_judge(surveys, area, year) and (gap_in(surveys, area, year, targets, none) else 0) > 0
  spec latest = latest_change(surveys, area, year, targets)
  spec has_fallen = latest is some(change)
    and (grew_five_points(change.overall) or grew_five_points(change.natives))
  claim (result == :slipping) == (misses and has_fallen)

  // Whatever its weeds have done, they can't hide such a fall from the native targets.
  claim if misses
      and latest is some(change)
      and native_gap_in(surveys, area, change.since, targets, change.plots) is some(then)
      and native_gap_in(surveys, area, year, targets, change.plots) is some(now)
      and now - then >= 50 {
    result == :slipping
  }

  // Any other that misses has stalled if its gap hasn't kept pace, or if it misses a native target
  // and its gap to those hasn't. Otherwise, or with no baseline yet, it's recovering.
  spec misses_natives = (native_gap_in(surveys, area, year, targets, none) else 0) > 0
  spec measured = progress(surveys, area, year, targets)
  spec is_slow = measured is some(made)
    and (not keeps_pace(made.overall, year - made.since)
      or (misses_natives and not keeps_pace(made.natives, year - made.since)))
  claim (result == :stalled) == (misses and not has_fallen and is_slow)
  claim (result == :recovering) == (misses and not has_fallen and not is_slow)

  // Whatever the pace, an area whose gap hasn't shrunk is never said to be recovering.
  claim if result == :recovering and measured is some(made) { made.overall.now < made.overall.then }

  // Whatever its weeds have done, one that misses a native target has to have come closer to those.
  claim if result == :recovering and misses_natives and measured is some(made) {
    native_gap_in(surveys, area, year, targets, made.plots) is some(now)
      and native_gap_in(surveys, area, made.since, targets, made.plots) is some(then)
      and now < then
  }

  // However old its baseline, an area that had both gaps and has halved them hasn't stalled.
  claim if measured is some(made) and has_halved(made.overall) and has_halved(made.natives) {
    result != :stalled
  }

  if not area.plots().any(plot => surveys.has(plot, year)) { return :not_surveyed }
  survey = area_survey.to_judge(surveys, area, year) else return :too_few_plots
  found = survey.figures()
  if targets.gap(found) == 0 { return :meets }
  if change_over(survey, found, surveys, targets, min_years: 1) is some(change) {
    if change.overall.has_slipped() or change.natives.has_slipped() { return :slipping }
  }

  made =
    change_over(survey, found, surveys, targets, min_years: stall_years) else return :recovering
  years = Int(year) - Int(made.since)

  // Weeds never count toward native targets, so clearing them can't make up for the natives.
  natives_keep_up = targets.native_gap(found) == 0 or made.natives.is_closing(years)
  if made.overall.is_closing(years) and natives_keep_up { :recovering } else { :stalled }
}

// Measures an area against its baseline.
pub fn progress(surveys: Surveys, area: Area, year: Year, targets: Targets) -> Progress? {
  claim result?.since
    == if can_judge(surveys, area, year) { last_judged(surveys, area, year, 3)?.year } else { none }

  claim if result is some(made) { is_at_equal_plots(made, surveys, area, year, targets) }

  survey = try area_survey.to_judge(surveys, area, year)
  change_over(survey, survey.figures(), surveys, targets, min_years: stall_years)
}

// Measures an area against the last year in which it was judged, however near or far that is.
pub fn latest_change(surveys: Surveys, area: Area, year: Year, targets: Targets) -> Progress? {
  claim result?.since
    == if can_judge(surveys, area, year) { last_judged(surveys, area, year, 1)?.year } else { none }

  claim if result is some(change) { is_at_equal_plots(change, surveys, area, year, targets) }

  survey = try area_survey.to_judge(surveys, area, year)
  change_over(survey, survey.figures(), surveys, targets, min_years: 1)
}

// Measures an area against a survey that's at least `min_years` old. A share of species moves with
// the number of plots, so both years are counted at the smallest side of either.
fn change_over(
  survey: AreaSurvey,
  found: Figures,
  surveys: Surveys,
  targets: Targets,
  min_years: Size,
) -> Progress? {
  spec area = survey.area
  spec year = survey.year
  proved require survey.is_from(surveys, area, year)
  proved require area_figures(surveys, area, year, none) == found
  claim result?.since == last_judged(surveys, area, year, min_years)?.year
  claim if result is some(made) { is_at_equal_plots(made, surveys, area, year, targets) }

  earlier = try last_judged(surveys, survey.area, survey.year, min_years)
  plots = min(earlier.smaller_side(), survey.smaller_side())
  then = earlier.figures(limit: plots)

  // A slider judges the whole scorecard as it moves, so this year is only recounted if it must be.
  proof figures.a_limit_of_every_plot_changes_nothing(survey.own, survey.reference, plots)
  now = if plots < survey.smaller_side() { survey.figures(limit: plots) } else { found }
  Progress {
    since: earlier.year,
    plots,
    overall: Gaps { then: targets.gap(then), now: targets.gap(now) },
    natives: Gaps { then: targets.native_gap(then), now: targets.native_gap(now) },
  }
}

// Finds the latest survey that's old enough, and large enough, to measure a change from.
fn last_judged(surveys: Surveys, area: Area, year: Year, min_years: Size) -> AreaSurvey? {
  claim if result is some(then) {
    then.year + min_years <= year
      and can_judge(surveys, area, then.year)
      and then.is_from(surveys, area, then.year)
  }

  // No such survey is passed over, whether for an older one or for none.
  claim every other: Year {
    if other + min_years <= year and can_judge(surveys, area, other) {
      result is some(then) and other <= then.year
    }
  }

  years = surveys.years()
  prove every other: Year {
    if can_judge(surveys, area, other) { years.has(other) }
  }

  for earlier in reverse years {
    if Int(earlier) + min_years > year { continue }
    found = area_survey.to_judge(surveys, area, earlier)
    if found is not none { return found }
  }

  none
}

// From the field sheets to the verdict, with no figure in between: an area passes just when that
// year's sheets reach all four targets, unrounded.
pub proof fn a_pass_is_earned_on_the_sheets(
  surveys: Surveys,
  area: Area,
  year: Year,
  targets: Targets,
) {
  spec own = surveys.filed_for(area.plots().keys(), year)
  spec reference = surveys.filed_for(area.reference.plots().keys(), year)
  spec is_earned = own.size >= 5
    and 2 * own.size > area.plot_count
    and reference.size >= 5
    and share_reaches(own, reference, none, targets.richness, 100)
    and likeness_reaches(own, reference, targets.likeness, 100)
    and cover.on_sheets(own, :native) >= 10 * targets.native_cover * own.size
    and cover.on_sheets(own, :weed) <= 10 * targets.weed_cover * own.size
  claim if judge(surveys, area, year, targets) returns verdict { (verdict == :meets) == is_earned }

  spec ours = own_sheets(surveys, area, year)
  spec theirs = reference_sheets(surveys, area, year)
  rounding_never_decides_the_species_target(ours, theirs, targets)
  rounding_never_decides_the_other_targets(ours, theirs, targets)
}
