// Decides which areas meet the targets in a year, and which have stalled or are slipping.
import ./area_survey { area_figures, can_judge, own_sheets, reference_sheets, unvisited }
import ./cover { likeness_reaches }
import ./gap_change { Gaps, gap_in, native_gap_in }
import ./mine { Area, Year }
import ./picks { share_reaches }
import ./surveys { Surveys }
import ./targets {
  Targets, rounding_never_decides_the_other_targets, rounding_never_decides_the_species_target,
}

// An area has stalled if it closes less than this percentage of its gap in an average year.
pub const slowest_pace = 5

// The pace doesn't compound, so without a limit a long break would ask for the whole gap, or more.
pub const most_pace_years = 10

// An area is slipping if a gap grows by this many tenths of a point from one survey to the next.
pub const smallest_slip = 50

pub table Verdict | label: Str {
  meets           | "Meets targets"
  recovering      | "Recovering"
  stalled         | "Stalled"
  slipping        | "Slipping"
  too_few_plots   | "Too few plots"
  not_surveyed    | "Not surveyed"
}

pub fn judge(surveys: Surveys, area: Area, year: Year, targets: Targets) -> Verdict {
  spec own = own_sheets(surveys, area, year)
  spec reference = reference_sheets(surveys, area, year)
  spec has_enough = own.size >= 5 and 2 * own.size > area.plot_count and reference.size >= 5
  claim (result == :meets)
    == (has_enough
      and area_figures(surveys, area, year, none) is some(found)
      and targets.are_met_by(found))

  // Whatever the targets, and however good its other years, an area never passes unseen.
  claim if result == :meets {
    any plot in area.plots() {
      plot.land == :restored(area) and surveys.sheets.has((year, plot))
    }
  }

  // Nor does it pass when half or more of its plots were missed.
  claim if result == :meets { 2 * unvisited(surveys, area, year) < area.plots().size }

  spec was_visited = any plot in area.plots() { surveys.sheets.has((year, plot)) }
  claim (result == :not_surveyed) == not was_visited
  claim (result == :too_few_plots) == (was_visited and not can_judge(surveys, area, year))

  // An area that misses its targets is slipping if either gap has grown by five points since it
  // was last judged.
  spec misses =
    can_judge(surveys, area, year) and (gap_in(surveys, area, year, targets, none) else 0) > 0
  spec since_last = gap_change.of(surveys, area, year, targets, :last_judged)
  spec has_fallen = since_last is some(change)
    and (grew_five_points(change.overall) or grew_five_points(change.natives))
  claim (result == :slipping) == (misses and has_fallen)

  // Whatever its weeds have done, they can't hide such a fall from the native targets.
  claim if misses
      and since_last is some(change)
      and native_gap_in(surveys, area, change.since, targets, change.plots) is some(then)
      and native_gap_in(surveys, area, year, targets, change.plots) is some(now)
      and now - then >= 50 {
    result == :slipping
  }

  // Any other that misses has stalled if its gap hasn't kept pace, or if it misses a native target
  // and its gap to those hasn't. Otherwise, or with no baseline yet, it's recovering.
  spec misses_natives = (native_gap_in(surveys, area, year, targets, none) else 0) > 0
  spec since_baseline = gap_change.of(surveys, area, year, targets, :baseline)
  spec is_slow = since_baseline is some(change)
    and (not keeps_pace(change.overall, year - change.since)
      or (misses_natives and not keeps_pace(change.natives, year - change.since)))
  claim (result == :stalled) == (misses and not has_fallen and is_slow)
  claim (result == :recovering) == (misses and not has_fallen and not is_slow)

  // Whatever the pace, an area whose gap hasn't shrunk is never said to be recovering.
  claim if result == :recovering and since_baseline is some(change) {
    change.overall.now < change.overall.then
  }

  // Whatever its weeds have done, one that misses a native target has to have come closer to those.
  claim if result == :recovering and misses_natives and since_baseline is some(change) {
    native_gap_in(surveys, area, year, targets, change.plots) is some(now)
      and native_gap_in(surveys, area, change.since, targets, change.plots) is some(then)
      and now < then
  }

  // However old its baseline, an area that had both gaps and has halved them hasn't stalled.
  claim if since_baseline is some(change)
      and has_halved(change.overall)
      and has_halved(change.natives) {
    result != :stalled
  }

  prove has_enough == can_judge(surveys, area, year)
  if not area.plots().any(plot => surveys.has(plot, year)) { return :not_surveyed }
  survey = area_survey.to_judge(surveys, area, year) else return :too_few_plots
  found = survey.figures()
  if targets.gap(found) == 0 { return :meets }
  if gap_change.up_to(survey, found, surveys, targets, :last_judged) is some(change) {
    if has_slipped(change.overall) or has_slipped(change.natives) { return :slipping }
  }

  change = gap_change.up_to(survey, found, surveys, targets, :baseline) else return :recovering
  years = Int(year) - Int(change.since)

  // Weeds never count toward native targets, so clearing them can't make up for the natives.
  natives_keep_up = targets.native_gap(found) == 0 or is_closing(change.natives, years)
  if is_closing(change.overall, years) and natives_keep_up { :recovering } else { :stalled }
}

pub fn is_closing(gaps: Gaps, years: Int) -> Bool {
  claim result == keeps_pace(gaps, years)

  closed = gaps.then - gaps.now
  closed > 0 and 100 * closed >= slowest_pace * min(years, most_pace_years) * gaps.then
}

pub fn has_slipped(gaps: Gaps) -> Bool {
  claim result == grew_five_points(gaps)

  gaps.now - gaps.then >= smallest_slip
}

// The rest is for the claims. It spells out its numbers, so that changing a constant above can't go
// unnoticed.

spec fn keeps_pace(gaps: Gaps, years: Int) -> Bool {
  gaps.now < gaps.then and 20 * (gaps.then - gaps.now) >= min(years, 10) * gaps.then
}

spec fn grew_five_points(gaps: Gaps) -> Bool { gaps.now >= gaps.then + 50 }

spec fn has_halved(gaps: Gaps) -> Bool { gaps.then > 0 and 2 * gaps.now <= gaps.then }

// From the field sheets to the verdict, with no figure in between: an area passes just when that
// year's sheets reach all four targets, unrounded.
pub proof fn a_pass_is_earned_on_the_sheets(
  surveys: Surveys,
  area: Area,
  year: Year,
  targets: Targets,
) {
  spec own = surveys.filed_for(area.plots().keys(), year)
  spec reference = surveys.filed_for(area.reference.plots().keys(), year)
  spec is_earned = own.size >= 5
    and 2 * own.size > area.plot_count
    and reference.size >= 5
    and share_reaches(own, reference, none, targets.richness, 100)
    and likeness_reaches(own, reference, targets.likeness, 100)
    and cover.on_sheets(own, :native) >= 10 * targets.native_cover * own.size
    and cover.on_sheets(own, :weed) <= 10 * targets.weed_cover * own.size
  claim if judge(surveys, area, year, targets) returns verdict { (verdict == :meets) == is_earned }

  spec ours = own_sheets(surveys, area, year)
  spec theirs = reference_sheets(surveys, area, year)
  rounding_never_decides_the_species_target(ours, theirs, targets)
  rounding_never_decides_the_other_targets(ours, theirs, targets)
}
