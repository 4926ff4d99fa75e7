// What may be said of one of a selection's figures. Pooling ground raises its richness, and part of
// an area may be its best part, so only a whole area's own figure is held to a target.
import ./figures { Measure }
import ./mine { Area, Year }
import ./selection { Selection }
import ./surveys { Surveys }
import ./targets { Targets }
import ./verdicts { can_judge, has_enough_plots, unvisited }

pub type Standing =
  | too_few_plots
  | not_whole_areas
  | one_area(shortfall: Int)
  | areas(on_target: Int, selected: Int)

spec fn own_shortfall(
  surveys: Surveys,
  area: Area,
  year: Year,
  targets: Targets,
  measure: Measure,
) -> Int? {
  if not can_judge(surveys, area, year) { return none }
  found = try figures.of(surveys.of(area.plots(), year), surveys.of(area.reference.plots(), year))
  max(0, match measure {
    :richness => 10 * targets.richness - found.richness
    :likeness => 10 * targets.likeness - found.likeness
    :native_cover => 10 * targets.native_cover - found.native_cover
    :weed_cover => found.weed_cover - 10 * targets.weed_cover
  })
}

pub fn of(
  surveys: Surveys,
  selected: Selection,
  year: Year,
  targets: Targets,
  measure: Measure,
) -> Standing {
  spec whole = selected.whole_areas()
  spec is_too_few = not has_enough_plots(surveys, selected, year)
    or (whole.size == 1 and not can_judge(surveys, whole[0], year))
  claim (result == :too_few_plots) == is_too_few
  claim (result == :not_whole_areas) == (not is_too_few and whole.is_empty())
  claim if result is :one_area(points) {
    whole.size == 1 and own_shortfall(surveys, whole[0], year, targets, measure) == points
  }

  claim if result is :areas(on_target, all) {
    all == whole.size
      and all >= 2
      and on_target
        == whole.count(area => own_shortfall(surveys, area, year, targets, measure) == 0)
  }

  // An area is never on target, alone or among others, when half or more of its plots were missed.
  claim if result is :one_area(_) {
    2 * unvisited(surveys, whole[0], year) < whole[0].plots().size
  }

  claim if result is :areas(on_target, _) {
    on_target <= whole.count(area => 2 * unvisited(surveys, area, year) < area.plots().size)
  }

  if not has_enough_plots(surveys, selected, year) { return :too_few_plots }
  areas = selected.whole_areas()
  if areas.is_empty() { return :not_whole_areas }
  if areas is [only] {
    points = shortfall(surveys, only, year, targets, measure) else return :too_few_plots
    return :one_area(points)
  }

  :areas(areas.count(area => shortfall(surveys, area, year, targets, measure) == 0), areas.size)
}

// This is none in a year when the area can't be judged.
fn shortfall(surveys: Surveys, area: Area, year: Year, targets: Targets, measure: Measure) -> Int? {
  claim result == own_shortfall(surveys, area, year, targets, measure)

  if not verdicts.is_judged(surveys, area, year) { return none }
  targets.shortfall(verdicts.figures_in(surveys, area, year), measure)
}
