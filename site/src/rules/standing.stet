// Which figures a selection is held to the targets by. Pooling ground raises its richness, and part
// of an area may be its best part, so only a whole area's own figures will do.
import ./area_survey { area_figures, can_judge, unvisited }
import ./figures { Figures, Measure }
import ./mine { Area, Year }
import ./sample { has_enough_plots }
import ./selection { Selection }
import ./surveys { Surveys }
import ./targets { Targets }

// Among several areas, one that can't be judged that year has no figures.
pub type Standing = too_few_plots | not_whole_areas | one_area(Figures) | areas(List<Figures?>)

spec fn own_figures(surveys: Surveys, area: Area, year: Year) -> Figures? {
  if not can_judge(surveys, area, year) { return none }
  area_figures(surveys, area, year, none)
}

pub fn of(surveys: Surveys, selected: Selection, year: Year) -> Standing {
  spec whole = selected.whole_areas()
  spec is_too_few = not has_enough_plots(surveys, selected, year)
    or (whole.size == 1 and not can_judge(surveys, whole[0], year))
  claim (result == :too_few_plots) == is_too_few
  claim (result == :not_whole_areas) == (not is_too_few and whole.is_empty())
  claim if result is :one_area(own) {
    whole.size == 1 and own_figures(surveys, whole[0], year) == own
  }

  claim if result is :areas(by_area) { by_area.size == whole.size and whole.size >= 2 }
  claim if result is :areas(by_area) {
    every i, area in whole { by_area[i] == own_figures(surveys, area, year) }
  }

  // Alone or among others, an area isn't held to a target if half or more of its plots were missed.
  claim if result is :one_area(_) {
    2 * unvisited(surveys, whole[0], year) < whole[0].plots().size
  }

  claim if result is :areas(by_area) {
    every i, area in whole {
      by_area[i] is none or 2 * unvisited(surveys, area, year) < area.plots().size
    }
  }

  if not has_enough_plots(surveys, selected, year) { return :too_few_plots }
  by_area = selected.whole_areas().map(area => judged_figures(surveys, area, year))
  match by_area {
    [] => :not_whole_areas
    [none] => :too_few_plots
    [some(own)] => :one_area(own)
    else => :areas(by_area)
  }
}

fn judged_figures(surveys: Surveys, area: Area, year: Year) -> Figures? {
  claim result == own_figures(surveys, area, year)
  claim result is none or 2 * unvisited(surveys, area, year) < area.plots().size

  area_survey.to_judge(surveys, area, year)?.figures()
}

spec fn is_on_target(own: Figures, targets: Targets, measure: Measure) -> Bool {
  match measure {
    :richness => own.richness >= 10 * targets.richness
    :likeness => own.likeness >= 10 * targets.likeness
    :native_cover => own.native_cover >= 10 * targets.native_cover
    :weed_cover => own.weed_cover <= 10 * targets.weed_cover
  }
}

pub fn count_on_target(by_area: [Figures?], targets: Targets, measure: Measure) -> Int {
  claim result == by_area.count(area => area is some(own) and is_on_target(own, targets, measure))

  by_area.count(area => area is some(own) and targets.shortfall(own, measure) == 0)
}
