// One area's survey in one year, and whether it's large enough for the area to be judged on.
import ./figures { Figures }
import ./mine { Area, Plot, Year }
import ./surveys { Sheet, Surveys }

// An area isn't judged on fewer plots than this, of its own or of its reference.
pub const fewest_plots = 5

// An area also needs more than half of its own plots, so that its best few can't pass it.
pub fn plots_needed(area: Area) -> Int {
  claim every count: Int {
    (count >= result) == (count >= 5 and 2 * count > area.plot_count)
  }

  max(fewest_plots, Int(area.plot_count) / 2 + 1)
}

// An area's own sheets and its stand's. Only `to_judge` makes one, so it always has figures.
pub type AreaSurvey {
  pub readonly area: Area,
  pub readonly year: Year,
  pub readonly own: List<Sheet>,
  pub readonly reference: List<Sheet>,
}
  claim @own.size >= 5 and @reference.size >= 5

// Returns none if too few plots were surveyed for the area to be judged that year.
pub fn to_judge(surveys: Surveys, area: Area, year: Year) -> AreaSurvey? {
  claim (result is not none) == can_judge(surveys, area, year)
  claim if result is some(survey) { survey.is_from(surveys, area, year) }

  own = surveys.of(area.plots(), year)
  if own.size < plots_needed(area) { return none }
  reference = surveys.of(area.reference.plots(), year)
  if reference.size < fewest_plots { return none }
  AreaSurvey { area, year, own, reference }
}

// How many plots were surveyed on the side that has fewer.
pub fn AreaSurvey.smaller_side(self) -> Size { min(@own.size, @reference.size) }

// Species are counted at the smaller side's number of plots, or at `limit` if that's fewer.
pub fn AreaSurvey.figures(self, limit: Size? = none) -> Figures {
  claim figures.of(@own, @reference, limit: limit) == result

  figures.of(@own, @reference, limit: limit) else panic("neither side is empty")
}

// The rest is what claims are stated in. It spells out its numbers, so that changing a constant
// above can't go unnoticed.

pub spec fn own_sheets(surveys: Surveys, area: Area, year: Year) -> [Sheet] {
  surveys.of(area.plots(), year)
}

pub spec fn reference_sheets(surveys: Surveys, area: Area, year: Year) -> [Sheet] {
  surveys.of(area.reference.plots(), year)
}

pub spec fn area_figures(surveys: Surveys, area: Area, year: Year, limit: Size?) -> Figures? {
  figures.of(own_sheets(surveys, area, year), reference_sheets(surveys, area, year), limit: limit)
}

pub spec fn AreaSurvey.is_from(self, surveys: Surveys, area: Area, year: Year) -> Bool {
  @area == area
    and @year == year
    and identical(@own, own_sheets(surveys, area, year))
    and identical(@reference, reference_sheets(surveys, area, year))
}

pub spec fn has_five_sheets(surveys: Surveys, plots: Set<Plot>, year: Year) -> Bool {
  plots.count(plot => surveys.sheets.has((year, plot))) >= 5
}

spec fn is_mostly_surveyed(surveys: Surveys, area: Area, year: Year) -> Bool {
  2 * area.plots().count(plot => surveys.sheets.has((year, plot))) > area.plot_count
}

pub spec fn can_judge(surveys: Surveys, area: Area, year: Year) -> Bool {
  is_mostly_surveyed(surveys, area, year)
    and has_five_sheets(surveys, area.plots(), year)
    and has_five_sheets(surveys, area.reference.plots(), year)
}

pub spec fn unvisited(surveys: Surveys, area: Area, year: Year) -> Int {
  area.plots().count(plot => not surveys.sheets.has((year, plot)))
}
