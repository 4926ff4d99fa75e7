// The restored plots that someone has picked, and the undisturbed plots that they're held against.
import ./area_survey { area_figures, fewest_plots, has_five_sheets, own_sheets, reference_sheets }
import ./figures { Figures }
import ./mine { Area, Plot, Stand, Treatment, Year }
import ./surveys { Sheet, Surveys, the_same_plots_have_the_same_sheets }

pub type Selection { pub readonly plots: Set<Plot> }
  // An undisturbed plot would flatter the restored ground, so one can never be selected.
  claim every plot in @plots { plot.land is :restored(_) }

pub fn Selection.new(plots: [Plot]) -> Selection {
  claim every plot: Plot {
    result.plots.has(plot) == (plots.has(plot) and plot.land is :restored(_))
  }

  Selection { plots: Set.of(plots.filter(plot => plot.area() is not none)) }
}

pub fn everything() -> Selection {
  claim every plot: Plot {
    result.plots.has(plot) == (plot.exists() and plot.land is :restored(_))
  }

  Selection(mine.all_plots())
}

pub fn of_area(area: Area) -> Selection {
  claim every plot: Plot {
    result.plots.has(plot) == (plot.exists() and plot.land == :restored(area))
  }

  Selection { plots: area.plots() }
}

pub fn of_treatment(treatment: Treatment) -> Selection {
  claim every plot: Plot {
    result.plots.has(plot)
      == (plot.exists() and plot.land is :restored(area) and area.treatment == treatment)
  }

  Selection(mine.all_plots().filter(plot => plot.area()?.treatment == treatment))
}

// Adds the picked plots, or takes them out if they're all selected already.
pub fn Selection.toggled(self, picked: Selection) -> Selection {
  spec adds = any plot in picked.plots { not @plots.has(plot) }
  claim every plot: Plot {
    result.plots.has(plot) == if picked.plots.has(plot) { adds } else { @plots.has(plot) }
  }

  if @plots.has_all(picked.plots) { return Selection { plots: @plots.difference(picked.plots) } }
  Selection { plots: @plots.union(picked.plots) }
}

// The area that this is the whole of, however it was picked.
pub fn Selection.area(self) -> Area? {
  claim if result is some(area) { @is_all_of(area) }
  claim if result is none {
    every area in Area.all { not @is_all_of(area) }
  }

  Area.all.first_where(area => self == of_area(area))
}

pub spec fn Selection.is_all_of(self, area: Area) -> Bool {
  every plot: Plot {
    @plots.has(plot) == (plot.exists() and plot.land == :restored(area))
  }
}

// The areas that this is made of. It's empty if any area is only partly selected.
pub fn Selection.whole_areas(self) -> List<Area> {
  spec is_whole = every plot in @plots {
    plot.exists() and plot.land is :restored(area) and @plots.has_all(area.plots())
  }

  claim every area: Area {
    result.has(area) == (is_whole and @plots.has_all(area.plots()))
  }

  claim result.all_distinct(area => area)

  areas = Area.all.filter(area => @plots.has_all(area.plots()))
  covered = areas.map(area => area.plots())
  if @plots.all(plot => covered.any(plots => plots.has(plot))) { areas } else { [] }
}

pub fn Selection.treatment(self) -> Treatment? {
  Treatment.all.first_where(treatment => self == of_treatment(treatment))
}

// One year's sheets for a selection, and for the stands nearest to its surveyed plots. `sources`
// are those of the stands that have a sheet.
pub data Sample {
  restored: List<Sheet>,
  reference: List<Sheet>,
  stands: List<Stand>,
  sources: List<Stand>,
}

pub fn Selection.sample(self, surveys: Surveys, year: Year) -> Sample {
  claim identical(result.restored, surveys.filed_for(@plots.keys(), year))
  claim (result.restored.size < @plots.size)
    == any plot in @plots { not surveys.sheets.has((year, plot)) }

  // A stand is used just when it's the reference of a plot that was surveyed, and then only once.
  claim every stand: Stand {
    result.stands.has(stand) == any plot in @plots {
      surveys.sheets.has((year, plot)) and plot.land is :restored(area) and area.reference == stand
    }
  }

  claim result.stands.all_distinct(stand => stand)
  claim identical(
    result.reference,
    result.stands.flat_map(stand => surveys.filed_for(stand.plots().keys(), year)),
  )

  claim every stand: Stand {
    result.sources.has(stand)
      == (result.stands.has(stand)
        and any plot in stand.plots() { surveys.sheets.has((year, plot)) })
  }

  surveyed = @plots.filter(plot => surveys.has(plot, year))
  stands = Stand.all.filter(stand => surveyed.any(plot => plot.area()?.reference == stand))
  Sample {
    restored: surveys.of(@plots, year),
    reference: stands.flat_map(stand => surveys.of(stand.plots(), year)),
    stands,
    sources: stands.filter(stand => stand.plots().any(plot => surveys.has(plot, year))),
  }
}

// Whether a selection's figures are worth comparing. Each stand needs its own five plots, or some
// of the ground would be held against bush that isn't near it.
pub fn has_enough_plots(surveys: Surveys, selected: Selection, year: Year) -> Bool {
  spec has_references = every stand in selected.sample(surveys, year).stands {
    has_five_sheets(surveys, stand.plots(), year)
  }

  claim result == (has_five_sheets(surveys, selected.plots, year) and has_references)

  stands = selected.sample(surveys, year).stands
  surveys.of(selected.plots, year).size >= fewest_plots
    and stands.all(stand => surveys.of(stand.plots(), year).size >= fewest_plots)
}

pub fn Sample.figures(self) -> Figures? { figures.of(@restored, @reference) }

pub fn Sample.smaller_side(self) -> Size { min(@restored.size, @reference.size) }

// The claims below use this and not `Sample.figures`, so that they check that too.
spec fn figures_of(sample: Sample) -> Figures? { figures.of(sample.restored, sample.reference) }

// A plot has no sheet, though it's selected or is in one of these stands.
spec fn Selection.lacks_a_sheet(self, stands: [Stand], surveys: Surveys, year: Year) -> Bool {
  any plot: Plot {
    not surveys.sheets.has((year, plot))
      and (@plots.has(plot)
        or (plot.exists() and plot.land is :undisturbed(stand) and stands.has(stand)))
  }
}

fn Selection.is_partial(self, stands: [Stand], surveys: Surveys, year: Year) -> Bool {
  claim result == @lacks_a_sheet(stands, surveys, year)

  is_missed = @plots.any(plot => not surveys.has(plot, year))
  is_missed or stands.any(stand => stand.plots().any(plot => not surveys.has(plot, year)))
}

// `plots` is how many the species were counted at, and `is_partial` says that a plot was missed
// that year, in the selection or in a stand that it's held against.
pub data TrendPoint { year: Year, figures: Figures, plots: Size, is_partial: Bool }

// There's a point for each year in which any of the plots were surveyed.
pub fn Selection.history(self, surveys: Surveys) -> List<TrendPoint> {
  claim every point in result { figures_of(@sample(surveys, point.year)) == point.figures }

  // A year looks complete just when no plot that its figures should rest on was missed.
  claim every point in result {
    point.is_partial == @lacks_a_sheet(@sample(surveys, point.year).stands, surveys, point.year)
  }

  claim every point in result {
    point.plots == min(
      @sample(surveys, point.year).restored.size,
      @sample(surveys, point.year).reference.size,
    )
  }

  claim every year in surveys.years() {
    figures_of(@sample(surveys, year)) is none or any point in result { point.year == year }
  }

  claim every i in 1..result.size { result[i - 1].year < result[i].year }

  surveys.years().filter_map(year => {
    sample = @sample(surveys, year)
    some(TrendPoint {
      year,
      figures: try sample.figures(),
      plots: sample.smaller_side(),
      is_partial: @is_partial(sample.stands, surveys, year),
    })
  })
}

// However an area's plots were picked, and in whatever order, its figures are those of its own
// sheets against its own stand's, which are the ones that `verdicts.judge` goes by.
pub proof fn a_whole_area_has_its_own_figures(
  selected: Selection,
  area: Area,
  surveys: Surveys,
  year: Year,
) {
  require selected.is_all_of(area)

  spec sample = selected.sample(surveys, year)
  spec own = own_sheets(surveys, area, year)
  spec reference = reference_sheets(surveys, area, year)
  claim sample.figures() == area_figures(surveys, area, year, none)

  the_same_plots_have_the_same_sheets(surveys, selected.plots, area.plots(), year)
  if own.size > 0 {
    prove sample.stands.has(area.reference)
    prove every stand in sample.stands { stand == area.reference }
    prove sample.stands.size == 1
    prove sample.stands == [area.reference]
    prove identical(sample.reference, reference)
    figures.order_never_counts(sample.restored, own, reference)
  }
}
