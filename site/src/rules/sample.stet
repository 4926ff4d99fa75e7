// One year's sheets for a selection, and for the undisturbed plots that it's held against.
import ./area_survey { fewest_plots, has_five_sheets, own_sheets, reference_sheets }
import ./figures { Figures }
import ./mine { Area, Plot, Stand, Year }
import ./selection { Selection }
import ./surveys { Sheet, Surveys, the_same_plots_have_the_same_sheets }

// `stands` are those nearest to the selected plots that were surveyed. `missed` has each plot with
// no sheet, whether it's selected or in one of those stands.
pub data Sample {
  restored: List<Sheet>,
  reference: List<Sheet>,
  stands: List<Stand>,
  missed: List<Plot>,
}

pub fn Sample.new(surveys: Surveys, selected: Selection, year: Year) -> Sample {
  claim identical(result.restored, surveys.filed_for(selected.plots.keys(), year))

  // A stand is used just when it's the reference of a plot that was surveyed, and then only once.
  claim every stand: Stand {
    result.stands.has(stand) == any plot in selected.plots {
      surveys.sheets.has((year, plot)) and plot.land is :restored(area) and area.reference == stand
    }
  }

  claim result.stands.all_distinct(stand => stand)
  claim identical(
    result.reference,
    result.stands.flat_map(stand => surveys.filed_for(stand.plots().keys(), year)),
  )

  claim every plot: Plot {
    result.missed.has(plot) == lacks_a_sheet(plot, surveys, selected, result.stands, year)
  }

  // One of its stands counts as surveyed just when it has a sheet, and otherwise as missed.
  claim every stand: Stand {
    result.surveyed_stands().has(stand)
      == (result.stands.has(stand) and has_a_sheet(surveys, stand, year))
  }

  claim every stand: Stand {
    result.missed_stands().has(stand)
      == (result.stands.has(stand) and not has_a_sheet(surveys, stand, year))
  }

  stands = stands_for(surveys, selected, year)
  Sample {
    restored: surveys.of(selected.plots, year),
    reference: stands.flat_map(stand => surveys.of(stand.plots(), year)),
    stands,
    missed: missed_plots(surveys, selected, stands, year),
  }
}

fn stands_for(surveys: Surveys, selected: Selection, year: Year) -> List<Stand> {
  Stand.all.filter(
    stand => selected.plots.any(plot => plot.area()?.reference == stand and surveys.has(plot, year))
  )
}

fn missed_plots(surveys: Surveys, selected: Selection, stands: [Stand], year: Year) -> List<Plot> {
  claim every plot: Plot {
    result.has(plot) == lacks_a_sheet(plot, surveys, selected, stands, year)
  }

  surveys.missed(selected.plots, year)
    + stands.flat_map(stand => surveys.missed(stand.plots(), year))
}

pub fn Sample.figures(self) -> Figures? { figures.of(@restored, @reference) }

// How many plots were surveyed on the side that has fewer.
pub fn Sample.smaller_side(self) -> Size { min(@restored.size, @reference.size) }

pub fn Sample.is_partial(self) -> Bool {
  claim result == any plot: Plot { @missed.has(plot) }

  not @missed.is_empty()
}

pub fn Sample.surveyed_stands(self) -> List<Stand> {
  @stands.filter(stand => not @misses_all_of(stand))
}

pub fn Sample.missed_stands(self) -> List<Stand> { @stands.filter(stand => @misses_all_of(stand)) }

fn Sample.misses_all_of(self, stand: Stand) -> Bool {
  claim result == every plot: Plot {
    if plot.exists() and plot.land == :undisturbed(stand) { @missed.has(plot) }
  }

  stand.plots().all(plot => @missed.has(plot))
}

// Whether a selection's figures are worth comparing. Each stand needs its own five plots, or some
// of the ground would be held against bush that isn't near it.
pub fn has_enough_plots(surveys: Surveys, selected: Selection, year: Year) -> Bool {
  spec has_references = every stand in Sample(surveys, selected, year).stands {
    has_five_sheets(surveys, stand.plots(), year)
  }

  claim result == (has_five_sheets(surveys, selected.plots, year) and has_references)

  stands = stands_for(surveys, selected, year)
  surveys.of(selected.plots, year).size >= fewest_plots
    and stands.all(stand => surveys.of(stand.plots(), year).size >= fewest_plots)
}

// The rest is for the claims.

spec fn has_a_sheet(surveys: Surveys, stand: Stand, year: Year) -> Bool {
  any plot in stand.plots() { surveys.sheets.has((year, plot)) }
}

// The plot has no sheet, though it's selected or is in one of these stands.
pub spec fn lacks_a_sheet(
  plot: Plot,
  surveys: Surveys,
  selected: Selection,
  stands: [Stand],
  year: Year,
) -> Bool {
  not surveys.sheets.has((year, plot))
    and (selected.plots.has(plot)
      or (plot.exists() and plot.land is :undisturbed(stand) and stands.has(stand)))
}

// However an area's plots were picked, and in whatever order, its figures are those of its own
// sheets against its own stand's, which are the ones that `verdicts.judge` goes by.
pub proof fn a_whole_area_has_its_own_figures(
  selected: Selection,
  area: Area,
  surveys: Surveys,
  year: Year,
) {
  require selected.is_all_of(area)

  spec sample = Sample(surveys, selected, year)
  spec own = own_sheets(surveys, area, year)
  spec reference = reference_sheets(surveys, area, year)
  claim if sample.figures() returns shown and figures.of(own, reference) returns judged {
    shown == judged
  }

  the_same_plots_have_the_same_sheets(surveys, selected.plots, area.plots(), year)
  if own.size > 0 {
    prove sample.stands.has(area.reference)
    prove every stand in sample.stands { stand == area.reference }
    prove sample.stands.size == 1
    prove sample.stands == [area.reference]
    prove identical(sample.reference, reference)
    figures.order_never_counts(sample.restored, own, reference)
  }
}
