// The restored plots that someone has picked, and the undisturbed plots that they're held against.
import ./figures { Figures }
import ./mine { Area, Plot, Stand, Treatment, Year }
import ./surveys { Sheet, Surveys }

pub type Selection { pub readonly plots: Set<Plot> }
  // An undisturbed plot would flatter the restored ground, so one can never be selected.
  claim every plot in @plots { plot.land is :restored(_) }

pub fn Selection.new(plots: [Plot]) -> Selection {
  claim every plot: Plot {
    result.plots.has(plot) == (plots.has(plot) and plot.land is :restored(_))
  }

  Selection { plots: Set.of(plots.filter(plot => plot.area() is not none)) }
}

pub fn everything() -> Selection {
  claim every plot: Plot {
    result.plots.has(plot) == (plot.exists() and plot.land is :restored(_))
  }

  Selection(mine.all_plots())
}

pub fn of_area(area: Area) -> Selection {
  claim every plot: Plot {
    result.plots.has(plot) == (plot.exists() and plot.land == :restored(area))
  }

  Selection { plots: area.plots() }
}

pub fn of_treatment(treatment: Treatment) -> Selection {
  claim every plot: Plot {
    result.plots.has(plot)
      == (plot.exists() and plot.land is :restored(area) and area.treatment == treatment)
  }

  Selection(mine.all_plots().filter(plot => plot.area()?.treatment == treatment))
}

// Adds the picked plots, or takes them out if they're all selected already.
pub fn Selection.toggled(self, picked: Selection) -> Selection {
  spec adds = any plot in picked.plots { not @plots.has(plot) }
  claim every plot: Plot {
    result.plots.has(plot) == if picked.plots.has(plot) { adds } else { @plots.has(plot) }
  }

  if @plots.has_all(picked.plots) { return Selection { plots: @plots.difference(picked.plots) } }
  Selection { plots: @plots.union(picked.plots) }
}

// The area that this is the whole of, however it was picked.
pub fn Selection.area(self) -> Area? {
  claim if result is some(area) { @is_all_of(area) }
  claim if result is none {
    every area in Area.all { not @is_all_of(area) }
  }

  Area.all.first_where(area => self == of_area(area))
}

pub spec fn Selection.is_all_of(self, area: Area) -> Bool {
  every plot: Plot {
    @plots.has(plot) == (plot.exists() and plot.land == :restored(area))
  }
}

pub fn Selection.treatment(self) -> Treatment? {
  Treatment.all.first_where(treatment => self == of_treatment(treatment))
}

// One year's sheets for a selection, and for the stands nearest to its surveyed plots.
pub data Sample { restored: List<Sheet>, reference: List<Sheet>, stands: List<Stand> }

pub fn Selection.sample(self, surveys: Surveys, year: Year) -> Sample {
  surveyed = @plots.filter(plot => surveys.has(plot, year))
  stands = Stand.all.filter(stand => surveyed.any(plot => plot.area()?.reference == stand))
  Sample {
    restored: surveys.of(@plots, year),
    reference: stands.flat_map(stand => surveys.of(stand.plots(), year)),
    stands,
  }
}

pub fn Sample.figures(self) -> Figures? { figures.of(@restored, @reference) }

// `is_partial` says that some of the selected plots weren't visited that year.
pub data Reading { year: Year, figures: Figures, is_partial: Bool }

// There's a reading for each year in which any of the plots were surveyed.
pub fn Selection.history(self, surveys: Surveys) -> List<Reading> {
  surveys.years().filter_map(year => {
    sample = @sample(surveys, year)
    some(Reading {
      year,
      figures: try sample.figures(),
      is_partial: sample.restored.size < @plots.size,
    })
  })
}
