// The restored plots that someone has picked.
import ./mine { Area, Plot, Treatment }

pub type Selection { pub readonly plots: Set<Plot> }
  // An undisturbed plot would flatter the restored ground, so one can never be selected.
  claim every plot in @plots { plot.land is :restored(_) }

pub fn Selection.new(plots: [Plot]) -> Selection {
  claim every plot: Plot {
    result.plots.has(plot) == (plots.has(plot) and plot.land is :restored(_))
  }

  Selection { plots: Set.of(plots.filter(plot => plot.area() is not none)) }
}

pub fn everything() -> Selection {
  claim every plot: Plot {
    result.plots.has(plot) == (plot.exists() and plot.land is :restored(_))
  }

  Selection(mine.all_plots())
}

pub fn of_area(area: Area) -> Selection {
  claim every plot: Plot {
    result.plots.has(plot) == (plot.exists() and plot.land == :restored(area))
  }

  Selection { plots: area.plots() }
}

pub fn of_treatment(treatment: Treatment) -> Selection {
  claim every plot: Plot {
    result.plots.has(plot)
      == (plot.exists() and plot.land is :restored(area) and area.treatment == treatment)
  }

  Selection(mine.all_plots().filter(plot => plot.area()?.treatment == treatment))
}

// Adds the picked plots, or takes them out if they're all selected already.
pub fn Selection.toggled(self, picked: Selection) -> Selection {
  spec adds = any plot in picked.plots { not @plots.has(plot) }
  claim every plot: Plot {
    result.plots.has(plot) == if picked.plots.has(plot) { adds } else { @plots.has(plot) }
  }

  if @plots.has_all(picked.plots) { return Selection { plots: @plots.difference(picked.plots) } }
  Selection { plots: @plots.union(picked.plots) }
}

// The area that this is the whole of, however it was picked.
pub fn Selection.area(self) -> Area? {
  claim if result is some(area) { @is_all_of(area) }
  claim if result is none {
    every area in Area.all { not @is_all_of(area) }
  }

  Area.all.first_where(area => self == of_area(area))
}

pub spec fn Selection.is_all_of(self, area: Area) -> Bool {
  every plot: Plot {
    @plots.has(plot) == (plot.exists() and plot.land == :restored(area))
  }
}

// The areas that this is made of. It's empty if any area is only partly selected.
pub fn Selection.whole_areas(self) -> List<Area> {
  spec is_whole = every plot in @plots {
    plot.exists() and plot.land is :restored(area) and @plots.has_all(area.plots())
  }

  claim every area: Area {
    result.has(area) == (is_whole and @plots.has_all(area.plots()))
  }

  claim result.all_distinct(area => area)

  areas = Area.all.filter(area => @plots.has_all(area.plots()))
  covered = areas.map(area => area.plots())
  if @plots.all(plot => covered.any(plots => plots.has(plot))) { areas } else { [] }
}

pub fn Selection.treatment(self) -> Treatment? {
  Treatment.all.first_where(treatment => self == of_treatment(treatment))
}
