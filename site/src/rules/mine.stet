// The mine's restored areas, the undisturbed stands that they're held against, and their plots.
import json { Json }

pub type Year = u16

pub const first_year: Year = 2017

pub table Treatment | label: Str       | description: Str {
  fresh_topsoil     | "Fresh topsoil"  | "Spread the day it was stripped, with its seed still alive."
  stored_topsoil    | "Stored topsoil" | "Spread after years in a stockpile, and then seeded."
  compost           | "Compost"        | "Dug into the subsoil, and then seeded and planted."
  ripped_only       | "Ripped only"    | "Broken up and seeded, with no soil added."
}

// A stand of bush that was never mined.
pub table Stand | label: Str        | code: Str | plot_count: u8 {
  ridge         | "Ridge forest"    | "RF"      | 12
  woodland      | "Wandoo woodland" | "WW"      | 12
  creek         | "Creek forest"    | "CF"      | 10
}

// A piece of restored ground. Its `reference` is the stand that's nearest to it.
pub table Area | label: Str | code: Str | plot_count: u8 | treatment: Treatment | seeded: Year
    | reference: Stand {
  west_pit   | "West pit"     | "WP" | 14 | :fresh_topsoil  | 2015 | :ridge
  east_pit   | "East pit"     | "EP" | 11 | :fresh_topsoil  | 2017 | :woodland
  north_dump | "North dump"   | "ND" | 14 | :stored_topsoil | 2016 | :ridge
  south_dump | "South dump"   | "SD" | 9  | :stored_topsoil | 2020 | :creek
  gravel_pit | "Gravel pit"   | "GP" | 7  | :compost        | 2016 | :creek
  ore_pad    | "Ore pad"      | "OP" | 8  | :compost        | 2016 | :woodland
  mill_site  | "Mill site"    | "MS" | 7  | :ripped_only    | 2019 | :woodland
  tailings   | "Tailings dam" | "TD" | 14 | :ripped_only    | 2015 | :creek
}

pub type Land = restored(Area) | undisturbed(Stand)

pub fn Land.label(self) -> Str {
  match self {
    :restored(area) => area.label
    :undisturbed(stand) => stand.label
  }
}

// Plots are fixed, all of one size, and numbered from 1 on each piece of land.
pub data Plot { land: Land, number: Int }

pub Stand is Json
pub Area is Json
pub Land is Json
pub Plot is Json

pub fn Plot.code(self) -> Text {
  match @land {
    :restored(area) => "{area.code}{@number}"
    :undisturbed(stand) => "{stand.code}{@number}"
  }
}

pub fn Plot.area(self) -> Area? {
  if @land is :restored(area) { area } else { none }
}

// Whether the tables above have such a plot.
pub fn Plot.exists(self) -> Bool {
  match @land {
    :restored(area) => 1 <= @number <= area.plot_count
    :undisturbed(stand) => 1 <= @number <= stand.plot_count
  }
}

pub fn Land.plots(self) -> Set<Plot> {
  claim every plot in result { plot.land == self }
  claim every plot: Plot { result.has(plot) == (plot.land == self and plot.exists()) }
  claim if self is :restored(area) { result.size == area.plot_count }

  count = match self {
    :restored(area) => area.plot_count
    :undisturbed(stand) => stand.plot_count
  }

  var plots = Set<Plot>()
  for number in 1..=Int(count) {
    invariant plots.size == number - 1
    invariant every plot: Plot {
      plots.has(plot) == (plot.land == self and 1 <= plot.number < number)
    }

    plots.add(Plot { land: self, number })
  }

  plots
}

pub fn Area.plots(self) -> Set<Plot> {
  claim every plot: Plot {
    result.has(plot) == (plot.land == :restored(self) and plot.exists())
  }

  Land.restored(self).plots()
}

pub fn Stand.plots(self) -> Set<Plot> {
  claim every plot: Plot {
    result.has(plot) == (plot.land == :undisturbed(self) and plot.exists())
  }

  Land.undisturbed(self).plots()
}

pub fn all_land() -> List<Land> {
  Area.all.map(area => Land.restored(area)) + Stand.all.map(stand => Land.undisturbed(stand))
}

pub fn all_plots() -> List<Plot> {
  claim every plot: Plot { result.has(plot) == plot.exists() }

  all_land().flat_map(land => land.plots().into_list())
}

expect Area.gravel_pit.plots().map(plot => plot.code()).join(" ") == "GP1 GP2 GP3 GP4 GP5 GP6 GP7"
