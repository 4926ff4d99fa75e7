// Short ways for tests to write field sheets, surveys and files.
import ./batch { Batch }
import ./flora { Species }
import ./mine { Plot, Year }
import ./sheet_file
import ./surveys { Cover, Sheet, Surveys }
import ./targets { Targets }

pub fn sheet(covers: [(Species, Cover)]) -> Sheet {
  Sheet { cover: Map.of(covers, entry => entry) }
}

// A sheet on which each species covers 1% of the ground.
pub fn holding(species: [Species]) -> Sheet { sheet(species.map(one => (one, 10))) }

pub fn west_pit_plot(number: Int) -> Plot { Plot { land: :restored(:west_pit), number } }

// Ridge forest is West pit's reference.
pub fn ridge_plot(number: Int) -> Plot { Plot { land: :undisturbed(:ridge), number } }

// Each visit is a year, the number of a plot in West pit, and what it held.
pub fn west_pit_visits(visits: [(Year, Int, List<Species>)]) -> Surveys {
  Surveys {
    sheets: Map.of(
      visits,
      ((year, number, held)) => ((year, west_pit_plot(number)), holding(held)),
    ),
  }
}

// Each entry has a year, West pit's sheets and Ridge forest's, from their first plots on.
pub fn west_pit_and_ridge(years: [(Year, List<Sheet>, List<Sheet>)]) -> Surveys {
  var surveys = Surveys { sheets: Map() }
  for (year, own, reference) in years {
    for i, found in own { surveys.sheets[(year, west_pit_plot(i + 1))] = found }
    for i, found in reference { surveys.sheets[(year, ridge_plot(i + 1))] = found }
  }

  surveys
}

// Surveys eight plots of West pit and five of its reference in each year, with this much jarrah.
pub fn jarrah_by_year(covers: [(Year, Cover)]) -> Surveys {
  west_pit_and_ridge(
    covers.map(
      ((year, cover)) => (
        year,
        List.filled(8, sheet([(:jarrah, cover)])),
        List.filled(5, sheet([(:jarrah, 600)])),
      )
    )
  )
}

// Only native cover is asked for here, so the gap is how far that is below 50%.
pub const cover_only = Targets { richness: 0, likeness: 0, native_cover: 50, weed_cover: 100 }

// The first line of a file of sheets.
pub const heading = "year,plot,species,cover_percent"

// The sheets of a file that has these rows under that heading.
pub fn batch_of(rows: Str) -> Batch { sheet_file.read("{heading}\n{rows}") }
