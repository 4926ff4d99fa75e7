// The field sheets behind a selection's figures, for someone who wants to check them.
import csv
import ./mine { Plot, Year }
import ./sample { Sample }
import ./selection { Selection }
import ./surveys { Sheet, Surveys }

// Writes a row for each species in each plot that was surveyed, with the reference plots last.
pub fn as_csv(surveys: Surveys, selected: Selection, year: Year) -> Text {
  reference = Sample(surveys, selected, year).stands.flat_map(stand => stand.plots().into_list())
  var out = csv.Writer.for_people(',')
  out.write_row(["year", "land", "treatment", "plot", "species", "origin", "cover_percent"])
  for plot in selected.plots.keys() + reference {
    sheet = surveys.sheet(plot, year) else continue
    for plant in plant_cells(sheet) { out.write_row(visit_cells(plot, year) + plant) }
  }

  out.take_text()
}

fn visit_cells(plot: Plot, year: Year) -> List<Text> {
  ["{year}", plot.land.label(), plot.area()?.treatment.label else "Undisturbed", plot.code()]
}

fn plant_cells(sheet: Sheet) -> List<List<Text>> {
  // A bare plot still gets a row, since it counts as effort.
  if sheet.cover.is_empty() { return [["", "", "0.0"]] }
  sheet.cover.map((species, cover) => [
    species.latin,
    species.origin.name,
    "{cover / 10}.{cover % 10}",
  ])
}
