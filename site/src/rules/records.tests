import ../invented/fieldwork
import ./examples { ridge_plot, sheet, west_pit_plot }
import ./flora { Species }

test "the records have that year's selected plots, bare ones too, and then their reference" {
  var surveys = Surveys { sheets: Map() }
  surveys.sheets[(2020, ridge_plot(1))] = sheet([(:jarrah, 305)])
  surveys.sheets[(2020, Plot { land: :undisturbed(:creek), number: 1 })] = sheet([(:marri, 10)])
  surveys.sheets[(2020, west_pit_plot(1))] = sheet([(:capeweed, 4)])
  surveys.sheets[(2020, west_pit_plot(2))] = sheet([])
  surveys.sheets[(2021, west_pit_plot(3))] = sheet([(:marri, 10)])
  expect as_csv(surveys, selection.of_area(:west_pit), 2020).lines() == [
    "year,land,treatment,plot,species,origin,cover_percent",
    "2020,West pit,Fresh topsoil,WP1,Arctotheca calendula,weed,0.4",
    "2020,West pit,Fresh topsoil,WP2,,,0.0",
    "2020,Ridge forest,Undisturbed,RF1,Eucalyptus marginata,native,30.5",
  ]
}

// Reads each plot's rows back into a sheet, the restored plots' or else the undisturbed ones'.
fn read_back(text: Str, year: Year, is_reference: Bool) -> List<Sheet> {
  var sheets = Map<Text, Sheet>()
  for line in text.lines()[1..] {
    [written_year, _, treatment, plot, latin, origin, percent] =
      line.split(',').list() else panic("a row has seven cells")
    expect written_year == "{year}"
    if (treatment == "Undisturbed") != is_reference { continue }
    edit found = sheets.get_or_insert(plot, sheet([]))
    species = Species.all.first_where(one => one.latin == latin) else continue
    expect origin == species.origin.name and not found.has(species)
    found.cover[species] = percent.replace(".", "").to_int() else panic("that isn't a percentage")
  }

  sheets.values()
}

test "the records read back as the very sheets that the figures come from" {
  invented = fieldwork.invent()
  for year in invented.years() {
    for selected in mine.Treatment.all.map(selection.of_treatment) + [selection.everything()] {
      text = as_csv(invented, selected, year)
      sample = Sample(invented, selected, year)
      expect read_back(text, year, false) == sample.restored
      expect read_back(text, year, true) == sample.reference
    }
  }
}
