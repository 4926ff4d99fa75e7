import ./examples { sheet }

test "the records have that year's selected plots, bare ones too, and then their reference" {
  var surveys = Surveys { sheets: Map() }
  surveys.sheets[(2020, Plot { land: :undisturbed(:ridge), number: 1 })] = sheet([(:jarrah, 305)])
  surveys.sheets[(2020, Plot { land: :undisturbed(:creek), number: 1 })] = sheet([(:marri, 10)])
  surveys.sheets[(2020, Plot { land: :restored(:west_pit), number: 1 })] = sheet([(:capeweed, 4)])
  surveys.sheets[(2020, Plot { land: :restored(:west_pit), number: 2 })] = sheet([])
  surveys.sheets[(2021, Plot { land: :restored(:west_pit), number: 3 })] = sheet([(:marri, 10)])
  expect as_csv(surveys, selection.of_area(:west_pit), 2020).lines() == [
    "year,land,treatment,plot,species,origin,cover_percent",
    "2020,West pit,Fresh topsoil,WP1,Arctotheca calendula,weed,0.4",
    "2020,West pit,Fresh topsoil,WP2,,,0.0",
    "2020,Ridge forest,Undisturbed,RF1,Eucalyptus marginata,native,30.5",
  ]
}
