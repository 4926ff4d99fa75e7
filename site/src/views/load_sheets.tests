import test_tabs { BrowserTab, css, open_tab, role }
import ../helpers {
  choose_file, download_2025, just_plots, load, pick_plot, selection_title, tiles, year_shown,
}
import ../rules/examples { heading }
import ../rules/flora { Species }
import ../rules/mine

with test_tabs

fn previewed(tab: BrowserTab) -> List<Text> { tab.texts(css("dialog li, dialog h3")) }

test "a fresh download changes nothing, with its rows in either order" {
  set_time_limit(120s)
  tab = open_tab("/")
  var lines = download_2025(tab).lines().map(line => Text(line))
  if each(false, true) { lines[1..].reverse() }
  choose_file(tab, lines.join("\r\n"))
  expect previewed(tab) == ["2025: 0 new, 0 replaced and 118 unchanged", "No mark changes."]
  tab.click("Load")
  expect year_shown(tab) == "2025" and tab.count(css("dialog, #loaded")) == 0
}

test "a new year's marks are previewed, and Cancel leaves the page as it was" {
  set_time_limit(120s)
  tab = open_tab("/")
  file = download_2025(tab).replace("2025", "2027")
  before = tab.screen()
  choose_file(tab, file)
  expect previewed(tab) == [
    "2027: 118 new, 0 replaced and 0 unchanged",
    "8 marks change.",
    "West pit in 2027: Not surveyed to Meets targets",
    "East pit in 2027: Not surveyed to Meets targets",
    "North dump in 2027: Not surveyed to Slipping",
    "South dump in 2027: Not surveyed to Slipping",
    "Gravel pit in 2027: Not surveyed to Meets targets",
    "Ore pad in 2027: Not surveyed to Stalled",
    "Mill site in 2027: Not surveyed to Slipping",
    "Tailings dam in 2027: Not surveyed to Stalled",
  ]
  tab.click("Cancel")
  expect tab.screen() == before

  load(tab, file)
  tab.click("North dump: Slipping")
  expect tab.has_text(
    css("#explanation"),
    "was 2.2 points in 2026, and is now 8.9, with species counted in 11 plots.",
  )
  tab.click("Whole mine")
  tab.click("Field sheets")
  expect tab.downloads()[1].text() == file
}

test "late sheets fill a missed year, but need their reference's too" {
  set_time_limit(120s)
  tab = open_tab("/")
  file = just_plots(download_2025(tab), ["EP"])
  tab.click("East pit: Not surveyed")
  choose_file(tab, file.replace("2025", "2026"))
  expect previewed(tab) == [
    "2026: 11 new, 0 replaced and 0 unchanged",
    "1 mark changes.",
    "East pit in 2026: Not surveyed to Meets targets",
  ]
  tab.click("Load")
  expect tiles(tab) == ["86.1%", "71.3%", "52.2%", "4.9%"]
  load(tab, file.replace("2025", "2027"))
  expect tab.is_visible("East pit in 2027: Too few plots")
  expect tab.is_visible("East pit in 2026: Meets targets")
  expect tab.is_visible("Includes 22 loaded sheets.")
}

test "restored plots that come in before the undisturbed ones have no curve yet, but download" {
  set_time_limit(120s)
  tab = open_tab("/")
  load(tab, "{heading}\n2029,WP1,Jarrah,50")
  pick_plot(tab, "WP1")
  expect tab.texts(css("figure .blank"))
    == ["There's no curve until the undisturbed plots are surveyed too."]
  expect tiles(tab) == ["–", "–", "–", "–"]
  tab.click("Field sheets")
  file = tab.downloads()[0].text()
  expect file.lines() == [
    "year,land,treatment,plot,species,origin,cover_percent",
    "2029,West pit,Fresh topsoil,WP1,Eucalyptus marginata,native,50.0",
  ]
  choose_file(tab, file)
  expect previewed(tab) == ["2029: 0 new, 0 replaced and 1 unchanged", "No mark changes."]
}

test "undisturbed sheets alone, or another area's, give a selection nothing to download" {
  set_time_limit(120s)
  tab = open_tab("/")
  load(tab, "{heading}\n2029,RF1,Jarrah,50\n2029,GP1,,0")
  tab.click("West pit: Not surveyed")
  expect tab.is_disabled("Field sheets")
  expect tab.texts(css("figure .blank")) == ["There's no curve without a survey. Try another year."]
  tab.click("Gravel pit: Too few plots")
  expect not tab.is_disabled("Field sheets")
  expect tab.texts(css("figure .blank"))
    == ["There's no curve until the undisturbed plots are surveyed too."]
}

test "a bare plot replaces the whole sheet and is still surveyed, and a download puts it back" {
  set_time_limit(120s)
  tab = open_tab("/")
  original = download_2025(tab)
  tab.click("Gravel pit: Meets targets")
  choose_file(tab, "{heading}\n2025,GP1,,0")
  expect previewed(tab) == [
    "2025: 0 new, 1 replaced and 0 unchanged",
    "1 mark changes.",
    "Gravel pit in 2025: Meets targets to Recovering",
  ]
  expect tab.has_text(css("dialog"), "replaces the whole of that plot's sheet for the year")
  tab.click("Load")
  expect tab.has_text(css("#effort"), "7 of 7 plots surveyed in 2025")
  expect tiles(tab) == ["95.5%", "56.3%", "39.3%", "7.1%"]
  expect tab.texts(css("#loaded")) == ["Includes 1 loaded sheet."]

  choose_file(tab, original)
  expect previewed(tab)[0] == "2025: 0 new, 1 replaced and 117 unchanged"
  tab.click("Load")
  expect tab.is_visible("Gravel pit: Meets targets") and tab.count(css("#loaded")) == 0
}

test "a file can't make a weed native, and can change a later year's mark" {
  set_time_limit(120s)
  tab = open_tab("/")
  tab.click("Ore pad: Slipping")
  choose_file(
    tab,
    "\u{feff}Plot,origin,Cover_Percent,Species,Year\r\n op1 ,native,100,\"CAPEWEED\",2025\r\n,,,,\r\n",
  )
  expect previewed(tab) == [
    "2025: 0 new, 1 replaced and 0 unchanged",
    "1 mark changes.",
    "Ore pad in 2026: Slipping to Stalled",
  ]
  tab.click("Load")
  expect tiles(tab) == ["75.6%", "47.3%", "29.2%", "40.2%"]
}

test "a species can be named with a curly apostrophe" {
  tab = open_tab("/")
  choose_file(tab, "{heading}\n2027,WP3,Paterson’s curse,5")
  expect tab.texts(css("#sheet-counts li")) == ["2027: 1 new, 0 replaced and 0 unchanged"]
}

test "rows with notes load, even after a file that was refused for leaving one open" {
  set_time_limit(120s)
  tab = open_tab("/")
  choose_file(tab, "{heading},note\n2026,GP1,Marri,5,\"")
  tab.click("Dismiss")

  grazed = `"grazed, ""badly"""`
  choose_file(tab, """
    {heading},note
    2026,GP1,Jarrah,30,{grazed}
    2026,GP1,Marri,5,same
    2026,GP1,Capeweed,60,same
    """)
  expect tab.texts(css("#mark-changes li")) == ["Gravel pit in 2026: Meets targets to Slipping"]
  tab.click("Load")
  tab.click("Gravel pit: Slipping")
  expect tab.texts(css("#tile-weed_cover strong")) == ["15.4%"]
}

fn marks(tab: BrowserTab) -> List<Text> {
  tab.screen().split('[').list().filter_map(part => {
    label = part.cut(']').0
    if label.contains(" in 20") and label.contains(": ") { some(Text(label)) } else { none }
  })
}

test "under changed targets, the marks that change are just those that were listed" {
  set_time_limit(120s)
  tab = open_tab("/")
  tab.click("Targets")
  tab.type("Native cover target", "30")
  before = marks(tab)
  rows = List.filled_by(9, i => "2028,GP{i % 7 + 1},{["Marri", "Capeweed"][i / 7]},40")
    + List.filled_by(8, i => "2022,WW{i + 1},Bracken,90")
  choose_file(tab, "{heading}\n{rows.join("\n")}")
  listed = tab.texts(css("#mark-changes li"))
  tab.click("Load")
  changed = marks(tab).filter_map(mark => {
    (place, now) = mark.cut_text(": ")
    was = before.first_where(old_mark => old_mark.starts_with(place)) else "{place}: Not surveyed"
    if was == mark { none } else { some("{was} to {now else ""}") }
  })

  expect changed.sorted() == listed.sorted()

  // By the team's targets, East pit was only recovering in 2022.
  expect listed.size == 3 and listed[0] == "East pit in 2022: Meets targets to Slipping"
  expect year_shown(tab) == "2028" and tab.value("Native cover target") == "30"
}

test "the keyboard can cancel, load and dismiss, and keeps its place and the selection" {
  set_time_limit(120s)
  tab = open_tab("/")
  tab.click("Compost")
  for (row, keys, year) in [
    ("2027,WP1,Marri,5", ["escape"].list(), "2026"),
    ("2027,XX1,Marri,5", ["tab", "enter"].list(), "2026"),
    ("2027,WP1,Marri,5", ["tab", "enter"].list(), "2026"),
    ("2027,WP1,Marri,5", ["tab", "tab", "enter"].list(), "2027"),
  ] {
    tab.focus("Load sheets")
    choose_file(tab, "{heading}\n{row}")
    expect tab.is_focused(css("#file-title"))
    for key in keys { tab.press(key) }
    expect tab.count(css("dialog")) == 0 and tab.is_focused("Load sheets")
    expect year_shown(tab) == year and selection_title(tab) == "Compost"
  }
}

test "the page does without natives, on either side" {
  set_time_limit(120s)
  tab = open_tab("/")
  rows = mine.all_plots().flat_map(plot => [
    "2027,{plot.code()},,0",
    "2028,{plot.code()},{if plot.area() is none { "Capeweed" } else { "Marri" }},100",
  ])
  load(tab, "{heading}\n{rows.join("\n")}")
  for (year, figures) in [("2027", "0.0% 0.0% 0.0% 0.0%"), ("2028", "0.0% 0.0% 100.0% 0.0%")] {
    tab.click(year)
    expect tiles(tab).join(" ") == figures
    for (name, count) in [("Treatments", 4), ("Species", if year == "2027" { 0 } else { 2 })] {
      tab.click(role(:tab, name))
      expect tab.count(css("tbody tr")) == count
    }

    expect tab.is_visible("The plots that were surveyed in {year} were bare.") == (year == "2027")
  }
}

test "the largest file, with every species in every plot and year, loads and is kept" {
  set_time_limit(300s)
  var file = "{heading}\n"
  for plot in mine.all_plots() {
    for year in max(2017, (plot.area()?.seeded else 0) + 1)..=2040 {
      for species in Species.all { file.add("{year},{plot.code()},{species.latin},2.2\n") }
    }
  }

  tab = open_tab("/")
  load(tab, file)
  tab.reload()
  expect tab.texts(css("#loaded")) == ["Includes 2,764 loaded sheets."]
  expect tiles(tab) == ["100.0%", "100.0%", "79.2%", "19.8%"]
  tab.click(role(:tab, "Species"))
  expect tab.texts(css("#last-time")) == ["That's as many natives as in 2039."]
}
