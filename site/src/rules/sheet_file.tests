import ../invented/fieldwork
import ./examples { heading, sheet }
import ./records
import ./selection
import ./surveys { Sheet, Surveys }

// Each sheet under a name such as "2027 WP1".
fn sheets_in(text: Str) -> Map<Text, Sheet> {
  Map.of_pairs(read(text).sheets.map(((year, plot), found) => ("{year} {plot.code()}", found)))
}

fn faults_in(text: Str) -> List<(Int, Fault)> {
  _ = read(text) catch refusal {
    :faulty_lines(faulty) = refusal else panic("it was refused as a whole")
    return faulty.map(line => (line.number, line.fault))
  }

  []
}

test "a plot's rows for a year make its sheet, wherever they stand" {
  found = sheets_in("""
    {heading}
    2027,WP1,Jarrah,60
    2027,RF12,,0.0
    2028,WP1,Jarrah,.5
    2027,WP1,Corymbia calophylla,39.9
    2027,WP1,Paterson's curse,0.1
    """)
  expect found.keys() == ["2027 WP1", "2027 RF12", "2028 WP1"]
  expect found.values() == [
    sheet([(:jarrah, 600), (:marri, 399), (:patersons_curse, 1)]),
    sheet([]),
    sheet([(:jarrah, 5)]),
  ]
}

test "case, spaces, quotes, line endings, other columns and empty rows don't matter" {
  lines = [
    `"Plot",origin, Cover_Percent ,Species,Year,origin`,
    ` op1 ,native,100,"CAPEWEED",2025`,
    ",,,,",
    "",
    "\u{a0}OP2\t,a 5\" pipe, \" 7.5 \" ,\"briza MAXIMA\",\"2025\",\"a, \"\"b\"\"\"",
  ]
  ending = each("\n", "\r\n", "\r")
  found = sheets_in(each("", "\u{feff}", ",,\n") + lines.join(ending) + each("", "\n", "\r\n"))
  expect found.keys() == ["2025 OP1", "2025 OP2"]
  expect found.values() == [sheet([(:capeweed, 1000)]), sheet([(:blowfly_grass, 75)])]
}

test "every species can be named either way, and with any apostrophe" {
  apostrophe = each("'", "’", "‘")
  for species in Species.all {
    for name in [species.label, species.latin] {
      typed = name.replace("'", apostrophe)
      expect sheets_in("{heading}\n2027,WP1,{typed},1").values() == [sheet([(species, 10)])]
    }
  }
}

test "a cover is from 0.1 to 100, with at most one decimal" {
  cover = each(
    "",
    "0",
    "0.0",
    "0.05",
    "5.50",
    "100.1",
    "-5",
    "+5",
    "5.",
    ".",
    "1e1",
    "5%",
    "1 0",
    "1.2.3",
    "9".repeat(30),
  )
  expect faults_in("{heading}\n2027,WP1,Jarrah,{cover}") == [(2, :bad_cell(:cover_percent, cover))]
}

test "a row's other faults" {
  (row, fault): (Text, Fault) = each(
    ("2027.0,WP1,Jarrah,5", :bad_cell(:year, "2027.0")),
    ("67563,WP1,Jarrah,5", :bad_cell(:year, "67563")),  // It's 2027 in sixteen bits.
    ("2027,WP01,Jarrah,5", :bad_cell(:plot, "WP01")),
    ("2027,WP1,,5", :bad_cell(:species, "")),
    ("2027,WP1,,", :bad_cell(:species, "")),
    ("2027,WP1,Jarrah", :bad_cell(:cover_percent, "")),
    ("2027,WP1,Jarrah,5,5", :extra_cells),
  )
  expect faults_in("{heading}\n{row}") == [(2, fault)]
}

test "a decimal comma is faulty, with a note column or a comma at the heading's end" {
  file = each("{heading},note\n2027,GP1,Jarrah,30,9,", "{heading},\n2027,GP1,Jarrah,30,9")
  expect faults_in(file).map(fault => fault.0) == [2]
}

test "a row that fits the heading is read as it stands" {
  file = each("{heading},note\n2027,GP1,Jarrah,30,9", ",{heading}\n1,2027,GP1,Jarrah,30\n,,,,,,,")
  expect sheets_in(file).values() == [sheet([(:jarrah, 300)])]
}

// Each Bool says whether a further column has a name, or a further cell has anything in it.
test "a row loads just when it's no longer than the heading, and ends by its last name" (
  columns: List<Bool>,
  cells: List<Bool>,
) {
  top = heading + columns.map(is_named => if is_named { ",note" } else { ", " }).join("")
  row = "2027,GP1,Jarrah,30" + cells.map(is_filled => if is_filled { ",9" } else { "," }).join("")
  last_name = columns.find_last_where(is_named => is_named) else -1
  last_cell = cells.find_last_where(is_filled => is_filled) else -1
  if cells.size <= columns.size and last_cell <= last_name {
    expect sheets_in("{top}\n{row}").values() == [sheet([(:jarrah, 300)])]
  } else {
    expect faults_in("{top}\n{row}").map(fault => fault.0) == [2]
  }
}

test "lines are numbered as in the file, and a stray quote spoils only its own" {
  lines = [
    "{heading},note",
    "",
    `2027,WP1,Jarrah,5,"two`,
    `lines"`,
    `2027,WP2,"Jarrah,5`,
    "2027,XX1,Jarrah,5",
    `2027,WP3,"Jarrah",5`,
    `2027,WP3, "Jarrah" ,5`,
    `2027,WP4,"Jarrah"s,5`,
    `2027,WP4,Jarrah,5,"never closed`,
    "2027,WP3,Jarrah,5",
  ]
  expect faults_in(lines.join(each("\n", "\r\n", "\r"))) == [
    (3, :bad_quotes),
    (4, :bad_cell(:year, `lines"`)),
    (5, :bad_quotes),
    (6, :bad_cell(:plot, "XX1")),
    (8, :misfit(:listed_twice(:jarrah))),
    (9, :bad_cell(:species, `"Jarrah"s`)),
    (10, :bad_quotes),
    (11, :misfit(:listed_twice(:jarrah))),
  ]
}

table Key | text: Str {
  quote   | "\""
  comma   | ","
  space   | " "
  letter  | "x"
}

test "whatever is in the notes, each line is one row, or is faulty as it would be by itself" (
  notes: List<List<Key>>,
) {
  rows = List.filled_by(notes.size + 1, i => {
    note = (notes.get(i) else []).map(key => key.text).join("")
    "{2017 + i % 24},RF{1 + i / 24},Jarrah,5,{note}"
  })

  var faulty = List<(Int, Fault)>()
  for i, row in rows {
    for (_, fault) in faults_in("{heading},note\n{row}") { faulty.push((i + 2, fault)) }
  }

  file = "{heading},note\n{rows.join("\n")}"
  expect faults_in(file) == faulty
  if faulty.is_empty() {
    expect sheets_in(file).values() == List.filled(rows.size, sheet([(:jarrah, 50)]))
  }
}

test "a file with a bad heading, no sheets or another encoding is refused as a whole" {
  expect read("year,plot,species,cover\n2027,WP1,Jarrah,5") fails Refusal.bad_heading(
    [:cover_percent],
    [],
  )
  expect read("{heading},Plot") fails Refusal.bad_heading([], [:plot])
  expect read(each("", "\"{heading}")) fails Refusal.bad_heading([_, _, _, _], [])
  expect read("{heading}\n,,,\n") fails Refusal.no_sheets
  expect read(concat(["{heading},note\n2027,WP1,Jarrah,5,caf", [0xe9]])) fails Refusal.not_utf8
}

test "any bytes are read or refused" (bytes: List<u8>, cells: List<Text>) {
  _ = read(bytes) catch _ {}
  _ = read("{heading}\n2027,WP1,{cells.join(",")}") catch _ {}
}

test "every download of the built-in surveys reads back as their sheets" {
  invented = fieldwork.invent()
  for year in invented.years() {
    var expected = copy invented.sheets
    expected.retain((visit, _) => visit.0 == year)

    // Nothing that's held against Creek forest was surveyed in 2020, so it isn't in that download.
    expected.retain((visit, _) => year != 2020 or visit.1.land != :undisturbed(:creek))
    expect read(records.as_csv(invented, selection.everything(), year)).sheets == expected
  }
}

type LateYear = Year where 2021 <= it <= 2040

test "so does a download of any sheets that can be loaded" (
  rows: List<(u8, Species?, Cover)>,
  year: LateYear,
) {
  plots = mine.Area.west_pit.plots().union(mine.Stand.ridge.plots()).into_list()
  var batch = Batch()
  batch.add(Entry { year, plot: plots[0], plant: none })
  for (place, found, cover) in rows {
    plant = found.map(species => Plant { species, cover })
    _ = batch.add(Entry { year, plot: plots[place % plots.size], plant }) catch _ {}
  }

  download = records.as_csv(Surveys { sheets: batch.sheets }, selection.everything(), year)
  expect read(download).sheets == batch.sheets
}
