// Reads a CSV file of field sheets. It gives all of them, or says why it gives none.
import csv
import unicode
import ./batch { Batch, Entry, Misfit, Plant }
import ./flora { Species }
import ./mine { Year }
import ./surveys { Cover }

pub type Column = year | plot | species | cover_percent

pub type Refusal =
  | unreadable
  | not_utf8
  | bad_heading(missing: List<Column>, repeated: List<Column>)
  | no_sheets
  | faulty_lines(List<FaultyLine>)

pub data FaultyLine { key number: Int, fault: Fault }

pub type Fault =
  | bad_quotes
  | extra_cells
  | past_last_name
  | bad_cell(column: Column, written: Text)
  | misfit(Misfit)

// A line of the file that has anything in it. `number` counts the empty ones too.
data Line { number: Int, cells: Cells }

// What splitting a line at its commas gives.
type Cells = split(List<Text>) | bad_quotes

// Where each column is. `width` counts all of the heading's cells, and `named_width` stops at the
// last that has a name.
data Heading {
  year: Size,
  plot: Size,
  species: Size,
  cover_percent: Size,
  width: Size,
  named_width: Size,
}

const plots_by_code = Map.of(mine.all_plots(), plot => (plot.code().lower_ascii(), plot))

const species_by_name = Map.of_pairs(Species.all.flat_map(one => [
  (one.label.lower_ascii(), one),
  (one.latin.lower_ascii(), one),
]))

pub fn read(bytes: [u8]) -> Batch {
  // No line is lost: the sheets have a row for each that has anything in it, but for the heading.
  claim if succeeds {
    bytes.utf8() is some(text)
      and result.row_count()
        == split_lines(text).count(line => not split_cells(line).are_empty()) - 1
  }

  text = bytes.utf8() else fail Refusal.not_utf8
  lines = filled_lines(text)

  // With no first line, or one that can't be split, no column is named.
  heading = read_heading(if lines.first()?.cells is some(:split(names)) { names } else { [] })
  gather(lines[1..], heading)
}

// Checks each line against the good lines above it.
fn gather(lines: [Line], heading: Heading) -> Batch {
  // All or nothing: the sheets have every row of the file, and no other.
  claim if succeeds {
    every line in lines { read_entry(line, heading) succeeds }
  }

  claim if succeeds {
    every entry: Entry {
      result.holds(entry)
        == any line in lines { read_entry(line, heading) returns found and found == entry }
    }
  }

  claim if succeeds { result.row_count() == lines.size }

  if lines.is_empty() { fail Refusal.no_sheets }
  var batch = Batch(), faulty = List<FaultyLine>()
  for line in lines {
    entry = read_entry(line, heading) catch fault {
      faulty.push(FaultyLine { number: line.number, fault })
      continue
    }

    batch.add(entry) catch misfit {
      faulty.push(FaultyLine { number: line.number, fault: :misfit(misfit) })
    }
  }

  if not faulty.is_empty() { fail Refusal.faulty_lines(faulty) }
  batch
}

fn filled_lines(text: Str) -> List<Line> {
  claim result.size == split_lines(text).count(line => not split_cells(line).are_empty())

  var filled = List<Line>()
  for i, line in split_lines(text) {
    cells = split_cells(line)
    if not cells.are_empty() { filled.push(Line { number: i + 1, cells }) }
  }

  filled
}

// `lines` also drops a byte-order mark, but doesn't end a line at a lone carriage return.
fn split_lines(text: Str) -> List<Text> {
  text.replace("\r\n", "\n").replace("\r", "\n").lines().map(line => Text(line))
}

// Each line is split by itself, so that a quote that's left open can't take in the rows below it.
fn split_cells(line: Str) -> Cells {
  // The reader takes only strict CSV, but people type notes such as `a 5" pipe`, and put spaces
  // around a quoted cell. Repairing makes those strict, and leaves an open quote to be refused.
  repaired = csv.repair(line, ',', csv.Leniency { quotes: :allow_stray, trim_around_quotes: true })
  var reader = csv.reader_with_blank_lines(repaired, ',')
  _ = reader.next() catch _ { return :bad_quotes }
  :split(reader.row.map(cell => Text(unicode.trim(cell))))
}

fn Cells.are_empty(self) -> Bool { self is :split(cells) and cells.all(cell => cell.is_empty()) }

// How many cells there are, up to the last that has anything in it.
fn filled_width(cells: [Text]) -> Size {
  if cells.find_last_where(cell => not cell.is_empty()) is some(last) { last + 1 } else { 0 }
}

fn read_heading(cells: [Text]) -> Heading {
  names = cells.map(cell => cell.lower_ascii())
  missing = Column.all.filter(column => not names.has(column.name))
  repeated = Column.all.filter(column => names.count(name => name == column.name) > 1)
  match Column.all.map(column => names.find(column.name)) {
    [some(year), some(plot), some(species), some(cover_percent)] if repeated.is_empty() => Heading {
      year,
      plot,
      species,
      cover_percent,
      width: names.size,
      named_width: filled_width(names),
    }
    else => fail Refusal.bad_heading(missing, repeated)
  }
}

fn read_entry(line: Line, heading: Heading) -> Entry fails Fault {
  :split(cells) = line.cells else fail :bad_quotes

  // A cover that's written as 5,5 mustn't be taken for 5.
  if cells.size > heading.width { fail :extra_cells }
  if filled_width(cells) > heading.named_width { fail :past_last_name }

  year_cell = cell_at(cells, heading.year)
  plot_cell = cell_at(cells, heading.plot)
  species_cell = cell_at(cells, heading.species)
  cover_cell = cell_at(cells, heading.cover_percent)

  year = read_year(year_cell) else fail :bad_cell(:year, year_cell)
  plot = plots_by_code.get(plot_cell.lower_ascii()) else fail :bad_cell(:plot, plot_cell)
  tenths = read_tenths(cover_cell)
  if species_cell.is_empty() and tenths == 0 { return Entry { year, plot, plant: none } }
  species = read_species(species_cell) else fail :bad_cell(:species, species_cell)
  cover = (if tenths is some(number) { Cover.of(number) } else { none })
    else fail :bad_cell(:cover_percent, cover_cell)
  Entry { year, plot, plant: Plant { species, cover } }
}

// A line may stop short of the heading, and the cells that it leaves off are empty.
fn cell_at(cells: [Text], position: Size) -> Str { cells.get(position) else "" }

fn read_year(cell: Str) -> Year? { Year.of(try cell.parse_digits(10)) }

// The list has Paterson's curse with a straight apostrophe, which phones and word processors curl.
fn read_species(cell: Str) -> Species? {
  species_by_name.get(cell.lower_ascii().replace("’", "'").replace("‘", "'"))
}

// Reads digits with at most one decimal, as in 12, 12.5 or .5.
fn read_tenths(cell: Str) -> Int? {
  (units, decimals) = cell.cut('.')
  tenth = decimals else "0"
  if cell.is_empty() or tenth.size != 1 { return none }
  "{units}{tenth}".parse_digits(10)
}
