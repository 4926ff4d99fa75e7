// Reads a CSV file of field sheets. It gives all of them, or says why it gives none.
import csv
import unicode
import ./batch { Batch, Entry, Misfit, Plant }
import ./flora { Species }
import ./mine { Plot, Year }
import ./surveys { Cover }

pub type Column = year | plot | species | cover_percent

pub type Refusal =
  | unreadable
  | not_utf8
  | bad_heading(missing: List<Column>, repeated: List<Column>)
  | no_sheets
  | faulty_lines(List<FaultyLine>)

pub data FaultyLine { key number: Int, fault: Fault }

pub type Fault =
  | bad_quotes
  | extra_cells
  | past_last_name
  | bad_cell(column: Column, written: Text)
  | misfit(Misfit)

// A row is one line of the file. It has no cells if it isn't valid CSV.
data Row { number: Int, cells: List<Text>? }

data Line { number: Int, says: Reading }
type Reading = entry(Entry) | fault(Fault)

const plots_by_code = Map.of(mine.all_plots(), plot => (plot.code().lower_ascii(), plot))

const species_by_name = Map.of_pairs(Species.all.flat_map(one => [
  (one.label.lower_ascii(), one),
  (one.latin.lower_ascii(), one),
]))

pub fn read(bytes: [u8]) -> Batch {
  // No line is lost: the sheets have a row for each that has anything in it, but for the heading.
  claim if succeeds {
    bytes.utf8() is some(text)
      and result.row_count() == lines_in(text).count(line => not is_empty(cells_in(line))) - 1
  }

  text = bytes.utf8() else fail Refusal.not_utf8
  rows = filled_rows(lines_in(text))
  heading = (rows.first()?.cells else []).map(name => name.lower_ascii())
  missing = Column.all.filter(column => not heading.has(column.name))
  repeated = Column.all.filter(column => heading.count(name => name == column.name) > 1)
  if not missing.is_empty() or not repeated.is_empty() {
    fail Refusal.bad_heading(missing, repeated)
  }

  gather(rows[1..].map(row => {
    says = Reading.entry(read_entry(row, heading)) catch fault { Reading.fault(fault) }
    Line { number: row.number, says }
  }))
}

// Checks each line against the good lines above it.
fn gather(lines: [Line]) -> Batch {
  // All or nothing: the sheets have every row of the file, and no other.
  claim if succeeds {
    every line in lines { line.says is :entry(_) }
  }

  claim if succeeds {
    every entry: Entry {
      result.holds(entry) == any line in lines { line.says == :entry(entry) }
    }
  }

  claim if succeeds { result.row_count() == lines.size }

  if lines.is_empty() { fail Refusal.no_sheets }
  var batch = Batch(), faulty = List<FaultyLine>()
  for line in lines {
    match line.says {
      :entry(entry) => batch.add(entry) catch misfit {
        faulty.push(FaultyLine { number: line.number, fault: :misfit(misfit) })
      }
      :fault(fault) => faulty.push(FaultyLine { number: line.number, fault })
    }
  }

  if not faulty.is_empty() { fail Refusal.faulty_lines(faulty) }
  batch
}

fn lines_in(text: Str) -> List<Text> {
  text.replace("\r\n", "\n").replace("\r", "\n").lines().map(line => Text(line))
}

// The rows that have anything in them.
fn filled_rows(lines: [Text]) -> List<Row> {
  claim result.size == lines.count(line => not is_empty(cells_in(line)))

  var rows = List<Row>()
  for i, line in lines {
    cells = cells_in(line)
    if not is_empty(cells) { rows.push(Row { number: i + 1, cells }) }
  }

  rows
}

fn is_empty(row: List<Text>?) -> Bool { row is some(cells) and cells.all(cell => cell.is_empty()) }

// Each line is read by itself, so that a quote that's left open can't take in the rows below it.
fn cells_in(line: Str) -> List<Text>? {
  repaired = csv.repair(line, ',', csv.Leniency { quotes: :allow_stray, trim_around_quotes: true })
  var reader = csv.reader_with_blank_lines(repaired, ',')
  _ = reader.next() catch _ { return none }
  reader.row.map(cell => Text(unicode.trim(cell)))
}

fn read_entry(row: Row, heading: [Text]) -> Entry fails Fault {
  cells = row.cells else fail :bad_quotes

  // A cover that's written as 5,5 mustn't be taken for 5.
  if cells.size > heading.size { fail :extra_cells }
  if last_filled(cells) > last_filled(heading) { fail :past_last_name }

  [year_cell, plot_cell, species_cell, cover_cell] = Column.all.map(column => {
    position = heading.find(column.name) else panic("the heading has every column")
    Text(cells.get(position) else "")
  }) else panic("there are four columns")

  year = read_year(year_cell) else fail :bad_cell(:year, year_cell)
  plot = plots_by_code.get(plot_cell.lower_ascii()) else fail :bad_cell(:plot, plot_cell)
  tenths = read_tenths(cover_cell)
  if species_cell.is_empty() and tenths == 0 { return Entry { year, plot, plant: none } }
  species = read_species(species_cell) else fail :bad_cell(:species, species_cell)
  cover = (if tenths is some(number) { Cover.of(number) } else { none })
    else fail :bad_cell(:cover_percent, cover_cell)
  Entry { year, plot, plant: Plant { species, cover } }
}

fn last_filled(cells: [Text]) -> Size {
  cells.find_last_where(cell => not cell.is_empty()) else panic("empty rows are skipped")
}

fn read_year(cell: Str) -> Year? { Year.of(try cell.parse_digits(10)) }

fn read_species(cell: Str) -> Species? {
  species_by_name.get(cell.lower_ascii().replace("’", "'").replace("‘", "'"))
}

// Reads digits with at most one decimal, as in 12, 12.5 or .5.
fn read_tenths(cell: Str) -> Int? {
  (units, decimals) = cell.cut('.')
  tenth = decimals else "0"
  if cell.is_empty() or tenth.size != 1 { return none }
  "{units}{tenth}".parse_digits(10)
}
