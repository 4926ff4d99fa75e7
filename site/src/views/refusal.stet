// Says why a file of sheets was refused.
import ../rules/batch { Misfit, final_year }
import ../rules/mine { first_year }
import ../rules/sheet_file { Column, Fault, Refusal }
import ./words

const most_listed = 20

pub view Reasons(refusal: Refusal) {
  <p id="refusal">{reason(refusal)}</p>
  if refusal is :faulty_lines(faulty) {
    <ul id="faulty-lines" aria-label="Faulty lines">
      for line in faulty[..min(faulty.size, most_listed)] {
        <li><b>"Line {line.number}:"</b>" {describe(line.fault)}"</li>
      }
    </ul>
  }
}

fn reason(refusal: Refusal) -> Text {
  match refusal {
    :unreadable => "The browser couldn't read the file. Try choosing it again."
    :not_utf8 => "The file isn't UTF-8 text. In a spreadsheet, save it as CSV UTF-8."
    :bad_heading(missing, repeated) =>
      "Line 1 has to name each of the four columns once, with commas between them."
        + mention("It lacks", missing)
        + mention("It repeats", repeated)
    :no_sheets => "The file has no sheets under its heading."
    :faulty_lines(faulty) => {
      rest = if faulty.size > most_listed { " These are the first {most_listed}." } else { "" }
      "The file has {faulty.size.with_noun("faulty line", "faulty lines")}.{rest}"
    }
  }
}

fn mention(opening: Str, columns: [Column]) -> Text {
  if columns.is_empty() { return "" }
  " {opening} {words.listed(columns.map(column => "{column.name}"))}."
}

fn describe(fault: Fault) -> Text {
  match fault {
    :bad_quotes => "A quotation mark is out of place, or isn't closed."
    :extra_cells => "It has more cells than line 1 has columns."
    :past_last_name => "It has something past the last column that line 1 names."
    :bad_cell(:species, "") => "It has no species. Only a bare plot has none, with a cover of 0."
    :bad_cell(column, "") => "It has no {column.name}."
    :bad_cell(:year, written) => year_rule(quoted(written))
    :bad_cell(:plot, written) => "There's no plot {quoted(written)} on the plan."
    :bad_cell(:species, written) => "{quoted(written)} isn't on the list of species."
    :bad_cell(:cover_percent, written) =>
      "The cover has to be from 0.1 to 100, with at most one decimal, and {quoted(written)} isn't."
    :misfit(misfit) => describe_misfit(misfit)
  }
}

fn describe_misfit(misfit: Misfit) -> Text {
  match misfit {
    :year_out_of_range(year) => year_rule("{year}")
    :no_such_plot => "There's no such plot on the plan."
    :before_seeding(area) => "The year has to be after {area.label}'s seeding, in {area.seeded}."
    :already_bare => "This plot is already marked bare that year, and a bare plot has just one row."
    :has_plants => "This marks the plot bare, but its sheet already has plants."
    :listed_twice(species) => "{species.label} is on this sheet twice."
    :over_full(total) =>
      "This takes the sheet's total to {words.percent(total)}, which is over 100%."
  }
}

fn year_rule(written: Str) -> Text {
  "The year has to be from {first_year} to {final_year}, and {written} isn't."
}

// A cell could be of any length, and its start is enough to find it by.
fn quoted(cell: Str) -> Text {
  start = cell.first_bytes(60)
  if start == cell { "“{cell}”" } else { "“{start}…”" }
}
