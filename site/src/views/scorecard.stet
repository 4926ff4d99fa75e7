// Every area's verdict in every year.
import fields
import extra/data_table
import ../rules/mine { Area, Year, first_year }
import ../rules/selection
import ../rules/verdicts
import ../state
import ./marks { Mark }
import ./year_in_view { YearInView }

data Row { area: Area, name: Text, treatment: Text, reference: Text }
Row is fields.Fields

fn row_for(area: Area) -> Row {
  Row { area, name: area.label, treatment: area.treatment.label, reference: area.reference.label }
}

pub view Scorecard() {
  live years = List.filled_by(state.last_year - first_year + 1, i => Year(first_year + i))
  live year_columns =
    @years.map(year => data_table.column("{year}", "{year}", width: 72, has_data: false))
  live columns = [data_table.column("name", "Area")].list() + @year_columns + [
    data_table.column("treatment", "Soil treatment"),
    data_table.column("reference", "Held against"),
  ]
  live table = data_table.table(Area.all.map(row_for), row => row.name, @columns)

  <p class="muted">"Each area is judged afresh on each year's survey. Click a mark to see why."</p>
  <data_table.Table
    table={@table}
    id="scorecard"
    label="Verdicts by year"
    cards={false}
    class="pin-first"
    class.many-years={@years.size > 10}
  >
    view cell(row, field) {
      if @years.first_where(year => "{year}" == field) is some(year) {
        <YearMark area={row.area} year={year}/>
      } else {
        "{@table.cell_text(row, field)}"
      }
    }
  </data_table.Table>
  <YearInView id="scorecard" start="table" year="td:has(.this-year)" pinned="th"/>
}

view YearMark(area: Area, year: Year) {
  live verdict = verdicts.judge(state.surveys, area, year, state.targets)

  fn show() {
    state.pick(selection.of_area(area))
    state.show_year(year)
    Window.scroll_into_view("selected")
  }

  if year > area.seeded {
    // As with a plot's ring, the key keeps an open tooltip from going stale.
    <button
      key={@verdict}
      class="plain year-mark"
      class.this-year={year == state.year}
      aria-label="{area.label} in {year}: {@verdict.label}"
      data-tip={@verdict.label}
      on.click={show()}
    >
      <Mark verdict={@verdict}/>
    </button>
  } else if year == area.seeded {
    <small class="muted">"seeded"</small>
  }
}
