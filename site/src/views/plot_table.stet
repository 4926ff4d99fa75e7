// The plan's plots as a table, so that they can be read and picked without a pointer.
import fields
import icons { Icon }
import extra/data_table
import ../rules/mine { Plot }
import ../rules/selection { Selection }
import ../state
import ./plot_ring
import ./toolbar { Toolbar }

data Row { plot: Plot, code: Text, land: Text, cover: Text }
Row is fields.Fields

fn row_for(plot: Plot) -> Row {
  cover = plot_ring.describe_cover(state.surveys.sheet(plot, state.year))
  Row { plot, code: plot.code(), land: plot.land.label(), cover }
}

pub view PlotTable() {
  live columns = [
    data_table.column("code", "Plot"),
    data_table.column("land", "Land", filter: true),
    data_table.column("cover", "Cover in {state.year}", sortable: false, searchable: false),
  ]
  live table =
    data_table.table(mine.all_plots().map(plot => row_for(plot)), row => row.code, @columns)

  <p class="muted">
    "Pick a plot to select it. Shift adds or removes, with a click or with Enter."
  </p>
  <Toolbar table={@table}/>
  <data_table.Table table={@table} label="Plots on the plan">
    view cell(row, field) {
      if field == "code" and row.plot.land is :restored(_) {
        <PlotButton plot={row.plot}/>
      } else {
        "{@table.cell_text(row, field)}"
      }
    }
  </data_table.Table>
  <data_table.Footer table={@table}/>
}

view PlotButton(plot: Plot) {
  <button
    class="link"
    aria-label="Plot {plot.code()}"
    aria-pressed={state.selected.plots.has(plot)}
    on.click={state.pick(Selection([plot]), toggles: event.shift)}
  >
    <Icon name={icons.circle}/>
    {plot.code()}
  </button>
}
