// Each species in the selection or its reference, once, with how often it turns up in each.
import fields
import icons { Icon }
import extra/data_table
import ../rules/flora { Origin, Species }
import ../rules/last_time
import ../rules/pool { Pool }
import ../rules/sample { Sample }
import ../state
import ./bar { Bar }
import ./toolbar { Toolbar }

data Row {
  species: Species,
  name: Text,
  latin: Text,
  form: Text,
  presence: Text,
  here: Int,
  nearby: Int,
}

Row is fields.Fields

fn rows_for(sample: Sample, origin: Origin) -> List<Row> {
  restored = Pool(sample.restored, origin)
  reference = Pool(sample.reference, origin)
  restored.species().union(reference.species()).map(species => {
    here = restored.tally(species).plots
    Row {
      species,
      name: species.label,
      latin: species.latin,
      form: species.form.name,
      presence: presence(origin, here > 0),
      here,
      nearby: reference.tally(species).plots,
    }
  })
}

table presence(origin: Origin, is_here: Bool) -> Str {
  :weed   | _     => "Weed"
  :native | true  => "Returned"
  :native | false => "Not found"
}

fn against_last_time() -> Text {
  since = last_time.previous_survey(state.surveys, state.selected, state.year)
    else return "This is their first survey."
  change = last_time.change(state.surveys, state.selected, since, state.year)
  if change.plots == 0 {
    return "None of them was surveyed in both {since} and {state.year}."
  }

  opening = if change.has_same_plots {
    "That's"
  } else {
    "The {change.plots.with_noun("plot", "plots")} surveyed both times held"
  }

  if change.gain == 0 { return "{opening} as many natives as in {since}." }
  more = if change.gain > 0 { "more" } else { "fewer" }
  "{opening} {change.gain.abs().with_noun("{more} native", "{more} natives")} than in {since}."
}

pub view SpeciesTable() {
  live rows = Origin.all.flat_map(origin => rows_for(state.sample, origin))
  live columns = [
    data_table.column("name", "Species"),
    data_table.column("latin", "Botanical name"),
    data_table.column("form", "Form", filter: true),
    data_table.column("presence", "Standing", filter: true),
    data_table.column("here", "Selected plots", searchable: false),
    data_table.column("nearby", "Undisturbed plots", searchable: false),
  ]
  live table = data_table.table(@rows, row => row.name, @columns, default_sort: "-here,name")

  fn found(origin: Origin) -> Int {
    @rows.count(row => row.species.origin == origin and row.here > 0)
  }

  if not state.sample.restored.is_empty() {
    <p class="muted">
      <span id="species-found">
        "The selected plots held {found(:native).with_noun("native", "natives")} and "
        "{found(:weed).with_noun("weed", "weeds")} in {state.year}."
      </span>
      " "
      <span id="last-time">{against_last_time()}</span>
      " A larger selection will tend to hold more. Click a name to find it on the plan."
    </p>
  }
  <Toolbar table={@table}/>
  <data_table.Table
    table={@table}
    label="Species found"
    empty={
      if state.sample.restored.is_empty() {
        "None of the selected plots were surveyed in {state.year}."
      } else {
        "The plots that were surveyed in {state.year} were bare."
      }
    }
  >
    view cell(row, field) {
      match field {
        "name" => <FindButton species={row.species}/>
        "latin" => <i>{row.latin}</i>
        "here" => <Frequency
          holding={row.here}
          plots={state.sample.restored.size}
          tone={if row.species.origin == :weed { :weed } else { :native }}
        />
        "nearby" => <Frequency
          holding={row.nearby}
          plots={state.sample.reference.size}
          tone={:reference}
        />
        else => "{@table.cell_text(row, field)}"
      }
    }
  </data_table.Table>
  <data_table.Footer table={@table}/>
}

view Frequency(holding: Int, plots: Int, tone: bar.Tone) {
  if plots == 0 {
    <span class="muted">"not surveyed"</span>
  } else {
    <Bar share={F64(holding) / F64(plots)} label="{holding} of {plots}" tone={tone}/>
  }
}

view FindButton(species: Species) {
  <button
    class="link"
    aria-label="Find {species.label}"
    on.click={
      state.spotlight_on(species)
      Window.scroll_to("site")
    }
  >
    <Icon name={icons.map_pin}/>
    {species.label}
  </button>
}
