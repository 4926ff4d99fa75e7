// The soil treatments side by side, with all their species counted at one number of plots.
import fields
import extra/data_table
import ../rules/flora
import ../rules/mine { Area, Treatment }
import ../rules/pool { Pool }
import ../rules/richness
import ../rules/sample { Sample, has_enough_plots }
import ../rules/selection
import ../state
import ./bar { Bar }
import ./words { percent }

data Row {
  name: Text,
  seeded: Text,
  plots: Int,
  species: Int,
  reference_species: Int,
  likeness: Int,
  native_cover: Int,
  weed_cover: Int,
}

Row is fields.Fields

fn seeding_years(treatment: Treatment) -> Text {
  areas = Area.all.filter(area => area.treatment == treatment)
  surveyed = areas.filter(area => area.plots().any(plot => state.surveys.has(plot, state.year)))
  words.listed(Set.of(surveyed.map(area => "{area.seeded}")).keys().sorted())
}

pub view TreatmentTable() {
  live samples = Treatment.all.filter_map(treatment => {
    selected = selection.of_treatment(treatment)
    if not has_enough_plots(state.surveys, selected, state.year) { return none }
    some((treatment, Sample(state.surveys, selected, state.year)))
  })

  live counts = richness.compare_all(
    @samples.map(((_, sample)) => (Pool(sample.restored, :native), Pool(sample.reference, :native)))
  )
  live plots = @counts.first()?.plots else 0

  live rows = List.filled_by(@samples.size, i => {
    (treatment, sample) = @samples[i]
    found = sample.figures() else panic("both sides have enough plots")
    Row {
      name: treatment.label,
      seeded: seeding_years(treatment),
      plots: sample.restored.size,
      species: @counts[i].restored,
      reference_species: @counts[i].reference,
      likeness: found.likeness,
      native_cover: found.native_cover,
      weed_cover: found.weed_cover,
    }
  })

  live columns = [
    data_table.column("name", "Soil treatment"),
    data_table.column("seeded", "Seeded"),
    data_table.column("plots", "Plots surveyed"),
    data_table.column("species", "Native species in {@plots} plots"),
    data_table.column("reference_species", "In {@plots} undisturbed"),
    data_table.column("likeness", "Likeness"),
    data_table.column("native_cover", "Native cover"),
    data_table.column("weed_cover", "Weed cover"),
  ]
  live table = data_table.table(@rows, row => row.name, @columns, default_sort: "-species")

  if not @rows.is_empty() {
    <p class="muted">
      "These treatments and their references had enough plots surveyed in {state.year}. "
      "To be fair to all, species are counted in {@plots} plots of each. "
      "Older ground has had longer to recover."
    </p>
  }
  <data_table.Table
    table={@table}
    label="Soil treatments compared"
    empty="Too few plots were surveyed in {state.year}."
  >
    view cell(row, field) {
      match field {
        "species" => <Bar
          share={richness.as_species(row.species) / F64(flora.native_count)}
          label={words.species(row.species)}
        />
        "reference_species" => "{words.species(row.reference_species)}"
        "likeness" => "{percent(row.likeness)}"
        "native_cover" => "{percent(row.native_cover)}"
        "weed_cover" => "{percent(row.weed_cover)}"
        else => "{@table.cell_text(row, field)}"
      }
    }
  </data_table.Table>
}
