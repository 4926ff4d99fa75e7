import widgets/tabs
import ./plot_table { PlotTable }
import ./scorecard { Scorecard }
import ./species_table { SpeciesTable }
import ./treatment_table { TreatmentTable }

table Tab    | label: Str {
  scorecard  | "Scorecard"
  treatments | "Treatments"
  species    | "Species"
  plots      | "Plots"
}

pub view Tables() {
  var open = Tab.scorecard

  <section class="panel" aria-label="Tables">
    <tabs.Tabs
      id="tables"
      aria-label="Table to show"
      items={Tab.all}
      selected={@open}
      on.select={@open = value}
    >
      view label(tab) { {tab.label} }
    </tabs.Tabs>
    <tabs.Panel id="tables" class="stack">
      match @open {
        :scorecard => <Scorecard/>
        :treatments => <TreatmentTable/>
        :species => <SpeciesTable/>
        :plots => <PlotTable/>
      }
    </tabs.Panel>
  </section>
}
