// What the surveys say about the selected plots.
import browser
import icons { Icon }
import ../rules/figures { Measure }
import ../rules/mine { Area, Stand }
import ../rules/records
import ../rules/selection { Selection }
import ../state
import ./measure_tile { MeasureTile }
import ./species_curve { SpeciesCurve }
import ./summary { Explanation }
import ./words

pub view Findings() {
  <section class="panel" aria-label="Findings">
    <header>
      <h2 id="selected">{title(state.selected)}</h2>
      <button
        class="ghost small"
        data-tip="Download the sheets behind these figures, as CSV"
        disabled={state.sample.restored.is_empty()}
        on.click={download_sheets()}
      >
        <Icon name={icons.download}/>
        "Field sheets"
      </button>
      <p id="effort" class="muted">{effort()}</p>
    </header>
    <Explanation/>
    <SpeciesCurve/>
    <div class="tiles">
      for measure in Measure.all { <MeasureTile measure={measure}/> }
    </div>
    <small class="muted">
      "Shading is on target. A hollow dot is a year when only some plots were surveyed. "
      "The species line breaks where the number of plots changes."
    </small>
  </section>
}

fn download_sheets() {
  text = records.as_csv(state.surveys, state.selected, state.year)
  Files.download(File([text], "karrak-hill-{state.year}.csv"))
}

fn title(selected: Selection) -> Text {
  if selected == selection.everything() { return "All restored ground" }
  if selected.area() is some(area) { return area.label }
  if selected.treatment() is some(treatment) { return treatment.label }
  areas = Area.all.filter(area => selected.plots.has_any(area.plots()))
  place = if areas.size > 2 {
    "{areas.size} areas"
  } else {
    words.listed(areas.map(area => "{area.label}"))
  }

  if selected.plots.keys() is [only] {
    "Plot {only.code()} in {place}"
  } else {
    "{selected.plots.size} plots in {place}"
  }
}

fn effort() -> Text {
  sample = state.sample
  if sample.restored.is_empty() { return "No plots here were surveyed in {state.year}." }
  plots = state.selected.plots.size.with_noun("plot", "plots")
  undisturbed = sample.reference.size.with_noun("undisturbed plot", "undisturbed plots")
  (surveyed, missed) = (sample.surveyed_stands(), sample.missed_stands())
  against = if surveyed.is_empty() { "" } else { ", against {undisturbed} in {names(surveyed)}" }
  opening = "{sample.restored.size} of {plots} surveyed in {state.year}{against}."
  if missed.is_empty() { return opening }
  "{opening} {names(missed)} {if missed.size == 1 { "wasn't" } else { "weren't" }} surveyed."
}

fn names(stands: [Stand]) -> Text { words.listed(stands.map(stand => "{stand.label}")) }
