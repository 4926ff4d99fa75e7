// One measure of the selection, against its target.
import ../rules/figures { Measure }
import ../rules/standing
import ../state
import ./trend { Trend }
import ./words

table meaning(measure: Measure) -> Str {
  :richness                    => "of undisturbed, at equal plots"
  :likeness                    => "to nearby undisturbed land"
  :native_cover or :weed_cover => "of the ground"
}

pub view MeasureTile(measure: Measure) {
  <article class="tile" id="tile-{measure.name}">
    <h3>{measure.label}</h3>
    <p class="reading">
      if state.measured is some(found) {
        <strong>{words.percent(found.get(measure))}</strong>
        <StandingNote measure={measure}/>
      } else {
        <strong class="muted">"–"</strong>
      }
    </p>
    <small class="muted">{meaning(measure)}</small>
    <Trend measure={measure}/>
  </article>
}

view StandingNote(measure: Measure) {
  match standing.of(state.surveys, state.selected, state.year, state.goals, measure) {
    :too_few_plots => <span class="standing unsure">"too few plots"</span>
    :not_whole_areas => {}
    :one_area(shortfall) => <span class="standing" class.missed={shortfall > 0}>
      {describe(measure, shortfall)}
    </span>
    :areas(on_target, selected) => <span class="standing" class.missed={on_target < selected}>
      "{on_target} of {selected} areas on target"
    </span>
  }
}

fn describe(measure: Measure, shortfall: Int) -> Text {
  side = if measure.is_ceiling { "over" } else { "short" }
  if shortfall == 0 { "on target" } else { "{words.points(shortfall)} {side}" }
}
