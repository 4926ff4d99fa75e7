// One measure of the selection, against its target.
import ../rules/figures { Measure }
import ../state
import ./trend { Trend }
import ./words

table meaning(measure: Measure) -> Str {
  :richness                    => "of undisturbed, at equal plots"
  :likeness                    => "to nearby undisturbed land"
  :native_cover or :weed_cover => "of the ground"
}

pub view MeasureTile(measure: Measure) {
  <article class="tile" id="tile-{measure.name}">
    <h3>{measure.label}</h3>
    <p class="reading">
      if state.measured is some(found) {
        shortfall = state.goals.shortfall(found, measure)
        <strong>{words.percent(found.get(measure))}</strong>
        if not state.has_enough_plots {
          <span class="standing unsure">"too few plots"</span>
        } else {
          <span class="standing" class.missed={shortfall > 0}>{standing(measure, shortfall)}</span>
        }
      } else {
        <strong class="muted">"–"</strong>
      }
    </p>
    <small class="muted">{meaning(measure)}</small>
    <Trend measure={measure}/>
  </article>
}

fn standing(measure: Measure, shortfall: Int) -> Text {
  side = if measure.is_ceiling { "over" } else { "short" }
  if shortfall == 0 { "on target" } else { "{words.points(shortfall)} {side}" }
}
