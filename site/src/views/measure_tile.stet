// One measure of the selection, against its target.
import ../rules/figures { Measure }
import ../rules/standing
import ../state
import ./trend { Trend }
import ./words

table meaning(measure: Measure) -> Str {
  :richness                    => "of undisturbed, at equal plots"
  :likeness                    => "to nearby undisturbed land"
  :native_cover or :weed_cover => "of the ground"
}

pub view MeasureTile(measure: Measure) {
  <article class="tile" id="tile-{measure.name}">
    <h3>{measure.label}</h3>
    <p class="reading">
      if state.figures is some(found) {
        <strong>{words.percent(found.get(measure))}</strong>
        <StandingNote measure={measure}/>
      } else {
        <strong class="muted">"–"</strong>
      }
    </p>
    <small class="muted">{meaning(measure)}</small>
    <Trend measure={measure}/>
  </article>
}

view StandingNote(measure: Measure) {
  match state.standing {
    :too_few_plots => <span class="standing unsure">"too few plots"</span>
    :not_whole_areas => {}
    :one_area(own) => {
      shortfall = state.targets.shortfall(own, measure)
      <span class="standing" class.missed={shortfall > 0}>{describe(measure, shortfall)}</span>
    }
    :areas(by_area) => {
      on_target = standing.count_on_target(by_area, state.targets, measure)
      <span class="standing" class.missed={on_target < by_area.size}>
        "{on_target} of {by_area.size} areas on target"
      </span>
    }
  }
}

fn describe(measure: Measure, shortfall: Int) -> Text {
  side = if measure.is_ceiling { "over" } else { "short" }
  if shortfall == 0 { "on target" } else { "{words.points(shortfall)} {side}" }
}
