// Lets someone ask what would pass under other targets. It's on the page rather than in a dialog,
// so that they can watch the verdicts change.
import ../rules/figures { Measure }
import ../state
import ./words

pub view TargetSliders() {
  <section class="panel sliders" aria-label="The targets">
    for measure in Measure.all {
      <label>
        <span>"{measure.label} "<b>{words.target(measure, state.targets)}</b></span>
        <input
          type="range"
          aria-label="{measure.label} target"
          min="0"
          max="100"
          value={state.targets.get(measure)}
          on.input={state.set_target(measure, value)}
        />
      </label>
    }
  </section>
}
