import ../rules/mine { Treatment }
import ../rules/selection
import ../state

pub view TreatmentPicker() {
  <div class="picker" role="group" aria-label="Soil treatment">
    <button
      aria-pressed={state.selected == selection.everything()}
      on.click={state.pick(selection.everything())}
    >
      "Whole mine"
    </button>
    for treatment in Treatment.all {
      <button
        aria-pressed={state.selected.treatment() == treatment}
        data-tip={treatment.description}
        on.click={state.pick(selection.of_treatment(treatment), toggles: event.shift)}
      >
        {treatment.label}
      </button>
    }
  </div>
}
