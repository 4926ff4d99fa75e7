import icons { Icon }
import widgets/dialog
import widgets/toasts
import widgets/tooltips
import ./archive { Archive, InventedArchive }
import ./lasso
import ./state
import ./views/findings { Findings }
import ./views/load_sheets { LoadSheetsButton }
import ./views/method { MethodButton }
import ./views/site_plan { SitePlan }
import ./views/summary { Headline }
import ./views/tables { Tables }
import ./views/target_sliders { TargetSliders }
import ./views/timeline { Timeline }
import ./views/treatment_picker { TreatmentPicker }

with Archive = InventedArchive {}

claim before state.remove_loaded() { dialog.confirm returned true }

view Page() {
  var shows_targets = false

  <div class="page" on.keydown={if event.key == "Escape" and not event.repeat { lasso.escape() }}>
    <header class="masthead">
      <h1><Icon name={icons.sprout}/>"Mine Land Recovery"</h1>
      <Timeline/>
    </header>
    <main>
      <header class="opening">
        <Headline/>
        <div class="row">
          <button
            class="ghost"
            aria-expanded={@shows_targets}
            on.click={@shows_targets = not @shows_targets}
          >
            <Icon name={icons.sliders_horizontal}/>
            "Targets"
          </button>
          <LoadSheetsButton/>
          <MethodButton/>
        </div>
      </header>
      if @shows_targets { <TargetSliders/> }
      <div class="workbench">
        <section id="site" class="panel" aria-label="The site">
          <TreatmentPicker/>
          <SitePlan/>
        </section>
        <Findings/>
      </div>
      <Tables/>
    </main>
    <dialog.ConfirmDialog/>
    <tooltips.Tooltips/>
    <toasts.ToastList/>
  </div>
}
