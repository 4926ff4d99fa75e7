import icons { Icon }
import widgets/toasts
import widgets/tooltips
import ./lasso
import ./views/findings { Findings }
import ./views/treatment_picker { TreatmentPicker }
import ./views/site_plan { SitePlan }
import ./views/summary { Headline }
import ./views/tables { Tables }
import ./views/timeline { Timeline }

view Page() {
  <div class="page" on.keydown={if event.key == "Escape" { lasso.escape() }}>
    <header class="masthead">
      <h1><Icon name={icons.sprout}/>"Mine Land Recovery"</h1>
      <Timeline/>
    </header>
    <main>
      <header class="opening">
        <Headline/>
      </header>
      <div class="workbench">
        <section id="site" class="panel" aria-label="The site">
          <TreatmentPicker/>
          <SitePlan/>
        </section>
        <Findings/>
      </div>
      <Tables/>
    </main>
    <tooltips.Tooltips/>
    <toasts.ToastList/>
  </div>
}
