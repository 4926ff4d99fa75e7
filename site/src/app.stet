import icons { Icon }
import widgets/tooltips
import ./views/site_plan { SitePlan }
import ./views/timeline { Timeline }

view Page() {
  <div class="page">
    <header class="masthead">
      <h1><Icon name={icons.sprout}/>"Mine Land Recovery"</h1>
      <Timeline/>
    </header>
    <main>
      <div class="workbench">
        <section class="panel" aria-label="The site"><SitePlan/></section>
      </div>
    </main>
    <tooltips.Tooltips/>
  </div>
}
