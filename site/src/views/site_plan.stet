// The site plan, with each plot's ground cover and each area's verdict in the chosen year.
import icons { Icon }
import ../lasso
import ../map/plan
import ../map/shapes
import ../rules/mine { Area, Land }
import ../rules/selection
import ../rules/surveys { whole }
import ../rules/verdicts { Verdict }
import ../state
import ./marks { Mark }
import ./plot_ring { PlotRing }
import ./terrain { Terrain }
import ./vegetation { Vegetation }

pub view SitePlan() {
  <Hint/>
  <div class="plan" class.narrowed={state.selected != selection.everything()}>
    <svg
      viewBox="0 0 {plan.width} {plan.height}"
      role="img"
      aria-label="Site plan"
      on.pointerdown={lasso.begin(event)}
      on.pointermove={lasso.drag(event)}
      on.pointerup={lasso.release(event)}
      on.pointercancel={lasso.cancel()}
    >
      <Terrain/>
      for land in mine.all_land() key land.label() { <Ground land={land}/> }
      if state.spotlight is none { <Vegetation/> }
      for plot, position in plan.positions key plot.code() {
        <PlotRing plot={plot} position={position}/>
      }
      if not lasso.outline.is_empty() {
        <polygon class="lasso" points={shapes.svg_points(lasso.outline)}/>
      }
    </svg>
    for land in mine.all_land() key land.label() { <Label land={land}/> }
  </div>
  <Legend/>
}

view Hint() {
  <p class="hint">
    if state.spotlight is some(species) {
      <Icon name={icons.map_pin}/>
      <span><b>{species.label}</b>" is in each plot with a dot. A larger dot is more cover."</span>
      <button class="link end" on.click={state.spotlight_on(none)}>"Show ground cover"</button>
    } else {
      <Icon name={icons.lasso}/>
      <span>
        "Draw a loop around any plots, or click a plot, an area or a soil treatment."
        <span class="wide-only">" Shift adds or removes."</span>
      </span>
    }
  </p>
}

// The ground turns from ochre to green as its plots' native cover grows.
view Ground(land: Land) {
  live edge = shapes.svg_points(plan.outline(land))
  live sheets = state.surveys.of(land.plots(), state.year)
  live natives = @sheets.sum(sheet => sheet.total(:native)) / max(1, @sheets.size)

  <polygon
    class="land"
    class.undisturbed={land is :undisturbed(_)}
    class.unseen={@sheets.is_empty()}
    points={@edge}
  />
  <polygon class="greening" points={@edge} opacity={F64(@natives) / F64(whole)}/>
}

// Labels are HTML over the drawing, so that they stay readable when the plan is small.
view Label(land: Land) {
  live position = plan.label_position(land)

  <div
    class="label"
    style.left="{100.0 * @position.x / plan.width}%"
    style.top="{100.0 * @position.y / plan.height}%"
  >
    match land {
      :undisturbed(stand) => <span class="stand"><Icon name={icons.trees}/>{stand.label}</span>
      :restored(area) => <AreaButton area={area}/>
    }
  </div>
}

view AreaButton(area: Area) {
  live verdict = state.verdicts[area]

  <button
    class="plain area"
    aria-label="{area.label}: {@verdict.label}"
    aria-pressed={state.selected == selection.of_area(area)}
    on.click={state.pick(selection.of_area(area), toggles: event.shift)}
  >
    <Mark verdict={@verdict}/>
    {area.label}
  </button>
}

view Legend() {
  <div class="legends">
    <ul class="legend" aria-label="Ground cover">
      <li><i class="swatch native"></i>"Natives"</li>
      <li><i class="swatch weed"></i>"Weeds"</li>
      <li><i class="swatch bare"></i>"Bare"</li>
      <li><i class="swatch bush"></i>"Undisturbed"</li>
    </ul>
    <ul class="legend" aria-label="Verdicts">
      for verdict in Verdict.all { <li><Mark verdict={verdict}/>{verdict.label}</li> }
    </ul>
  </div>
}
