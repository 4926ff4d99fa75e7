// Native species found as plots are added, for the selection and for its reference.
import ../map/shapes
import ../rules/pool { Pool }
import ../rules/richness { Comparison }
import ../state
import ./frame { Frame }
import ./words

const most_species = 40

pub view SpeciesCurve() {
  // With no limit, the comparison is at as many plots as both sides have.
  var limit: Size? = none

  live restored = Pool(state.sample.restored, :native)
  live reference = Pool(state.sample.reference, :native)
  live smaller_side = state.sample.smaller_side()
  live compared = richness.compare(@restored, @reference, limit: @limit)

  <figure>
    <h3>"Native species found as plots are added"</h3>
    if state.sample.restored.is_empty() {
      <p class="blank">"There's no curve without a survey. Try another year."</p>
    } else if state.sample.reference.is_empty() {
      <p class="blank">"There's no curve until the undisturbed plots are surveyed too."</p>
    } else {
      <Chart restored={@restored} reference={@reference} compared={@compared}/>
      <figcaption>
        <input
          type="range"
          aria-label="Plots to compare at"
          data-tip="Drag to compare at fewer plots"
          min="1"
          max={@smaller_side}
          disabled={@smaller_side == 1}
          value={@compared.plots}
          on.input={@limit = if value < @smaller_side { value } else { none }}
        />
        <p id="compared">
          "At {@compared.plots.with_noun("plot", "plots")} each: "
          <b class="restored">"{words.species(@compared.restored)} restored"</b>
          ", "
          <b class="reference">"{words.species(@compared.reference)} undisturbed"</b>
        </p>
      </figcaption>
    }
  </figure>
}

view Chart(restored: Pool, reference: Pool, compared: Comparison) {
  live longest = max(restored.plots, reference.plots)
  live axes = Frame {
    left: 26.0,
    right: 506.0,
    top: 16.0,
    bottom: 156.0,
    x_max: F64(@longest),
    y_max: F64(most_species),
  }

  live cut = @axes.x(compared.plots)

  <svg class="curve" viewBox="0 0 520 174" role="img" aria-label="Species curves">
    <rect
      class="beyond"
      x={@cut}
      y={@axes.top}
      width={@axes.right - @cut}
      height={@axes.bottom - @axes.top}
    />
    for count in 0..=most_species by 10 {
      y = @axes.y(F64(count))
      <line class="grid" x1={@axes.left} x2={@axes.right} y1={y} y2={y}/>
      <text x="11" y={y + 4.0}>"{count}"</text>
    }
    for plots in frame.ticks(@longest) {
      <text x={@axes.x(plots)} y="171">
        if plots == 0 { "0 plots" } else { "{plots}" }
      </text>
    }
    <line class="cut" x1={@cut} x2={@cut} y1={@axes.top} y2={@axes.bottom}/>
    <text class="cut-name" x={@cut.clamp(60.0, 475.0)} y="11">"equal effort"</text>
    if @axes.right - @cut > 110.0 {
      <text x={(@cut + @axes.right) / 2.0} y={@axes.bottom - 12.0}>"not compared"</text>
    }
    <g class="reference"><Line pool={reference} axes={@axes} marked={compared.plots}/></g>
    <g class="restored"><Line pool={restored} axes={@axes} marked={compared.plots}/></g>
  </svg>
}

view Line(pool: Pool, axes: Frame, marked: Size) {
  live curve = richness.curve(pool)
  live points = List.filled_by(@curve.size, plots => axes.point(plots, @curve[plots]))

  <polyline class="tail" points={shapes.svg_points(@points[marked..])}/>
  <polyline class="head" points={shapes.svg_points(@points[..marked + 1])}/>
  <circle cx={@points[marked].x} cy={@points[marked].y} r="5"/>
}
