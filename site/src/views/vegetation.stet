import ../map/bushes { Bush }
import ../rules/mine { Plot }
import ../rules/surveys { whole }
import ../state

pub view Vegetation() {
  for plot, nearby in bushes.by_plot key plot.code() { <Thicket plot={plot} nearby={nearby}/> }
}

view Thicket(plot: Plot, nearby: List<Bush>) {
  live sheet = state.surveys.sheet(plot, state.year)
  live natives = @sheet?.total(:native) else 0
  live weeds = @sheet?.total(:weed) else 0

  <g class.undisturbed={plot.land is :undisturbed(_)}>
    for i, bush in nearby key i {
      cover = if bush.origin == :native { @natives } else { @weeds }
      <circle
        class="bush-{bush.origin.name}"
        cx={bush.position.x}
        cy={bush.position.y}
        r={bush.size * (F64(cover) / F64(whole)).pow(0.8)}
      />
    }
  </g>
}
