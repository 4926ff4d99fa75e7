// One plot on the site plan.
import ../map/shapes { Point }
import ../rules/flora { Species }
import ../rules/mine { Plot }
import ../rules/surveys { Sheet, whole }
import ../state
import ./words { percent }

pub view PlotRing(plot: Plot, position: Point) {
  live sheet = state.surveys.sheet(plot, state.year)
  live tip = "{plot.code()}: {describe_cover(@sheet)}"

  // An open tooltip never rereads its data-tip, so a new tip gets a new element.
  <g
    key={@tip}
    class="plot"
    class.unseen={@sheet is none}
    class.selected={state.selected.plots.has(plot)}
    class.aside={state.spotlight is none and not is_compared(plot)}
    transform="translate({position.x} {position.y}) rotate(-90)"
    data-tip={@tip}
  >
    <circle class="disc" r="13.5"/>
    if @sheet is some(sheet) {
      if state.spotlight is some(species) {
        <Sighting sheet={sheet} species={species}/>
      } else {
        <GroundCover sheet={sheet}/>
      }
    }
  </g>
}

fn is_compared(plot: Plot) -> Bool {
  if plot.land is :undisturbed(stand) { return state.sample.stands.has(stand) }
  state.selected.plots.has(plot)
}

pub fn describe_cover(visit: Sheet?) -> Text {
  sheet = visit else return "not surveyed in {state.year}"
  match state.spotlight {
    some(species) if sheet.has(species) => "{percent(sheet.cover_of(species))} {species.label}"
    some(species) => "no {species.label}"
    none => "{percent(sheet.total(:native))} natives, {percent(sheet.total(:weed))} weeds"
  }
}

// A ring that's shared out between natives, weeds and bare ground, as the plot's ground is.
view GroundCover(sheet: Sheet) {
  live natives = sheet.total(:native)
  live plants = @natives + sheet.total(:weed)

  <circle class="arc bare" r="7.5"/>
  <circle class="arc weeds" r="7.5" pathLength={whole} stroke-dasharray="{@plants} {whole}"/>
  <circle class="arc natives" r="7.5" pathLength={whole} stroke-dasharray="{@natives} {whole}"/>
}

view Sighting(sheet: Sheet, species: Species) {
  if sheet.has(species) {
    <circle
      class="sighting"
      class.weed={species.origin == :weed}
      r={min(12.0, 4.0 + 0.5 * F64(sheet.cover_of(species)).sqrt())}
    />
  }
}
