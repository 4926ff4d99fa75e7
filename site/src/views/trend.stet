// One measure over the years. The line breaks where there was no survey, and a dot is hollow if
// a plot was missed, in the selection or in a stand that it's held against.
import ../map/shapes { Point }
import ../rules/figures { Measure }
import ../rules/history { TrendPoint }
import ../rules/mine { first_year }
import ../state
import ./frame { Frame }
import ./words

pub view Trend(measure: Measure) {
  live target = 10 * state.targets.get(measure)
  live highest = state.history.map(point => point.figures.get(measure)).max() else 0
  live axes = Frame {
    left: 6.0,
    right: 234.0,
    top: 6.0,
    bottom: 54.0,
    x_max: F64(state.last_year - first_year),
    y_max: F64(max(@highest, @target + 200)),
  }

  live target_y = @axes.y(F64(@target))
  live on_target = if measure.is_ceiling { (@target_y, @axes.bottom) } else { (0.0, @target_y) }

  fn place(point: TrendPoint) -> Point {
    @axes.point(Int(point.year - first_year), F64(point.figures.get(measure)))
  }

  <svg
    viewBox="0 0 240 57"
    role="img"
    aria-label="{measure.label}: {state.history.map(point => describe(point, measure)).join("; ")}"
  >
    <rect class="on-target" y={@on_target.0} width="240" height={@on_target.1 - @on_target.0}/>
    <line class="target-line" x2="240" y1={@target_y} y2={@target_y}/>
    <line class="floor" x2="240" y1={@axes.bottom} y2={@axes.bottom}/>
    for point in state.history key point.year {
      next = state.history.first_where(other => other.year == point.year + 1) else continue

      // A share of species moves with the number of plots, so such a slope would mislead.
      if measure == :richness and next.plots != point.plots { continue }
      <line
        class="step"
        x1={place(point).x}
        y1={place(point).y}
        x2={place(next).x}
        y2={place(next).y}
      />
    }
    for point in state.history key point.year {
      // As with a plot's ring, the key keeps an open tooltip from going stale.
      <circle
        key={describe(point, measure)}
        class.partial={point.is_partial}
        cx={place(point).x}
        cy={place(point).y}
        r={if point.year == state.year { 4.5 } else { 2.25 }}
        data-tip="{describe(point, measure)}"
      />
    }
  </svg>
  <footer>
    <span>"{first_year}"</span>
    <span class="target">"Target {words.target(measure, state.targets)}"</span>
    <span>"{state.last_year}"</span>
  </footer>
}

fn describe(point: TrendPoint, measure: Measure) -> Text {
  effort = if measure == :richness { ", at {point.plots.with_noun("plot", "plots")}" } else { "" }
  note = if point.is_partial { ", from some of the plots" } else { "" }
  "{words.percent(point.figures.get(measure))} in {point.year}{effort}{note}"
}
