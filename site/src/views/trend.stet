// One measure over the years. The line breaks where there was no survey, and a dot is hollow if
// a plot was missed, in the selection or in a stand that it's held against.
import ../map/shapes { Point }
import ../rules/figures { Measure }
import ../rules/mine { first_year }
import ../rules/selection { Reading }
import ../state
import ./frame { Frame }
import ./words

pub view Trend(measure: Measure) {
  live goal = 10 * state.goals.get(measure)
  live highest = state.history.map(reading => reading.figures.get(measure)).max() else 0
  live axes = Frame {
    left: 6.0,
    right: 234.0,
    top: 6.0,
    bottom: 54.0,
    x_max: F64(state.last_year - first_year),
    y_max: F64(max(@highest, @goal + 200)),
  }

  live goal_y = @axes.y(F64(@goal))
  live on_target = if measure.is_ceiling { (@goal_y, @axes.bottom) } else { (0.0, @goal_y) }

  fn place(reading: Reading) -> Point {
    @axes.point(Int(reading.year - first_year), F64(reading.figures.get(measure)))
  }

  <svg
    viewBox="0 0 240 57"
    role="img"
    aria-label="{measure.label}: {state.history.map(reading => describe(reading, measure)).join("; ")}"
  >
    <rect class="on-target" y={@on_target.0} width="240" height={@on_target.1 - @on_target.0}/>
    <line class="goal" x2="240" y1={@goal_y} y2={@goal_y}/>
    <line class="floor" x2="240" y1={@axes.bottom} y2={@axes.bottom}/>
    for reading in state.history key reading.year {
      next = state.history.first_where(other => other.year == reading.year + 1) else continue

      // A share of species moves with the number of plots, so such a slope would mislead.
      if measure == :richness and next.plots != reading.plots { continue }
      <line
        class="step"
        x1={place(reading).x}
        y1={place(reading).y}
        x2={place(next).x}
        y2={place(next).y}
      />
    }
    for reading in state.history key reading.year {
      // As with a plot's ring, the key keeps an open tooltip from going stale.
      <circle
        key={describe(reading, measure)}
        class.partial={reading.is_partial}
        cx={place(reading).x}
        cy={place(reading).y}
        r={if reading.year == state.year { 4.5 } else { 2.25 }}
        data-tip="{describe(reading, measure)}"
      />
    }
  </svg>
  <footer>
    <span>"{first_year}"</span>
    <span class="target">"Target {words.target(measure, state.goals)}"</span>
    <span>"{state.last_year}"</span>
  </footer>
}

fn describe(reading: Reading, measure: Measure) -> Text {
  effort = if measure == :richness { ", at {reading.plots.with_noun("plot", "plots")}" } else { "" }
  note = if reading.is_partial { ", from some of the plots" } else { "" }
  "{words.percent(reading.figures.get(measure))} in {reading.year}{effort}{note}"
}
