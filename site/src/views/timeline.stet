import icons { Icon }
import ../rules/mine { first_year }
import ../state
import ./year_in_view { YearInView }

pub view Timeline() {
  <div class="timeline">
    <button
      class="primary"
      aria-label={if state.is_playing { "Pause" } else { "Play the years" }}
      on.click={state.play_or_pause()}
    >
      <Icon name={if state.is_playing { icons.pause } else { icons.play }}/>
      <span class="wide-only">
        if state.is_playing { "Pause" } else { "Play" }
      </span>
    </button>
    <div id="years" class="years" role="group" aria-label="Survey year">
      for year in first_year..=state.last_year {
        <button
          class="plain"
          aria-label="{year}"
          aria-pressed={year == state.year}
          on.click={state.show_year(year)}
        >
          <span class="wide-only">"{year}"</span>
          <span class="narrow-only">"’{year % 100}"</span>
        </button>
      }
    </div>
    <YearInView id="years" start="button" year="[aria-pressed=true]"/>
  </div>
}
