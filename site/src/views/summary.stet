// Says in sentences how the mine is doing, and why an area has the verdict that it has.
import ../rules/figures { Measure }
import ../rules/mine { Area }
import ../rules/verdicts { Verdict }
import ../state
import ./marks { Mark }
import ./words

pub view Headline() {
  <hgroup>
    <h2 id="headline" aria-live="polite">{headline()}</h2>
    <p class="muted">
      // Changed targets outlast a reload, so the page has to say that they aren't the team's.
      if state.has_own_goals {
        "That's by targets that you've changed. "
        <button class="link" on.click={state.reset_goals()}>"Use the team's targets"</button>
      } else {
        "Karrak Hill is an invented mine, now closed. "
        "Is its restored ground becoming like the bush next door?"
      }
    </p>
  </hgroup>
}

fn areas_that(verdict: Verdict) -> List<Text> {
  Area.all.filter(area => state.judged[area] == verdict).map(area => "{area.label}")
}

fn headline() -> Text {
  passing = areas_that(:meets).size
  stalled = areas_that(:stalled)
  meet = if passing == 1 { "meets" } else { "meet" }
  opening = "In {state.year}, {passing} of {Area.all.size} areas {meet} every target."
  match stalled.size {
    0 => opening
    1 => "{opening} {stalled[0]} has stalled."
    2 => "{opening} {words.listed(stalled)} have stalled."
    else => "{opening} {stalled.size} have stalled."
  }
}

// Only a whole area has a verdict, so nobody can pass one by lassoing its best plots.
pub view Explanation() {
  <p id="explanation">
    if state.selected.area() is some(area) {
      verdict = state.judged[area]
      <Mark verdict={verdict}/>
      <span><b>"{verdict.label}."</b>" {reason(area, verdict)}"</span>
    } else {
      <span class="muted">
        "These figures pool the selected plots. Only a whole area passes or stalls, "
        "so pick one on the plan to see its verdict."
      </span>
    }
  </p>
}

fn reason(area: Area, verdict: Verdict) -> Text {
  match verdict {
    :meets =>
      "All four are met, {Int(state.year - area.seeded).with_noun("year", "years")} after seeding."
    :recovering | :stalled => "It misses on {words.listed(missed())}. {progress(area, verdict)}"
    :too_few_plots =>
      "A verdict needs {verdicts.plots_needed(area)} of its {area.plot_count} plots surveyed, "
        + "and at least {verdicts.fewest_plots} in {area.reference.label}."
    :not_surveyed => without_survey(area)
  }
}

fn without_survey(area: Area) -> Text {
  if state.year <= area.seeded {
    return "Surveys here begin the year after it's seeded, in {area.seeded + 1}."
  }

  "Nobody visited in {state.year}, so it can't pass that year, however it did before."
}

fn missed() -> List<Text> {
  found = state.measured else panic("an area that was judged has figures")
  Measure.all
    .filter(measure => state.goals.shortfall(found, measure) > 0)
    .map(measure => measure.label.lower_ascii())
}

fn progress(area: Area, verdict: Verdict) -> Text {
  made = verdicts.progress(state.surveys, area, state.year, state.goals)
    else return "It's too soon to tell whether it has stalled."
  natives_stalled_it = verdict == :stalled and made.overall.is_closing(state.year - made.since)
  (name, gaps) = if natives_stalled_it {
    ("native targets", made.natives)
  } else {
    ("targets", made.overall)
  }

  "Its gap to the {name} was {words.points(gaps.then)} points in {made.since}, "
    + "and is now {words.points(gaps.now)}, with species counted in {made.plots} plots."
}
