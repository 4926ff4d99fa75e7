// Says in sentences how the mine is doing, and why an area has the verdict that it has.
import ../rules/area_survey
import ../rules/figures { Measure }
import ../rules/gap_change { GapChange }
import ../rules/mine { Area }
import ../rules/verdicts { Verdict, has_slipped, is_closing }
import ../state
import ./loaded_note { LoadedNote }
import ./marks { Mark }
import ./words

pub view Headline() {
  <hgroup>
    <h2 id="headline" aria-live="polite">{headline()}</h2>
    <LoadedNote/>
    <p class="muted">
      // Changed targets outlast a reload, so the page has to say that they aren't the team's.
      if state.has_own_targets {
        "That's by targets that you've changed. "
        <button class="link" on.click={state.reset_targets()}>"Use the team's targets"</button>
      } else {
        "Karrak Hill is an invented mine, now closed. "
        "Is its restored ground becoming like the bush next door?"
      }
    </p>
  </hgroup>
}

fn areas_that(verdict: Verdict) -> List<Text> {
  Area.all.filter(area => state.verdicts[area] == verdict).map(area => "{area.label}")
}

fn headline() -> Text {
  passing = areas_that(:meets).size
  meet = if passing == 1 { "meets" } else { "meet" }
  opening = "In {state.year}, {passing} of {Area.all.size} areas {meet} every target."
  opening
    + mention(areas_that(:stalled), "has stalled", "have stalled")
    + mention(areas_that(:slipping), "is slipping", "are slipping")
}

// A sentence to follow another, which names one or two areas and counts any more.
fn mention(areas: [Text], singular: Str, plural: Str) -> Text {
  match areas.size {
    0 => ""
    1 => " {areas[0]} {singular}."
    2 => " {words.listed(areas)} {plural}."
    else => " {areas.size} {plural}."
  }
}

// Only a whole area has a verdict, so nobody can pass one by lassoing its best plots.
pub view Explanation() {
  <p id="explanation">
    if state.selected.area() is some(area) {
      verdict = state.verdicts[area]
      <Mark verdict={verdict}/>
      <span><b>"{verdict.label}."</b>" {reason(area, verdict)}"</span>
    } else {
      <span class="muted">
        "These figures pool the selected plots. Only a whole area passes or stalls, "
        "so pick one on the plan to see its verdict."
      </span>
    }
  </p>
}

fn reason(area: Area, verdict: Verdict) -> Text {
  match verdict {
    :meets =>
      "All four are met, {Int(state.year - area.seeded).with_noun("year", "years")} after seeding."
    :recovering | :stalled => "It misses on {words.listed(missed())}. {progress(area, verdict)}"
    :slipping => "It misses on {words.listed(missed())}. {slip(area)}"
    :too_few_plots =>
      "A verdict needs {area_survey.plots_needed(area)} of its {area.plot_count} plots surveyed, "
        + "and at least {area_survey.fewest_plots} in {area.reference.label}."
    :not_surveyed => without_survey(area)
  }
}

fn without_survey(area: Area) -> Text {
  if state.year <= area.seeded {
    return "Surveys here begin the year after it's seeded, in {area.seeded + 1}."
  }

  "Nobody visited in {state.year}, so it can't pass that year, however it did before."
}

fn missed() -> List<Text> {
  found = state.figures else panic("an area that was judged has figures")
  Measure.all
    .filter(measure => state.targets.shortfall(found, measure) > 0)
    .map(measure => measure.label.lower_ascii())
}

fn progress(area: Area, verdict: Verdict) -> Text {
  change = gap_change.of(state.surveys, area, state.year, state.targets, :baseline)
    else return "It's too soon to tell whether it has stalled."
  natives_stalled_it = verdict == :stalled and is_closing(change.overall, state.year - change.since)
  gaps_then_and_now(change, of_natives: natives_stalled_it)
}

fn slip(area: Area) -> Text {
  change = gap_change.of(state.surveys, area, state.year, state.targets, :last_judged)
    else panic("an area that's slipping was judged before")
  gaps_then_and_now(change, of_natives: not has_slipped(change.overall))
}

fn gaps_then_and_now(change: GapChange, of_natives: Bool) -> Text {
  (name, gaps) = if of_natives {
    ("native targets", change.natives)
  } else {
    ("targets", change.overall)
  }

  "Its gap to the {name} was {words.points(gaps.then)} points in {change.since}, "
    + "and is now {words.points(gaps.now)}, with species counted in {change.plots} plots."
}
