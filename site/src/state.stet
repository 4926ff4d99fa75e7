// What the person is looking at. Everything else on the page is worked out from this.
import storage
import ./archive { Archive }
import ./rules/batch { Batch }
import ./rules/figures { Measure }
import ./rules/flora { Species }
import ./rules/history
import ./rules/mine { Area, Year, first_year }
import ./rules/sample { Sample }
import ./rules/selection { Selection }
import ./rules/standing
import ./rules/targets { Percent, Targets }
import ./rules/verdicts { Verdict, judge }

live saved_sheets =
  storage.slot("sheets", Batch(), shows_notice: false, on.outside_change: stay_on_the_timeline())

pub live loaded = @saved_sheets.value
pub live has_unsaved_sheets = @saved_sheets.has_failed
pub live has_unreadable_sheets = @saved_sheets.is_unreadable

pub var built_in = Archive.surveys()
pub live surveys = @loaded.over(@built_in)
pub live last_year = @surveys.last_year()
pub var year: Year = @last_year
pub var is_playing = false
pub var spotlight: Species? = none
var settled = selection.everything()
var previewed: Selection? = none

live saved_targets = storage.slot("targets", Targets {})
pub live targets = @saved_targets.value
pub live has_own_targets = @targets != Targets {}

pub live verdicts: Map<Area, Verdict> =
  Map.of(Area.all, area => (area, judge(@surveys, area, @year, @targets)))

pub live selected = @previewed else @settled
pub live sample = Sample(@surveys, @selected, @year)
pub live figures = @sample.figures()
pub live standing = standing.of(@surveys, @selected, @year)

// A survey from before the timeline can be a baseline, but the trends have no place to draw it.
pub live history = history.of(@surveys, @selected).filter(point => point.year >= first_year)

pub fn pick(picked: Selection, toggles: Bool = false) { @settled = after_picking(picked, toggles) }

pub fn preview(picked: Selection, toggles: Bool) {
  next = if picked.plots.is_empty() { @settled } else { after_picking(picked, toggles) }

  // Most moves of a lasso catch nothing new, and needn't redraw anything.
  if next != @selected { @previewed = next }
}

pub fn end_preview() { @previewed = none }

fn after_picking(picked: Selection, toggles: Bool) -> Selection {
  next = if toggles { @settled.toggled(picked) } else { picked }

  // There's always something to look at, so taking out the last plot goes back to the whole mine.
  if next.plots.is_empty() { selection.everything() } else { next }
}

pub fn set_target(measure: Measure, percent: Percent) {
  @saved_targets.change(saved => saved.set(measure, percent))
}

pub fn reset_targets() { @saved_targets.set(Targets {}) }

// Returns false, and loads nothing, if another tab has saved sheets that this one hadn't heard of.
// The preview would have been of other surveys than those that the file went into.
pub fn load(file: Batch) -> Bool {
  (seen, next) = (@loaded, @loaded.followed_by(file, @built_in))
  is_loaded = @saved_sheets.change(saved => {
    if saved != seen { return false }
    saved = copy next
    true
  })

  if is_loaded {
    show_year(file.years().last() else panic("a file with no sheets is refused"))
  }

  is_loaded
}

pub fn remove_loaded() {
  @saved_sheets.set(Batch())
  stay_on_the_timeline()
}

fn stay_on_the_timeline() { @year = min(@year, @last_year) }

pub fn spotlight_on(species: Species?) { @spotlight = species }

pub fn show_year(chosen: Year) {
  @is_playing = false
  @year = chosen
}

pub fn play_or_pause() {
  @is_playing = not @is_playing
  if @is_playing and @year == @last_year { @year = first_year }
}

task play_through_the_years {
  run while @is_playing

  while @year < @last_year {
    await sleep(1s)
    @year += 1
    stay_on_the_timeline()  // The years ahead may have been removed during the wait.
  }

  @is_playing = false
}
