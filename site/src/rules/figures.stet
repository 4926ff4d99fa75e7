// The four things that restored ground is measured by, each in tenths of a percent. Every figure
// is rounded against the restored ground, so that rounding never carries it over a target.
import ./cover { likeness_reaches }
import ./flora { Species }
import ./picks { share_reaches }
import ./pool { Pool }
import ./richness
import ./surveys { Sheet, whole }

// A ceiling is a target to stay under. The others are to be reached.
pub table Measure | label: Str       | is_ceiling: Bool {
  richness        | "Native species" | false
  likeness        | "Likeness"       | false
  native_cover    | "Native cover"   | false
  weed_cover      | "Weed cover"     | true
}

pub data Figures { richness: Int, likeness: Int, native_cover: Int, weed_cover: Int }

pub fn Figures.get(self, measure: Measure) -> Int {
  match measure {
    :richness => @richness
    :likeness => @likeness
    :native_cover => @native_cover
    :weed_cover => @weed_cover
  }
}

// Measures restored plots against reference plots. Without a survey of both, there are no figures.
// Species are counted at as many plots as both have, or at `limit` if that's fewer.
pub fn of(restored: [Sheet], reference: [Sheet], limit: Size? = none) -> Figures? {
  claim (result is none) == (restored.is_empty() or reference.is_empty())
  claim if result is some(figures) {
    figures.richness
      == richness.share(Pool(restored, :native), Pool(reference, :native), limit: limit)
  }

  // The true share of species reaches the figure, and doesn't reach the tenth above it.
  claim if result is some(figures) {
    share_reaches(restored, reference, limit, figures.richness, whole)
      and not share_reaches(restored, reference, limit, figures.richness + 1, whole)
  }

  // So does the true likeness.
  claim if result is some(figures) {
    likeness_reaches(restored, reference, figures.likeness, whole)
      and not likeness_reaches(restored, reference, figures.likeness + 1, whole)
  }

  // Native cover is the mean of the restored sheets rounded down, and weed cover is rounded up.
  claim if result is some(figures) {
    0 <= cover.on_sheets(restored, :native) - figures.native_cover * restored.size < restored.size
  }

  claim if result is some(figures) {
    0 <= figures.weed_cover * restored.size - cover.on_sheets(restored, :weed) < restored.size
  }

  if restored.is_empty() or reference.is_empty() { return none }
  natives = Pool(restored, :native)
  reference_natives = Pool(reference, :native)
  spec counted = min(min(restored.size, reference.size), limit else restored.size)
  proof picks.a_pool_counts_the_picks(restored, counted)
  proof picks.a_pool_counts_the_picks(reference, counted)
  proof cover.a_pool_adds_up_the_sheets(restored, :native)
  proof cover.a_pool_adds_up_the_sheets(restored, :weed)  // The weeds have a pool of their own.
  proof cover.pools_give_the_likeness(restored, reference)
  Figures {
    richness: richness.share(natives, reference_natives, limit: limit),
    likeness: likeness(natives, reference_natives),
    native_cover: mean_cover_rounded_down(natives),
    weed_cover: mean_cover_rounded_up(Pool(restored, :weed)),
  }
}

fn mean_cover_rounded_down(pool: Pool) -> Int {
  require pool.plots > 0
  claim result * pool.plots <= pool.total_cover() < (result + 1) * pool.plots

  pool.total_cover() / pool.plots
}

fn mean_cover_rounded_up(pool: Pool) -> Int {
  require pool.plots > 0
  claim (result - 1) * pool.plots < pool.total_cover() <= result * pool.plots

  pool.total_cover().ceil_div(pool.plots)
}

// The Bray-Curtis similarity of two pools: the share of their cover that they have in common,
// species by species. It's of cover per plot, so each side's sums are multiplied by the other's
// number of plots, which evens them out without dividing.
fn likeness(a: Pool, b: Pool) -> Int {
  spec above = 2 * cover.tallied_in_common(a, b, Species.all)
  spec below = cover.tallied_together(a, b, Species.all)
  claim 0 <= result <= whole
  claim if below == 0 {
    result == 0
  } else {
    below * result <= above * whole < below * (result + 1)
  }

  var shared = 0, total = 0
  for species in Species.all {
    invariant 0 <= 2 * shared <= total

    in_a = a.tally(species).cover * b.plots
    in_b = b.tally(species).cover * a.plots
    shared += min(in_a, in_b)
    total += in_a + in_b
  }

  if total == 0 { 0 } else { 2 * shared * whole / total }
}

// Add, remove or change any weeds on any sheets, and the three native figures stay as they were.
pub proof fn weeds_never_count(
  restored: [Sheet],
  weeded: [Sheet],
  reference: [Sheet],
  weeded_reference: [Sheet],
  limit: Size?,
) {
  require pool.differ_only_in_weeds(restored, weeded)
  require pool.differ_only_in_weeds(reference, weeded_reference)

  claim if of(restored, reference, limit: limit) returns before
      and of(weeded, weeded_reference, limit: limit) returns after {
    before?.richness == after?.richness
      and before?.likeness == after?.likeness
      and before?.native_cover == after?.native_cover
  }

  pool.natives_ignore_weeds(restored, weeded)
  pool.natives_ignore_weeds(reference, weeded_reference)
}

pub proof fn order_never_counts(restored: [Sheet], shuffled: [Sheet], reference: [Sheet]) {
  require is_permutation(restored, shuffled)
  claim if of(restored, reference) returns before and of(shuffled, reference) returns after {
    before == after
  }

  pool.order_is_ignored(restored, shuffled, :native)
  pool.order_is_ignored(restored, shuffled, :weed)
}

pub proof fn a_limit_of_every_plot_changes_nothing(
  restored: [Sheet],
  reference: [Sheet],
  limit: Size,
) {
  claim if limit >= min(restored.size, reference.size) {
    of(restored, reference, limit: limit) == of(restored, reference)
  }
}
