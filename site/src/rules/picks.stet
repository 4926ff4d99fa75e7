// What an average count of species means: list every way of picking so many plots, and count the
// natives in each. Claims are stated in these terms, and no such list is ever built.
import ./flora { Species }
import ./pool { Pool }
import ./surveys { Sheet }

pub spec fn every_pick(sheets: [Sheet], plots: Int) -> [[Sheet]] {
  if plots == 0 { return [[]] }
  last = sheets.last() else return []
  others = sheets[..sheets.size - 1]
  every_pick(others, plots) + every_pick(others, plots - 1).map(pick => pick + [last])
}

pub spec fn finds(pick: [Sheet], species: Species) -> Bool {
  species.origin == :native and pick.any(sheet => sheet.has(species))
}

pub spec fn natives_in(pick: [Sheet]) -> Int { Species.all.count(species => finds(pick, species)) }

// Whether the restored plots average at least `parts` in `out_of` of the reference's natives, at as
// many plots as both have, or at `limit` if that's fewer. It's multiplied out, so nothing is
// rounded. A reference that has no natives shows nothing, and so earns nothing.
pub spec fn share_reaches(
  restored: [Sheet],
  reference: [Sheet],
  limit: Size?,
  parts: Int,
  out_of: Int,
) -> Bool {
  smaller_side = min(restored.size, reference.size)
  plots = min(smaller_side, limit else smaller_side)
  (ours, theirs) = (every_pick(restored, plots), every_pick(reference, plots))
  if theirs.sum(natives_in) == 0 { return parts <= 0 }
  ours.sum(natives_in) * theirs.size * out_of >= theirs.sum(natives_in) * ours.size * parts
}

// The rest shows that the picks can be counted without listing them.

// The number of ways to pick `plots` out of `total`, by Pascal's rule.
pub spec fn choose(total: Int, plots: Int) -> Int {
  claim result >= 0
  claim if 0 <= total and 0 <= plots { (result > 0) == (plots <= total) }
  claim if 0 <= plots == total { result == 1 }

  if plots == 0 { return 1 }
  if total <= 0 { return 0 }
  choose(total - 1, plots) + choose(total - 1, plots - 1)
}

pub proof fn choose_from_one_more(total: Int, plots: Int) {
  require total > 0 and plots >= 0
  claim choose(total, plots) * (total - plots) == choose(total - 1, plots) * total

  if total > 1 and plots > 0 {
    choose_from_one_more(total - 1, plots)
    choose_from_one_more(total - 1, plots - 1)
  }
}

pub proof fn choose_one_more(total: Int, plots: Int) {
  require total >= 0 and plots >= 0
  claim choose(total, plots + 1) * (plots + 1) == choose(total, plots) * (total - plots)
}

// A species is in every pick but those that are made from the plots without it.
pub spec fn picks_holding(total: Int, holding: Int, plots: Int) -> Int {
  choose(total, plots) - choose(total - holding, plots)
}

pub spec fn species_in_all(pool: Pool, plots: Int) -> Int {
  pool.tallies.sum(tally => picks_holding(pool.plots, tally.plots, plots))
}

pub proof fn a_pool_counts_the_picks(sheets: [Sheet], plots: Int) {
  claim every_pick(sheets, plots).size == choose(sheets.size, plots)
  claim every_pick(sheets, plots).sum(natives_in) == species_in_all(Pool(sheets, :native), plots)
  claim species_in_all(Pool(sheets, :native), plots) >= 0

  spec pool = Pool(sheets, :native)
  spec picks = every_pick(sheets, plots)
  prove every species in Species.all {
    picks.count(pick => finds(pick, species))
      == picks_holding(sheets.size, plots_holding(sheets, species), plots)
  } by {
    count_picks_that_find(sheets, plots, species)
  }

  // Counting each pick's species comes to the same as counting each species' picks.
  sum_by_rows_or_columns(
    picks,
    Species.all,
    (pick, species) => if finds(pick, species) { 1 } else { 0 },
    natives_in,
    species => picks.count(pick => finds(pick, species)),
  )

  // The pool has a tally for each of those species, in the same order.
  prove every i in 0..Species.all.size {
    pool.tallies[i].plots == plots_holding(sheets, Species.all[i])
  }

  spec by_species = Species.all.map(species => picks.count(pick => finds(pick, species)))
  spec by_tally = pool.tallies.map(tally => picks_holding(pool.plots, tally.plots, plots))
  prove by_species == by_tally
  prove by_species.sum() == picks.sum(natives_in)
  prove by_tally.sum() == species_in_all(pool, plots)
}

pub proof fn a_pool_counts_each_native_once(sheets: [Sheet]) {
  spec pool = Pool(sheets, :native)
  claim pool.tallies.count(tally => tally.plots > 0) == natives_in(sheets)

  prove every i in 0..Species.all.size {
    (pool.tallies[i].plots > 0) == finds(sheets, Species.all[i])
  }

  spec by_species = Species.all.map(species => finds(sheets, species))
  prove by_species.count(is_found => is_found) == natives_in(sheets)
}

pub proof fn fewer_sheets_find_no_more(few: [Sheet], many: [Sheet], among: [Species]) {
  require every species in among {
    if finds(few, species) { finds(many, species) }
  }

  claim among.count(species => finds(few, species)) <= among.count(species => finds(many, species))
}

spec fn plots_holding(sheets: [Sheet], species: Species) -> Int {
  if species.origin == :native { sheets.count(sheet => sheet.has(species)) } else { 0 }
}

proof fn count_picks(sheets: [Sheet], plots: Int) {
  claim every_pick(sheets, plots).size == choose(sheets.size, plots)

  if sheets.size > 0 {
    count_picks(sheets[..sheets.size - 1], plots)
    count_picks(sheets[..sheets.size - 1], plots - 1)
  }
}

proof fn count_picks_that_find(sheets: [Sheet], plots: Int, species: Species) {
  claim every_pick(sheets, plots).count(pick => finds(pick, species))
    == picks_holding(sheets.size, plots_holding(sheets, species), plots)

  if sheets.last() is some(last) {
    spec others = sheets[..sheets.size - 1]
    count_picks(others, plots - 1)
    count_picks_that_find(others, plots, species)
    count_picks_that_find(others, plots - 1, species)
    add_to_each_pick(every_pick(others, plots - 1), last, species)
  }
}

proof fn add_to_each_pick(picks: [[Sheet]], last: Sheet, species: Species) {
  claim picks.map(pick => pick + [last]).count(pick => finds(pick, species))
    == if species.origin == :native and last.has(species) {
      picks.size
    } else {
      picks.count(pick => finds(pick, species))
    }
}
