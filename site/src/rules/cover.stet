// What cover and likeness mean, in terms of the field sheets alone. Claims are stated in these
// terms, which share no code with the pools that the figures are worked out from.
import ./flora { Origin, Species }
import ./pool { Pool }
import ./surveys { Sheet }

spec fn written(sheet: Sheet, species: Species, origin: Origin) -> Int {
  if species.origin == origin and sheet.cover.get(species) is some(cover) { cover } else { 0 }
}

// All of the natives, or all of the weeds, on one sheet.
pub spec fn on_sheet(sheet: Sheet, origin: Origin) -> Int {
  Species.all.sum(species => written(sheet, species, origin))
}

// The mean cover is this over the number of sheets.
pub spec fn on_sheets(sheets: [Sheet], origin: Origin) -> Int {
  sheets.sum(sheet => on_sheet(sheet, origin))
}

// A native's mean cover on one side, multiplied by both sides' numbers of plots to keep it whole.
pub spec fn scaled_mean(side: [Sheet], other: [Sheet], species: Species) -> Int {
  side.sum(sheet => written(sheet, species, :native)) * other.size
}

pub spec fn together(a: [Sheet], b: [Sheet]) -> Int {
  Species.all.sum(species => scaled_mean(a, b, species) + scaled_mean(b, a, species))
}

pub spec fn apart(a: [Sheet], b: [Sheet]) -> Int {
  Species.all.sum(species => (scaled_mean(a, b, species) - scaled_mean(b, a, species)).abs())
}

// Whether the Bray-Curtis similarity, 1 - Σ|a - b| / Σ(a + b), is at least `parts` in `out_of`.
// It's multiplied out, so nothing is rounded. Two sides that have no natives aren't called alike.
pub spec fn likeness_reaches(a: [Sheet], b: [Sheet], parts: Int, out_of: Int) -> Bool {
  if together(a, b) == 0 { return parts <= 0 }
  (together(a, b) - apart(a, b)) * out_of >= together(a, b) * parts
}

// The rest shows that pools come to the same totals.

pub proof fn a_pool_adds_up_the_sheets(sheets: [Sheet], origin: Origin) {
  claim Pool(sheets, origin).tallies.sum(tally => tally.cover) == on_sheets(sheets, origin)

  spec pool = Pool(sheets, origin)

  // Adding up each sheet's species comes to the same as adding up each species' sheets.
  sum_by_rows_or_columns(
    sheets,
    Species.all,
    (sheet, species) => written(sheet, species, origin),
    sheet => on_sheet(sheet, origin),
    species => sheets.sum(sheet => written(sheet, species, origin)),
  )

  prove every i in 0..Species.all.size {
    pool.tallies[i].cover == sheets.sum(sheet => written(sheet, Species.all[i], origin))
  } by {
    a_tally_adds_up_the_sheets(sheets, i, origin)
  }

  spec by_species = Species.all.map(species => sheets.sum(sheet => written(sheet, species, origin)))
  spec by_tally = pool.tallies.map(tally => tally.cover)
  prove by_species == by_tally
  prove by_species.sum() == on_sheets(sheets, origin)
}

proof fn a_tally_adds_up_the_sheets(sheets: [Sheet], i: Int, origin: Origin) {
  require 0 <= i < Species.all.size
  claim Pool(sheets, origin).tallies[i].cover
    == sheets.sum(sheet => written(sheet, Species.all[i], origin))

  spec species = Species.all[i]
  if species.origin == origin {
    sum_same(sheets, sheet => sheet.cover_of(species), sheet => written(sheet, species, origin))
  } else {
    prove sheets.sum(sheet => written(sheet, species, origin)) == 0
  }
}

pub spec fn scaled_tally(side: Pool, other: Pool, species: Species) -> Int {
  side.tally(species).cover * other.plots
}

pub spec fn tallied_in_common(a: Pool, b: Pool, flora: [Species]) -> Int {
  flora.sum(species => min(scaled_tally(a, b, species), scaled_tally(b, a, species)))
}

pub spec fn tallied_together(a: Pool, b: Pool, flora: [Species]) -> Int {
  flora.sum(species => scaled_tally(a, b, species) + scaled_tally(b, a, species))
}

proof fn a_tally_is_the_mean(side: [Sheet], other: [Sheet], species: Species) {
  claim scaled_tally(Pool(side, :native), Pool(other, :native), species)
    == scaled_mean(side, other, species)

  prove Species.all[Int(species)] == species by { cases species }

  a_tally_adds_up_the_sheets(side, Int(species), :native)  // This saves a long search.
  prove Pool(side, :native).tally(species).cover
    == side.sum(sheet => written(sheet, species, :native))
}

pub proof fn pools_give_the_likeness(a: [Sheet], b: [Sheet]) {
  spec ours = Pool(a, :native)
  spec theirs = Pool(b, :native)
  claim tallied_together(ours, theirs, Species.all) == together(a, b)
  claim 2 * tallied_in_common(ours, theirs, Species.all) == together(a, b) - apart(a, b)

  prove every species in Species.all {
    scaled_tally(ours, theirs, species) == scaled_mean(a, b, species)
      and scaled_tally(theirs, ours, species) == scaled_mean(b, a, species)
  } by {
    a_tally_is_the_mean(a, b, species)
    a_tally_is_the_mean(b, a, species)
  }

  twice_the_smaller(ours, theirs, Species.all)
}

// The code's form of Bray-Curtis is the one above, since 2·min(a, b) is a + b - |a - b|.
proof fn twice_the_smaller(a: Pool, b: Pool, flora: [Species]) {
  claim 2 * tallied_in_common(a, b, flora)
    == tallied_together(a, b, flora)
      - flora.sum(species => (scaled_tally(a, b, species) - scaled_tally(b, a, species)).abs())

  if flora.size > 0 { twice_the_smaller(a, b, flora[..flora.size - 1]) }
}
