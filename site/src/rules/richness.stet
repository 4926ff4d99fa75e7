// More plots turn up more species, so two raw counts can't be compared. This works out how many
// species a smaller survey would have found on average, which ecologists call sample-based
// rarefaction, and compares two pools at one number of plots.
import big { Integer }
import ./flora { Species }
import ./picks { choose, every_pick, natives_in, species_in_all }
import ./pool { Pool, Tally }
import ./surveys { Sheet, whole }

part proofs/richness

// The counts that are drawn and printed are in billionths, which is quick enough to follow a lasso.
// They can be a hair too high, so `share`, which verdicts rest on, doesn't use them.
pub const one = 1_000_000_000

// The chance that `drawn` plots, picked at random from `total`, miss all `holding` of a species.
fn chance_of_missing(total: Size, holding: Size, drawn: Size) -> Int {
  require holding <= total and drawn <= total
  claim 0 <= result <= one
  claim if holding == 0 or drawn == 0 { result == one }
  claim if drawn > total - holding { result == 0 }
  claim is_just_under(result, choose(total - holding, drawn), choose(total, drawn), drawn)

  if drawn > total - holding { return 0 }
  if holding == 0 { return one }
  var chance = one
  for taken in 0..drawn {
    // Each draw rounds down, and so can leave the chance one more billionth too low.
    invariant is_just_under(chance, choose(total - holding, taken), choose(total, taken), taken)

    proof each_draw_loses_a_billionth_at_most(chance, total - holding, total, taken)
    chance = chance * (total - holding - taken) / (total - taken)
  }

  chance
}

// Whether so many billionths are the fraction `above / below`, or at most `slack` under it.
spec fn is_just_under(billionths: Int, above: Int, below: Int, slack: Int) -> Bool {
  billionths * below <= above * one <= (billionths + slack) * below
}

// The average number of species in `plots` of the pool's plots, over every way of picking them.
pub fn expected(pool: Pool, plots: Size) -> Int {
  require plots <= pool.plots
  spec found = pool.tallies.count(tally => tally.plots > 0)

  // No species is ever worth more than one, and with all of the plots each is worth just that.
  claim 0 <= result <= found * one
  claim if plots == pool.plots { result == found * one }

  // It's the true average, or over it by at most a billionth for each species and plot.
  spec exact = species_in_all(pool, plots) * one
  spec ways = choose(pool.plots, plots)
  claim exact <= result * ways <= exact + pool.tallies.size * plots * ways

  count = pool.tallies.sum(tally => one - chance_of_missing(pool.plots, tally.plots, plots))
  proof errors_add_up(pool.tallies, pool.plots, plots)
  count
}

// The same, in terms of the field sheets alone.
pub proof fn a_count_is_the_average_over_every_pick(sheets: [Sheet], plots: Size) {
  require plots <= sheets.size

  spec exact = every_pick(sheets, plots).sum(natives_in) * one
  spec ways = every_pick(sheets, plots).size
  claim if expected(Pool(sheets, :native), plots) returns count {
    exact <= count * ways <= exact + Species.all.size * plots * ways
  }

  claim if expected(Pool(sheets, :native), plots) returns count {
    count <= natives_in(sheets) * one and (plots < sheets.size or count == natives_in(sheets) * one)
  }

  picks.a_pool_counts_the_picks(sheets, plots)
  picks.a_pool_counts_each_native_once(sheets)
}

pub fn as_species(billionths: Int) -> F64 { F64(billionths) / F64(one) }

// The species found as plots are added, from no plots to all of them.
pub fn curve(pool: Pool) -> List<F64> {
  List.filled_by(pool.plots + 1, plots => as_species(expected(pool, plots)))
}

// Two counts of species at one number of plots. Only `compare` can make one.
pub type Comparison {
  pub readonly plots: Size,
  pub readonly restored: Int,
  pub readonly reference: Int,
}
  claim @restored >= 0 and @reference >= 0

// Compares two pools at as many plots as both have, or at `limit` if that's fewer.
pub fn compare(restored: Pool, reference: Pool, limit: Size? = none) -> Comparison {
  spec smaller_side = min(restored.plots, reference.plots)
  claim result.plots == min(smaller_side, limit else smaller_side)
  claim result.restored == expected(restored, result.plots)
  claim result.reference == expected(reference, result.plots)

  plots = min(min(restored.plots, reference.plots), limit else restored.plots)
  Comparison { plots, restored: expected(restored, plots), reference: expected(reference, plots) }
}

// Compares several pairs of restored and reference pools, all at the size of the smallest pool.
pub fn compare_all(pairs: [(Pool, Pool)]) -> List<Comparison> {
  claim result.size == pairs.size
  claim every a in result {
    every b in result { a.plots == b.plots }
  }

  // That number is the smallest pool's: every pool has as many, and one has no more.
  claim every i, pair in pairs { result[i].plots <= min(pair.0.plots, pair.1.plots) }
  claim every compared in result {
    any pair in pairs {
      compared.plots == pair.0.plots or compared.plots == pair.1.plots
    }
  }

  claim every i, pair in pairs {
    result[i].restored == expected(pair.0, result[i].plots)
      and result[i].reference == expected(pair.1, result[i].plots)
  }

  fewest = pairs.map(((a, b)) => min(a.plots, b.plots)).min() else return []
  pairs.map(((restored, reference)) => compare(restored, reference, limit: fewest))
}

// The restored average as a share of the reference's, rounded down. It's at as many plots as both
// have, or at `limit` if that's fewer. A reference that has no species earns nothing.
pub fn share(restored: Pool, reference: Pool, limit: Size? = none) -> Int {
  spec smaller_side = min(restored.plots, reference.plots)
  spec counted = min(smaller_side, limit else smaller_side)
  spec above = species_in_all(restored, counted) * choose(reference.plots, counted)
  spec below = species_in_all(reference, counted) * choose(restored.plots, counted)
  claim if below == 0 { result == 0 }
  claim if below > 0 { below * result <= above * whole < below * (result + 1) }

  plots = min(min(restored.plots, reference.plots), limit else restored.plots)
  (ours, theirs) = (exact_average(restored, plots), exact_average(reference, plots))
  (numerator, denominator) = (ours.species.mul(theirs.picks), theirs.species.mul(ours.picks))
  tenths = numerator.mul_int(whole).div_rem_floor(denominator) else return 0
  tenths.quotient.to_int() else panic("no survey is large enough for such a share")
}

// An average as a fraction: the species in every way of picking the plots, over the number of ways.
// The whole mine already has more ways than an Int can count.
data Average { species: Integer, picks: Integer }

fn exact_average(pool: Pool, plots: Size) -> Average {
  require plots <= pool.plots
  claim result.species.value() == species_in_all(pool, plots)
  claim result.picks.value() == choose(pool.plots, plots)

  ways = ways_to_pick(plots, pool.plots)
  var species = Integer.from_int(0)
  for tally in pool.tallies {
    // A species is in every pick but those that are made from the plots without it.
    species = species.add(ways[pool.plots].sub(ways[pool.plots - tally.plots]))
  }

  Average { species, picks: ways[pool.plots] }
}

// The number of ways to pick `plots` plots out of none, out of one, and so on up to `most`.
fn ways_to_pick(plots: Size, most: Size) -> List<Integer> {
  require plots <= most
  claim result.size == most + 1
  claim every total in 0..result.size { result[total].value() == choose(total, plots) }

  var ways = List.filled(plots, Integer.from_int(0))
  ways.push(Integer.from_int(1))
  for total in plots + 1..=most {
    invariant ways.size == total
    invariant every fewer in 0..total { ways[fewer].value() == choose(fewer, plots) }

    proof picks.choose_from_one_more(total, plots)
    next = ways[total - 1].mul_int(total).div_rem_floor(Integer.from_int(total - plots))
      else panic("total is more than plots")
    prove next.quotient.value() == choose(total, plots)
    ways.push(next.quotient)
  }

  ways
}
