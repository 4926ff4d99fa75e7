// More plots turn up more species, so two raw counts can't be compared. This works out how many
// species a smaller survey would have found on average, which ecologists call sample-based
// rarefaction, and compares two pools at one number of plots.
import ./pool { Pool }
import ./surveys { whole }

// Chances and average counts are in billionths, since whole numbers can be reasoned about exactly.
pub const one = 1_000_000_000

// The chance that `drawn` plots, picked at random from `total`, miss all `holding` of a species.
fn chance_of_missing(total: Size, holding: Size, drawn: Size) -> Int {
  require holding <= total and drawn <= total
  claim 0 <= result <= one
  claim if holding == 0 or drawn == 0 { result == one }
  claim if drawn > total - holding { result == 0 }

  if drawn > total - holding { return 0 }
  if holding == 0 { return one }
  var chance = one
  for taken in 0..drawn {
    chance = chance * (total - holding - taken) / (total - taken)
  }

  chance
}

// The average number of species in `plots` of the pool's plots, over every way of picking them.
pub fn expected(pool: Pool, plots: Size) -> Int {
  require plots <= pool.plots
  spec found = pool.tallies.count(tally => tally.plots > 0)

  // No species is ever worth more than one, and with all of the plots each is worth just that.
  claim 0 <= result <= found * one
  claim if plots == pool.plots { result == found * one }

  pool.tallies.sum(tally => one - chance_of_missing(pool.plots, tally.plots, plots))
}

pub fn as_species(billionths: Int) -> F64 { F64(billionths) / F64(one) }

// The species found as plots are added, from no plots to all of them.
pub fn curve(pool: Pool) -> List<F64> {
  List.filled_by(pool.plots + 1, plots => as_species(expected(pool, plots)))
}

// Two counts of species at one number of plots. Only `compare` can make one.
pub type Comparison {
  pub readonly plots: Size,
  pub readonly restored: Int,
  pub readonly reference: Int,
}
  claim @restored >= 0 and @reference >= 0

// Compares two pools at as many plots as both have, or at `limit` if that's fewer.
pub fn compare(restored: Pool, reference: Pool, limit: Size? = none) -> Comparison {
  spec in_both = min(restored.plots, reference.plots)
  claim result.plots == min(in_both, limit else in_both)
  claim result.restored == expected(restored, result.plots)
  claim result.reference == expected(reference, result.plots)

  plots = min(min(restored.plots, reference.plots), limit else restored.plots)
  Comparison { plots, restored: expected(restored, plots), reference: expected(reference, plots) }
}

// Compares several pairs of restored and reference pools, all at the size of the smallest pool.
pub fn compare_all(pairs: [(Pool, Pool)]) -> List<Comparison> {
  claim result.size == pairs.size
  claim every a in result {
    every b in result { a.plots == b.plots }
  }

  fewest = pairs.map(((a, b)) => min(a.plots, b.plots)).min() else return []
  pairs.map(((restored, reference)) => compare(restored, reference, limit: fewest))
}

// The restored count as a share of the reference's, rounded down. A reference that has no species
// shows nothing, and so earns nothing.
pub fn Comparison.share(self) -> Int {
  if @reference == 0 { 0 } else { @restored * whole / @reference }
}
