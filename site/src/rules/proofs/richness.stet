// Why counting in billionths stays so close to the true average.
part of richness

proof fn each_draw_loses_a_billionth_at_most(chance: Int, without: Int, total: Int, taken: Int) {
  require 0 <= taken < without <= total and chance >= 0
  require is_just_under(chance, choose(without, taken), choose(total, taken), taken)

  spec next = chance * (without - taken) / (total - taken)
  claim is_just_under(next, choose(without, taken + 1), choose(total, taken + 1), taken + 1)

  picks.choose_one_more(total, taken)
  spec above = choose(without, taken) * (without - taken)
  spec below = choose(total, taken) * (total - taken)
  spec ways = choose(total, taken)

  // Rounding down keeps it under the true chance.
  prove next * (total - taken) * ways <= chance * (without - taken) * ways
  prove next * below <= above * one

  // What was lost before only shrinks, and this draw loses less than one more.
  prove choose(without, taken) * one * (without - taken)
    <= (chance + taken) * ways * (without - taken)
  prove (chance + taken) * (without - taken) * ways <= (next + taken + 1) * (total - taken) * ways
}

proof fn errors_add_up(tallies: [Tally], total: Size, plots: Size) {
  require plots <= total and every tally in tallies { tally.plots <= total }
  require every tally in tallies { chance_of_missing(total, tally.plots, plots) returns _ }

  spec exact = tallies.sum(tally => picks.picks_holding(total, tally.plots, plots)) * one
  spec counted = tallies.sum(tally => one - chance_of_missing(total, tally.plots, plots))
  spec ways = choose(total, plots)
  claim exact <= counted * ways <= exact + tallies.size * plots * ways

  if tallies.size > 0 { errors_add_up(tallies[..tallies.size - 1], total, plots) }
}
