import ./examples { holding }
import ./flora { Species }
import ./surveys { Sheet }

// The slow, obvious way: list every choice of plots, and count its natives. The average is the
// first number over the second.
fn average_over_every_choice(sheets: [Sheet], plots: Int) -> (Int, Int) {
  var choices = 0, species_in_all = 0
  for choice in 0..(1 << sheets.size) {
    var picked = 0, seen = Set<Species>()
    for i, sheet in sheets {
      if (choice >> i) & 1 == 0 { continue }
      picked += 1
      seen.extend(sheet.cover.keys())
    }

    if picked == plots {
      choices += 1
      species_in_all += seen.count(species => species.origin == :native)
    }
  }

  (species_in_all, choices)
}

type FewSheets = List<Sheet> where it.size <= 6

test "the curve is the average over every choice of plots" (sheets: FewSheets) {
  points = curve(Pool(sheets, :native))
  expect points.size == sheets.size + 1
  for plots, species in points {
    (species_in_all, choices) = average_over_every_choice(sheets, plots)
    expect (species - F64(species_in_all) / F64(choices)).abs() < 0.000001
  }
}

test "the share is that of the true averages, rounded down" (
  restored: FewSheets,
  reference: FewSheets,
) {
  plots = min(restored.size, reference.size)
  (ours, our_choices) = average_over_every_choice(restored, plots)
  (theirs, their_choices) = average_over_every_choice(reference, plots)
  tenths = if theirs == 0 { 0 } else { 1000 * ours * their_choices / (theirs * our_choices) }
  expect share(Pool(restored, :native), Pool(reference, :native)) == tenths
}

test "a larger survey doesn't look richer just for being larger" {
  // Four plots with one species each have more species in all than one plot with two.
  restored =
    Pool([holding([:jarrah]), holding([:marri]), holding([:balga]), holding([:zamia])], :native)
  reference = Pool([holding([:jarrah, :sundew])], :native)
  comparison = compare(restored, reference)
  expect comparison == Comparison { plots: 1, restored: one, reference: 2 * one }
  expect share(restored, reference) == 500
  expect share(reference, restored) == 2000
}

test "a comparison can be asked for at fewer plots, but never at more than either side has" {
  pool = Pool([holding([:jarrah]), holding([:jarrah, :marri])], :native)
  expect compare(pool, pool, limit: 1).restored == one * 3 / 2
  expect compare(pool, pool, limit: 9).plots == 2
}

test "bare reference plots give no credit" {
  expect share(Pool([holding([:jarrah])], :native), Pool([holding([])], :native)) == 0
}

test "each pair keeps its own counts, at the size of the smallest pool on either side" {
  (jarrah, mixed) = (holding([:jarrah]), holding([:jarrah, :marri, :balga]))
  poor = Pool([jarrah].repeat(4), :native)

  // Half of its pairs of plots have all three.
  patchy = Pool([jarrah, jarrah, jarrah, mixed], :native)
  smallest = Pool([mixed, mixed], :native)
  expect compare_all([(poor, patchy), (patchy, smallest)]) == [
    Comparison { plots: 2, restored: one, reference: 2 * one },
    Comparison { plots: 2, restored: 2 * one, reference: 3 * one },
  ]
  expect compare_all([(smallest, poor), (poor, patchy)]).map(compared => compared.plots) == [2, 2]
  expect compare_all([]).is_empty()
}
