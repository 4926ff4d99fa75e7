// What an average count of species means: list every way of picking so many plots, and count the
// natives in each. Claims are stated in these terms, and no such list is ever built.
import ./flora { Species }
import ./surveys { Sheet }

pub spec fn every_pick(sheets: [Sheet], plots: Int) -> [[Sheet]] {
  if plots == 0 { return [[]] }
  last = sheets.last() else return []
  others = sheets[..sheets.size - 1]
  every_pick(others, plots) + every_pick(others, plots - 1).map(pick => pick + [last])
}

spec fn finds(pick: [Sheet], species: Species) -> Bool {
  species.origin == :native and pick.any(sheet => sheet.has(species))
}

spec fn natives_in(pick: [Sheet]) -> Int { Species.all.count(species => finds(pick, species)) }

// Whether the restored plots average at least `parts` in `out_of` of the reference's natives, at as
// many plots as both have. It's multiplied out, so nothing is rounded. A reference that has no
// natives shows nothing, and so earns nothing.
pub spec fn share_reaches(restored: [Sheet], reference: [Sheet], parts: Int, out_of: Int) -> Bool {
  plots = min(restored.size, reference.size)
  (ours, theirs) = (every_pick(restored, plots), every_pick(reference, plots))
  if theirs.sum(natives_in) == 0 { return parts <= 0 }
  ours.sum(natives_in) * theirs.size * out_of >= theirs.sum(natives_in) * ours.size * parts
}
