// Adds several plots' sheets together. Natives and weeds are never in the same pool.
import ./flora { Origin, Species }
import ./surveys { Sheet }

// `plots` is how many plots hold a species, and `cover` is its cover summed over them.
pub data Tally { plots: Size, cover: Int } where cover >= 0

// There's a tally for each species, in the flora's order. Those of the other origin stay at zero.
pub type Pool { pub readonly plots: Size, pub readonly tallies: List<Tally> }
  claim @tallies.size == Species.all.size
  claim every tally in @tallies { tally.plots <= @plots }

pub fn Pool.new(sheets: [Sheet], origin: Origin) -> Pool {
  claim result.plots == sheets.size

  Pool { plots: sheets.size, tallies: Species.all.map(species => add_up(sheets, species, origin)) }
}

fn add_up(sheets: [Sheet], species: Species, origin: Origin) -> Tally {
  if species.origin != origin { return Tally { plots: 0, cover: 0 } }
  Tally {
    plots: sheets.count(sheet => sheet.has(species)),
    cover: sheets.sum(sheet => sheet.cover_of(species)),
  }
}

pub fn Pool.tally(self, species: Species) -> Tally { @tallies[Int(species)] }

pub fn Pool.total_cover(self) -> Int { @tallies.sum(tally => tally.cover) }

pub fn Pool.species(self) -> Set<Species> {
  claim every species in Species.all { result.has(species) == (@tally(species).plots > 0) }

  Set.of(Species.all.filter(species => @tally(species).plots > 0))
}

// A species is in the set if any plot holds it, however many do.
pub proof fn a_species_counts_once(sheets: [Sheet], origin: Origin, species: Species) {
  spec is_held = species.origin == origin and sheets.any(sheet => sheet.has(species))
  claim Pool(sheets, origin).species().has(species) == is_held

  spec pool = Pool(sheets, origin)
  prove Species.all[Int(species)] == species by { cases species }
  prove pool.tally(species) == add_up(sheets, species, origin)
}

pub spec fn differ_only_in_weeds(a: [Sheet], b: [Sheet]) -> Bool {
  a.size == b.size and every i in 0..a.size {
    every species: Species {
      species.origin == :weed or a[i].cover.get(species) == b[i].cover.get(species)
    }
  }
}

pub proof fn natives_ignore_weeds(a: [Sheet], b: [Sheet]) {
  require differ_only_in_weeds(a, b)
  claim identical(Pool(a, :native), Pool(b, :native))

  prove every species in Species.all {
    add_up(a, species, :native) == add_up(b, species, :native)
  } by {
    tally_ignores_weeds(a, b, species)
  }
}

proof fn tally_ignores_weeds(a: [Sheet], b: [Sheet], species: Species) {
  require differ_only_in_weeds(a, b)
  claim add_up(a, species, :native) == add_up(b, species, :native)

  if a.size > 0 {
    tally_ignores_weeds(a[..a.size - 1], b[..b.size - 1], species)
  }
}

pub proof fn order_is_ignored(a: [Sheet], b: [Sheet], origin: Origin) {
  require is_permutation(a, b)
  claim identical(Pool(a, origin), Pool(b, origin))

  prove every species in Species.all { add_up(a, species, origin) == add_up(b, species, origin) }
}
