// What the team has promised, and how far a set of figures is from it.
import json { Json }
import ./cover { likeness_reaches }
import ./figures { Figures, Measure }
import ./picks { share_reaches }
import ./surveys { Sheet }

pub type Percent = Int where 0 <= it <= 100

pub data Targets {
  richness: Percent = 70,
  likeness: Percent = 50,
  native_cover: Percent = 45,
  weed_cover: Percent = 10,
}

pub Targets is Json

pub fn Targets.get(self, measure: Measure) -> Percent {
  match measure {
    :richness => @richness
    :likeness => @likeness
    :native_cover => @native_cover
    :weed_cover => @weed_cover
  }
}

pub fn Targets.set(edit self, measure: Measure, percent: Percent) {
  claim every other: Measure {
    @get(other) == if other == measure { percent } else { (old self).get(other) }
  }

  match measure {
    :richness => @richness = percent
    :likeness => @likeness = percent
    :native_cover => @native_cover = percent
    :weed_cover => @weed_cover = percent
  }
}

// How far one figure is on the wrong side of its target, in tenths of a percentage point.
pub fn Targets.shortfall(self, figures: Figures, measure: Measure) -> Int {
  excess = figures.get(measure) - 10 * @get(measure)
  max(0, if measure.is_ceiling { excess } else { -excess })
}

// All four shortfalls together. Doing well on one measure never makes up for another.
pub fn Targets.gap(self, figures: Figures) -> Int {
  claim result >= 0
  claim (result == 0) == @are_met_by(figures)
  claim result == @missed_by(figures)

  Measure.all.sum(measure => @shortfall(figures, measure))
}

// The same without the weeds.
pub fn Targets.native_gap(self, figures: Figures) -> Int {
  claim result == @natives_missed_by(figures)

  @gap(figures) - @shortfall(figures, :weed_cover)
}

pub spec fn Targets.missed_by(self, figures: Figures) -> Int {
  @natives_missed_by(figures) + max(0, figures.weed_cover - 10 * @weed_cover)
}

pub spec fn Targets.natives_missed_by(self, figures: Figures) -> Int {
  max(0, 10 * @richness - figures.richness)
    + max(0, 10 * @likeness - figures.likeness)
    + max(0, 10 * @native_cover - figures.native_cover)
}

pub spec fn Targets.are_met_by(self, figures: Figures) -> Bool {
  figures.richness >= 10 * @richness
    and figures.likeness >= 10 * @likeness
    and figures.native_cover >= 10 * @native_cover
    and figures.weed_cover <= 10 * @weed_cover
}

// Ground that's exactly on its species target meets it, and ground that's at all below it doesn't.
pub proof fn rounding_never_decides_the_species_target(
  restored: [Sheet],
  reference: [Sheet],
  targets: Targets,
) {
  claim if figures.of(restored, reference) is some(found) {
    (targets.shortfall(found, :richness) == 0)
      == share_reaches(restored, reference, none, targets.richness, 100)
  }
}

// The same goes for likeness and the two covers. Sheets are in tenths, and targets in percent.
pub proof fn rounding_never_decides_the_other_targets(
  restored: [Sheet],
  reference: [Sheet],
  targets: Targets,
) {
  claim if figures.of(restored, reference) is some(found) {
    (targets.shortfall(found, :likeness) == 0)
      == likeness_reaches(restored, reference, targets.likeness, 100)
  }

  claim if figures.of(restored, reference) is some(found) {
    (targets.shortfall(found, :native_cover) == 0)
      == (cover.on_sheets(restored, :native) >= 10 * targets.native_cover * restored.size)
  }

  claim if figures.of(restored, reference) is some(found) {
    (targets.shortfall(found, :weed_cover) == 0)
      == (cover.on_sheets(restored, :weed) <= 10 * targets.weed_cover * restored.size)
  }
}
