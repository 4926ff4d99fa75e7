// A toy model of how each plant comes back after mining, from which the surveys are invented.
import ../rules/flora { Species }
import ../rules/mine { Area, Land, Stand, Year }

// Pioneers boom on bare ground and then thin out. Reluctant species seldom return from seed.
type Comeback = pioneer | steady | reluctant

// The chance that a plot holds a species, and the percentage of the ground that it then covers.
pub data Abundance { chance: F64, cover: F64 }

// How a native comes back, and its chance and cover in undisturbed bush that suits it.
table habit(species: Species) -> (Comeback, F64, F64) {
  :jarrah or :wandoo or :blackbutt => (:steady, 0.95, 20.0)
  :marri                           => (:steady, 0.85, 11.0)
  :sheoak or :bull_banksia         => (:steady, 0.6, 6.0)
  :buttercups or :swamp_peppermint or :white_myrtle => (:steady, 0.85, 6.0)
  :honey_bush or :york_road_poison => (:steady, 0.8, 5.0)
  :prickly_moses or :water_bush or :winged_wattle => (:pioneer, 0.4, 3.0)
  :parrot_bush or :coral_vine or :running_postman => (:pioneer, 0.2, 1.5)
  :balga or :zamia or :bracken     => (:reluctant, 0.7, 4.0)
  :snottygobble or :tassel_flower or :honeypot => (:reluctant, 0.35, 2.0)
  :sundew or :cowslip_orchid or :blue_lady_orchid => (:reluctant, 0.2, 0.3)
  :leschenaultia or :cottonhead or :foxtail_mulga => (:steady, 0.55, 1.5)
  _                                => (:steady, 0.2, 0.8)
}

// Some natives are common in one stand, and scarce in the others.
table home(species: Species) -> Stand? {
  :jarrah or :sheoak or :bull_banksia or :snottygobble or :water_bush => :ridge
  :wandoo or :york_road_poison or :honey_bush or :wallaby_grass => :woodland
  :blackbutt or :swamp_peppermint or :winged_wattle or :bracken => :creek
  _ => none
}

// Each weed's part of all the weed cover.
table weed_share(species: Species) -> F64 {
  :veldt_grass               => 0.3
  :capeweed or :bearded_oat  => 0.17
  :catsear or :blowfly_grass => 0.1
  _                          => 0.04
}

// An area's natives grow at `pace` toward `ceiling`, where 1 is mature bush. Its weeds go from one
// percentage of the ground toward another, unless they get away in the year that it's `invaded`.
data Story { ceiling: F64, pace: F64, weeds: (F64, F64), invaded: Year? = none }

table story(area: Area) -> Story {
  :west_pit   => Story { ceiling: 1.0, pace: 0.22, weeds: (20.0, 2.0) }
  :east_pit   => Story { ceiling: 1.0, pace: 0.25, weeds: (24.0, 3.0) }
  :north_dump => Story { ceiling: 0.9, pace: 0.13, weeds: (34.0, 9.0) }
  :south_dump => Story { ceiling: 0.9, pace: 0.15, weeds: (36.0, 8.0) }
  :gravel_pit => Story { ceiling: 1.0, pace: 0.19, weeds: (40.0, 5.0) }
  :ore_pad    => Story { ceiling: 1.0, pace: 0.19, weeds: (38.0, 8.0), invaded: 2022 }
  :mill_site  => Story { ceiling: 0.8, pace: 0.11, weeds: (12.0, 7.0) }
  :tailings   => Story { ceiling: 0.3, pace: 0.45, weeds: (5.0, 7.0) }
}

pub fn abundance(species: Species, land: Land, year: Year) -> Abundance {
  match (land, species.origin) {
    (:undisturbed(stand), :native) => in_bush(species, stand)
    (:undisturbed(_), :weed) => as_weed(species, 0.8)
    (:restored(area), :native) => returning(species, area, year)
    (:restored(area), :weed) => as_weed(species, weed_cover(area, year))
  }
}

fn in_bush(species: Species, stand: Stand) -> Abundance {
  (_, chance, cover) = habit(species)
  is_at_home = (home(species) else stand) == stand
  if is_at_home {
    Abundance { chance, cover }
  } else {
    Abundance { chance: chance * 0.2, cover: cover * 0.5 }
  }
}

fn returning(species: Species, area: Area, year: Year) -> Abundance {
  grown = maturity(area, year)
  (chance, cover) = match habit(species).0 {
    :pioneer => (1.0 + grown, 6.0 * grown * (1.25 - grown))
    :steady => (0.2 + 0.8 * grown, grown)
    :reluctant => (0.4 * grown.powi(3), 0.5 * grown)
  }

  bush = in_bush(species, area.reference)
  Abundance { chance: bush.chance * chance, cover: bush.cover * cover }
}

fn as_weed(species: Species, all_weeds: F64) -> Abundance {
  cover = all_weeds * weed_share(species)
  chance = min(0.95, 0.4 * cover.sqrt())
  Abundance { chance, cover: cover / chance }
}

fn years_since(start: Year?, year: Year) -> F64 { max(0.0, F64(year) - F64(start else year)) }

fn maturity(area: Area, year: Year) -> F64 {
  Story { ceiling, pace, invaded, .. } = story(area)
  smothered = years_since(invaded, year)
  age = years_since(area.seeded, year) - smothered
  ceiling * (1.0 - (-pace * age).exp()) * (1.0 - 0.04 * smothered)
}

fn weed_cover(area: Area, year: Year) -> F64 {
  (first, last) = story(area).weeds
  settling = last + (first - last) * (-0.3 * years_since(area.seeded, year)).exp()
  settling + 7.0 * years_since(story(area).invaded, year)
}
