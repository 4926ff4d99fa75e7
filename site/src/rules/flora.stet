// The plants that the surveys record. They're real species of the jarrah forest in south-western
// Australia, though everything that the page says about where they grow is invented.
import json { Json }

pub type Origin = native | weed
pub type Form = tree | shrub | climber | herb | grass

pub table Species  | label: Str            | latin: Str                  | form: Form | origin: Origin {
  jarrah           | "Jarrah"              | "Eucalyptus marginata"      | :tree      | :native
  marri            | "Marri"               | "Corymbia calophylla"       | :tree      | :native
  wandoo           | "Wandoo"              | "Eucalyptus wandoo"         | :tree      | :native
  blackbutt        | "Blackbutt"           | "Eucalyptus patens"         | :tree      | :native
  sheoak           | "Sheoak"              | "Allocasuarina fraseriana"  | :tree      | :native
  bull_banksia     | "Bull banksia"        | "Banksia grandis"           | :tree      | :native
  snottygobble     | "Snottygobble"        | "Persoonia longifolia"      | :tree      | :native
  prickly_moses    | "Prickly Moses"       | "Acacia pulchella"          | :shrub     | :native
  winged_wattle    | "Winged wattle"       | "Acacia alata"              | :shrub     | :native
  water_bush       | "Water bush"          | "Bossiaea aquifolium"       | :shrub     | :native
  parrot_bush      | "Parrot bush"         | "Banksia sessilis"          | :shrub     | :native
  honey_bush       | "Honey bush"          | "Hakea lissocarpha"         | :shrub     | :native
  buttercups       | "Yellow buttercups"   | "Hibbertia hypericoides"    | :shrub     | :native
  white_myrtle     | "White myrtle"        | "Hypocalymma angustifolium" | :shrub     | :native
  swamp_peppermint | "Swamp peppermint"    | "Taxandria linearifolia"    | :shrub     | :native
  york_road_poison | "York Road poison"    | "Gastrolobium calycinum"    | :shrub     | :native
  leschenaultia    | "Blue leschenaultia"  | "Lechenaultia biloba"       | :shrub     | :native
  honeypot         | "Couch honeypot"      | "Banksia dallanneyi"        | :shrub     | :native
  tassel_flower    | "Tassel flower"       | "Leucopogon verticillatus"  | :shrub     | :native
  pepper_and_salt  | "Pepper and salt"     | "Philotheca spicata"        | :shrub     | :native
  balga            | "Balga"               | "Xanthorrhoea preissii"     | :shrub     | :native
  zamia            | "Zamia"               | "Macrozamia riedlei"        | :shrub     | :native
  coral_vine       | "Coral vine"          | "Kennedia coccinea"         | :climber   | :native
  running_postman  | "Running postman"     | "Kennedia prostrata"        | :climber   | :native
  clematis         | "Common clematis"     | "Clematis pubescens"        | :climber   | :native
  kangaroo_paw     | "Kangaroo paw"        | "Anigozanthos manglesii"    | :herb      | :native
  purple_flag      | "Purple flag"         | "Patersonia occidentalis"   | :herb      | :native
  cottonhead       | "Bristly cottonhead"  | "Conostylis setigera"       | :herb      | :native
  triggerplant     | "Lovely triggerplant" | "Stylidium amoenum"         | :herb      | :native
  sundew           | "Red ink sundew"      | "Drosera erythrorhiza"      | :herb      | :native
  cowslip_orchid   | "Cowslip orchid"      | "Caladenia flava"           | :herb      | :native
  blue_lady_orchid | "Blue lady orchid"    | "Thelymitra crinita"        | :herb      | :native
  milkmaids        | "Milkmaids"           | "Burchardia congesta"       | :herb      | :native
  bracken          | "Bracken"             | "Pteridium esculentum"      | :herb      | :native
  foxtail_mulga    | "Foxtail mulga grass" | "Neurachne alopecuroidea"   | :grass     | :native
  wallaby_grass    | "Wallaby grass"       | "Rytidosperma caespitosum"  | :grass     | :native
  capeweed         | "Capeweed"            | "Arctotheca calendula"      | :herb      | :weed
  catsear          | "Smooth catsear"      | "Hypochaeris glabra"        | :herb      | :weed
  fleabane         | "Fleabane"            | "Erigeron bonariensis"      | :herb      | :weed
  stinkwort        | "Stinkwort"           | "Dittrichia graveolens"     | :herb      | :weed
  patersons_curse  | "Paterson's curse"    | "Echium plantagineum"       | :herb      | :weed
  blowfly_grass    | "Blowfly grass"       | "Briza maxima"              | :grass     | :weed
  bearded_oat      | "Bearded oat"         | "Avena barbata"             | :grass     | :weed
  veldt_grass      | "Veldt grass"         | "Ehrharta calycina"         | :grass     | :weed
  cottonbush       | "Cottonbush"          | "Gomphocarpus fruticosus"   | :shrub     | :weed
}

pub Species is Json

pub const native_count = Species.all.count(species => species.origin == :native)
