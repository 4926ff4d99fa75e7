import ./mine { Stand }

test "an area is recognized in any order, with repeats, and with undisturbed plots mixed in" {
  plots = Area.ore_pad.plots().keys()
  expect Selection(plots.reversed() + plots + Stand.ridge.plots().keys()).area() == :ore_pad
  expect Selection(plots[1..]).area() is none
}

test "toggling adds what's partly selected, and removes what's wholly selected" {
  compost = of_area(:ore_pad).toggled(of_treatment(:compost))
  expect compost.treatment() == :compost
  expect compost.toggled(of_area(:ore_pad)).area() == :gravel_pit
}

test "a selection is made of whole areas only if it has no plot more or less" {
  plots = of_treatment(:compost).plots.keys()
  expect Selection(plots.reversed()).whole_areas() == [:gravel_pit, :ore_pad]
  expect Selection(plots[1..]).whole_areas().is_empty()
  expect Selection(plots + Area.west_pit.plots().keys()[..1]).whole_areas().is_empty()
  expect Selection([]).whole_areas().is_empty()
}
