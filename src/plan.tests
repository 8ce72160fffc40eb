const morning = Offer { generator: "alder-gas", price: 50, until_hour: 12 }

test "a plan may be empty, or be the house's" {
  station = each(league_grid.stations)
  expect find_flaw(station, []) is none
  expect find_flaw(station, house_offers(station)) is none
}

test "a plan only offers its own station's generators" {
  other = Offer { generator: each("birch-gas", "alder-wind", ""), price: 50 }
  expect find_flaw("alder", [morning, other]) == :not_own_generator(1)
}

test "a generator's offers may touch, but not overlap" {
  rest = Offer { generator: "alder-gas", price: 70, from_hour: 12 }
  expect find_flaw("alder", [rest, morning]) is none
  expect find_flaw("alder", [Offer { ..rest, from_hour: 11 }, morning]) == :overlaps_earlier(1)
}
