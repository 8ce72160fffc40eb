test "the grid only names its own towns and stations" {
  towns = league_grid.towns.map(town => town.name)
  for line in league_grid.lines { expect towns.has(line.from) and towns.has(line.to) }
  for generator in league_grid.generators {
    expect towns.has(generator.town) and league_grid.stations.has(generator.station)
  }
}

test "no two pieces of equipment share a name" {
  names = league_grid.equipment()
  expect Set.of(names).size == names.size
}
