// Why an hour's islands share out the grid's towns and generators.
part of hour

proof fn each_once(units: [Unit], grid: Grid) {
  require units.size == grid.generators.size
  require every i, unit in units { unit.generator == grid.generators[i] }
  claim every generator in grid.generators { units.count(it => it.generator == generator) == 1 }
}

proof fn islands_cover(hour: Hour, grid: Grid, units: [Unit]) {
  require are_lined_up(units, grid, hour.conditions), hour.conditions.demand.size == grid.towns.size
  require hour.network.is_of(grid, hour.lines_out), hour.islands.size == hour.network.islands.size
  require every i, island in hour.islands {
    is_island_of(island, hour.network, hour.network.islands[i], hour.conditions)
      and has_units(island, units, hour.network.islands[i])
  }

  claim hour.covers(grid)
  claim hour.is_in_merit_order(grid)
  claim every it in hour.runs() {
    any unit in units { it.unit.stands_for(unit) }
  }

  prove every i, island in hour.islands {
    every it in island.runs {
      is_on(grid, it.unit) and any unit in units { it.unit.stands_for(unit) }
    }
      and every later in 0..island.runs.size, earlier in 0..later {
        is_ahead(
          island.runs[earlier].unit,
          island.runs[later].unit,
          grid,
          hour.conditions.reverses_ties,
        )
      }
  } by {
    island_keeps_units(island, units, hour.network.islands[i], grid, hour.conditions)
  }

  prove every generator in grid.generators {
    hour.runs().count(it => it.unit.generator == generator) == 1
  } by {
    if units.first_where(it => it.generator == generator) is some(unit) {
      runs_once(hour.islands, hour.network.islands, units, unit)
    }
  }
}

proof fn island_keeps_units(
  island: Balance,
  units: [Unit],
  towns: [Size],
  grid: Grid,
  conditions: Conditions,
) {
  require are_lined_up(units, grid, conditions), has_units(island, units, towns)
  claim every it in island.runs {
    is_on(grid, it.unit) and any unit in units { it.unit.stands_for(unit) }
  }

  claim every later in 0..island.runs.size, earlier in 0..later {
    is_ahead(island.runs[earlier].unit, island.runs[later].unit, grid, conditions.reverses_ties)
  }

  own = units.filter(unit => towns.has(unit.town))
  prove every later in 0..own.size, earlier in 0..later {
    is_ahead(own[earlier], own[later], grid, conditions.reverses_ties)
  }
}

// A unit has a run in each island that has its town, and just one has.
proof fn runs_once(islands: [Balance], groups: [List<Size>], units: [Unit], unit: Unit) {
  require units.has(unit), units.count(it => it.generator == unit.generator) == 1
  require times_listed(unit.town, groups) == 1
  require islands.size == groups.size,
    every i, island in islands { has_units(island, units, groups[i]) }
  claim islands.flat_map(it => it.runs).count(it => it.unit.generator == unit.generator) == 1

  prove every i, island in islands {
    island.runs.count(it => it.unit.generator == unit.generator)
      == groups[i].count(it => it == unit.town)
  } by {
    runs_in_own_island(island, groups[i], units, unit)
  }

  sums.count_of_parts(islands, it => it.runs, it => it.unit.generator == unit.generator)
  sums.sums_agree(
    islands,
    groups,
    island => island.runs.count(it => it.unit.generator == unit.generator),
    towns => towns.count(it => it == unit.town),
  )
}

proof fn runs_in_own_island(island: Balance, towns: [Size], units: [Unit], unit: Unit) {
  require units.has(unit), units.count(it => it.generator == unit.generator) == 1
  require has_units(island, units, towns)
  claim island.runs.count(it => it.unit.generator == unit.generator)
    == if towns.has(unit.town) { 1 } else { 0 }

  own = units.filter(it => towns.has(it.town))
  prove island.runs.count(it => it.unit.generator == unit.generator)
    == own.count(it => it.generator == unit.generator)
}
