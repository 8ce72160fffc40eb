// Why the islands' totals and flows are also those of the grid's towns and generators.
part of report

spec fn shows_town(shown: TownReport, town: Int, grid: Grid, done: Hour) -> Bool {
  0 <= town < grid.towns.size
    and shown.town == grid.towns[town].name
    and any it in done.supplies() {
      it.town == town and it.demand == shown.demand and it.unserved == shown.unserved
    }
}

spec fn show_towns(towns: [TownReport], grid: Grid, done: Hour) -> Bool {
  towns.size == grid.towns.size and every i, it in towns { shows_town(it, i, grid, done) }
}

// `shows_flow`, in terms of an island's own exports.
spec fn shows_island_flow(shown: LineReport, line: Int, grid: Grid, done: Hour) -> Bool {
  if not done.network.branches.any(it => it.line == line) {
    return shown.state is :out and shown.flow.units == 0
  }

  shown.state is not :out and any branch in done.network.branches, island in done.islands {
    branch.line == line
      and any it in island.supplies { grid.towns.get(it.town)?.name == grid.lines.get(line)?.from }
      and is_nearest(shown.flow, branch.exact_flow(island.exports()), branch.scale)
  }
}

proof fn supplied_once(done: Hour, grid: Grid, town: Int) {
  require done.covers(grid), 0 <= town < grid.towns.size
  claim done.supplies().count(it => it.town == town) == 1

  sums.count_of_parts(done.islands, it => it.supplies, it => it.town == town)
  sums.sums_agree(
    done.islands,
    done.network.islands,
    island => island.supplies.count(it => it.town == town),
    towns => towns.count(it => it == town),
  )
}

// A town's report has the figures of the only supply that it has.
proof fn shows_its_supply(done: Hour, grid: Grid, town: Int, shown: TownReport) {
  require done.covers(grid), shows_town(shown, town, grid, done)
  claim shown.demand == done.conditions.demand[town] and 0 <= shown.unserved <= shown.demand
  claim shown.demand == done.supplies().sum(it => if it.town == town { it.demand } else { 0 })
  claim shown.unserved == done.supplies().sum(it => if it.town == town { it.unserved } else { 0 })
  claim shown.demand - shown.unserved == served_in(town, done.supplies())

  supplied_once(done, grid, town)
  if done.supplies().first_where(
    it => it.town == town and it.demand == shown.demand and it.unserved == shown.unserved
  ) is some(supply) {
    sums.only_one(done.supplies(), supply, it => it.town == town, it => it.demand)
  }
}

proof fn towns_add_up(done: Hour, grid: Grid, towns: [TownReport]) {
  require done.covers(grid), show_towns(towns, grid, done)
  claim every i, it in towns {
    it.demand == done.conditions.demand[i] and 0 <= it.unserved <= it.demand
  }

  claim done.conditions.demand.sum() == done.islands.sum(part => part.supplies.sum(it => it.demand))
  claim towns.sum(it => it.unserved)
    == done.islands.sum(part => part.supplies.sum(it => it.unserved))

  supplies = done.supplies()
  prove every town, shown in towns {
    shown.demand == done.conditions.demand[town]
      and 0 <= shown.unserved <= shown.demand
      and shown.demand == supplies.sum(it => if it.town == town { it.demand } else { 0 })
      and shown.unserved == supplies.sum(it => if it.town == town { it.unserved } else { 0 })
  } by {
    shows_its_supply(done, grid, town, shown)
  }

  sums.sum_by_position(supplies, done.conditions.demand, it => it.town, it => it.demand, mw => mw)
  sums.sum_by_position(supplies, towns, it => it.town, it => it.unserved, it => it.unserved)
  sums.sum_of_parts(done.islands, it => it.supplies, it => it.demand)
  sums.sum_of_parts(done.islands, it => it.supplies, it => it.unserved)
}

proof fn outputs_add_up(done: Hour, grid: Grid) {
  require done.covers(grid)
  claim done.outputs(grid).sum() == done.islands.sum(part => part.runs.sum(it => it.output))

  prove every it in done.runs() {
    grid.generators.count(generator => it.unit.generator == generator) == 1
  } by {
    sums.listed_once(grid.generators, it.unit.generator)
  }

  sums.sum_by_group(
    done.runs(),
    grid.generators,
    (it, generator) => it.unit.generator == generator,
    it => it.output,
  )
  sums.sum_of_parts(done.islands, it => it.runs, it => it.output)
}

proof fn generated_in_town(done: Hour, grid: Grid, town: Int) {
  require done.covers(grid), 0 <= town < grid.towns.size
  claim output_in(grid.towns[town].name, grid, done.outputs(grid))
    == generated_in(town, done.runs())

  name = grid.towns[town].name
  runs = done.runs()
  prove every it in runs {
    grid.generators.has(it.unit.generator)
      and (it.unit.town == town) == (it.unit.generator.town == name)
  }

  sums.sum_by_group(
    runs,
    grid.generators,
    (it, generator) => it.unit.generator == generator,
    it => if it.unit.town == town { it.output } else { 0 },
  )

  sums.sums_agree(
    range_list(0, grid.generators.size),
    grid.generators,
    i => if grid.generators.get(i)?.town == name { done.outputs(grid).get(i) else 0 } else { 0 },
    generator => runs.sum(it => if it.unit.generator == generator {
      if it.unit.town == town { it.output } else { 0 }
    } else {
      0
    }),
  )
}

// All that a town generates and is served is in its own island.
proof fn in_own_island(done: Hour, grid: Grid, at: Int, town: Int) {
  require done.covers(grid), 0 <= at < done.islands.size, 0 <= town < grid.towns.size
  claim generated_in(town, done.islands[at].runs) - served_in(town, done.islands[at].supplies)
    == if done.network.islands[at].any(it => it == town) {
      generated_in(town, done.runs()) - served_in(town, done.supplies())
    } else {
      0
    }

  groups = done.network.islands
  prove every i, island in done.islands {
    groups[i].any(it => it == town)
      or (generated_in(town, island.runs) == 0 and served_in(town, island.supplies) == 0)
  }

  if groups[at].any(it => it == town) {
    prove times_listed(town, groups) == 1
    sums.all_at(groups, at, towns => towns.count(it => it == town))
    prove every i, towns in groups { i == at or not towns.any(it => it == town) }
    sums.only_at(done.islands, at, island => generated_in(town, island.runs))
    sums.only_at(done.islands, at, island => served_in(town, island.supplies))
    sums.sum_of_parts(
      done.islands,
      it => it.runs,
      it => if it.unit.town == town { it.output } else { 0 },
    )
    sums.sum_of_parts(
      done.islands,
      it => it.supplies,
      it => if it.town == town { it.demand - it.unserved } else { 0 },
    )
  }
}

proof fn islands_export(done: Hour, grid: Grid, towns: [TownReport]) {
  require done.covers(grid), show_towns(towns, grid, done)
  claim every i, island in done.islands {
    island.exports() == only_in(done.network.islands[i], exports(grid, towns, done.outputs(grid)))
  } by {
    prove every town, shown in towns {
      island.exports()[town]
        == only_in(done.network.islands[i], exports(grid, towns, done.outputs(grid)))[town]
    } by {
      in_own_island(done, grid, i, town)
      generated_in_town(done, grid, town)
      shows_its_supply(done, grid, town, shown)
    }
  }
}

// The schedule only cuts demand once every generator is at its most, so the dispatch cuts no less.
proof fn shortage_is_cut(balance: Balance) {
  claim 0
    <= balance.supplies.sum(it => it.demand) - balance.runs.sum(it => it.scheduled)
    <= balance.supplies.sum(it => it.unserved)

  (scheduled, count) = (balance.dispatch.scheduled, balance.runs.size)
  sums.sums_agree(scheduled[..count], balance.runs, mw => mw, it => it.scheduled)
}
