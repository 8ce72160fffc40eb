// Why what's proved of each hour also holds of the statements' entries.
part of results

spec fn has_statements(results: Results, grid: Grid, hours: [Hour]) -> Bool {
  results.statements.size == grid.stations.size and every i, it in results.statements {
    it.station == grid.stations[i] and it.is_of(grid, hours)
  }
}

proof fn entered_once(results: Results, grid: Grid, hours: [Hour], generator: Generator, at: Int) {
  require has_statements(results, grid, hours), grid.generators.has(generator), 0 <= at < hours.size
  claim results.entries().count(it => it.is_for(generator, at)) == 1

  sums.count_of_parts(results.statements, it => it.entries, it => it.is_for(generator, at))
  if grid.stations.find(generator.station) is some(own) {
    sums.only_at(
      results.statements,
      own,
      statement => statement.entries.count(it => it.is_for(generator, at)),
    )
  }
}

proof fn records_its_run(
  results: Results,
  grid: Grid,
  hours: [Hour],
  generator: Generator,
  entry: Entry,
) {
  require has_statements(results, grid, hours), every done in hours { done.covers(grid) }
  require grid.generators.has(generator),
    results.entries().has(entry),
    entry.generator == generator.name
  claim 0 <= entry.hour < hours.size
  claim any run in hours[entry.hour].runs() {
    run.unit.generator == generator and entry.records(run)
  }

  prove 0 <= entry.hour < hours.size and entry.is_from(hours[entry.hour])
  prove any run in hours[entry.hour].runs() { entry.records(run) }
  prove every run in hours[entry.hour].runs() { grid.generators.has(run.unit.generator) }
}

proof fn pays_for_output(
  results: Results,
  grid: Grid,
  hours: [Hour],
  generator: Generator,
  at: Int,
) {
  require has_statements(results, grid, hours), every done in hours { done.covers(grid) }
  require grid.generators.has(generator), 0 <= at < hours.size
  claim results.entries().sum(it => if it.is_for(generator, at) { it.output } else { 0 })
    == hours[at].output_of(generator)

  entered_once(results, grid, hours, generator, at)
  if results.entries().first_where(it => it.is_for(generator, at)) is some(entry) {
    sums.only_one(results.entries(), entry, it => it.is_for(generator, at), it => it.output)
    records_its_run(results, grid, hours, generator, entry)
    if hours[at].runs().first_where(it => it.unit.generator == generator and entry.records(it))
        is some(run) {
      sums.only_one(hours[at].runs(), run, it => it.unit.generator == generator, it => it.output)
    }
  }
}

proof fn pays_for_outputs(results: Results, grid: Grid, hours: [Hour], at: Int) {
  require has_statements(results, grid, hours), every done in hours { done.covers(grid) }
  require 0 <= at < hours.size
  claim results.outputs(grid, at) == hours[at].outputs(grid)

  prove every i, generator in grid.generators {
    results.outputs(grid, at)[i] == hours[at].outputs(grid)[i]
  } by {
    pays_for_output(results, grid, hours, generator, at)
  }
}

proof fn run_is_step(
  entry: Entry,
  run: Run,
  grid: Grid,
  today: Day,
  done: Hour,
  after: GridState,
  i: Int,
) {
  require 0 <= i < grid.generators.size, run.unit.generator == grid.generators[i]
  require done.runs().has(run), entry.records(run)
  require done.is_run_on(grid),
    today.sets(grid, entry.hour, done.conditions),
    done.ends_in(grid, after)
  claim i < done.before.machines.size and i < after.machines.size
  claim is_step(entry, grid.generators[i], today, done.before.machines[i], after.machines[i])

  // The run began in the hour's first state, and left the generator in the next one.
  prove done.before.machines.get(i) == run.unit.before and run.leaves(after.machines[i])
  prove if run.unit.is_tripped() { today.breaks(done.conditions.broken[0], entry.hour) }
}

// One generator's state as each hour begins, and as the last one ends.
spec fn history(hours: [Hour], to: GridState, i: Int) -> [Machine] {
  hours.map(done => done.before.machines.get(i) else Machine.cold)
    + [to.machines.get(i) else Machine.cold]
}

proof fn follows_history(
  results: Results,
  grid: Grid,
  today: Day,
  from: GridState,
  hours: [Hour],
  to: GridState,
  i: Int,
) {
  require has_statements(results, grid, hours), today.leads(grid, from, hours, to)
  require 0 <= i < grid.generators.size
  claim results.follows(history(hours, to, i), grid.generators[i], today)

  (generator, states) = (grid.generators[i], history(hours, to, i))
  prove every at in 0..hours.size {
    results.entries().count(it => it.is_for(generator, at)) == 1
  } by {
    entered_once(results, grid, hours, generator, at)
  }

  prove every at in 0..hours.size, entry in results.entries() {
    if entry.is_for(generator, at) { is_step(entry, generator, today, states[at], states[at + 1]) }
  } by {
    records_its_run(results, grid, hours, generator, entry)
    if hours[at].runs().first_where(it => it.unit.generator == generator and entry.records(it))
        is some(run) {
      run_is_step(
        entry,
        run,
        grid,
        today,
        hours[at],
        if at + 1 < hours.size { hours[at + 1].before } else { to },
        i,
      )
    }
  }
}

proof fn entries_keep_limits(
  results: Results,
  grid: Grid,
  today: Day,
  from: GridState,
  hours: [Hour],
  to: GridState,
) {
  require has_statements(results, grid, hours), today.leads(grid, from, hours, to)
  require hours.size == hours_per_day
  claim results.keeps_limits(grid, today, from, to)

  prove every i, generator in grid.generators {
    any states: List<Machine> {
      states.size == hours_per_day + 1
        and from.machines.get(i) == states[0]
        and to.machines.get(i) == states[hours_per_day]
        and results.follows(states, generator, today)
    }
  } by {
    follows_history(results, grid, today, from, hours, to, i)
    prove hours[0].runs().count(it => it.unit.generator == generator) == 1
  }
}
