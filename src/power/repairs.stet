// Deciding which repaired lines return. Switching one back in changes every flow, so it waits if
// the cheapest generator that this makes a difference to would trip.
part of hour

// Runs the hour without the `broken` lines, and without any repaired ones that have to wait.
fn run_with_repairs(
  grid: Grid,
  before: GridState,
  broken: [Size],
  units: [Unit],
  conditions: Conditions,
) -> Hour {
  proved require are_lined_up(units, grid, conditions), conditions.demand.size == grid.towns.size
  claim result.is_run_with(grid, before, units, conditions)

  // A sound line is only out if that keeps a generator on, ahead of any that it trips.
  claim every line in result.lines_out {
    broken.has(line)
      or result.keeps_cheaper_than(
        run_without(grid, before, result.lines_out.filter(it => it != line), units, conditions),
        units,
      )
  }

  repaired = before.lines_out.filter(line => not broken.has(line))
  all_in = run_without(grid, before, broken, units, conditions)
  if all_in.trips() == 0 or repaired.is_empty() { return all_in }

  // One line can make room for another, so each time that one comes back, the rest are tried again.
  var hour = run_without(grid, before, broken + repaired, units, conditions)
  while hour.with_one_returned(grid, before, broken, units, conditions) is some(next) {
    hour = next
  }

  // Lines that would each have to wait may still return together. This comes last, or one line's
  // benefit could cover for another that trips a generator needlessly.
  if all_in.trips_cheaper_than(hour, units) { hour } else { all_in }
}

// The same hour with the first of its repaired lines that needn't wait, or none if they all must.
fn Hour.with_one_returned(
  self,
  grid: Grid,
  before: GridState,
  broken: [Size],
  units: [Unit],
  conditions: Conditions,
) -> Hour? {
  proved require are_lined_up(units, grid, conditions), conditions.demand.size == grid.towns.size
  claim if result is some(next) { next.is_run_with(grid, before, units, conditions) }
  claim if result is none {
    every line in @lines_out {
      broken.has(line)
        or @keeps_cheaper_than(
          run_without(grid, before, @lines_out.filter(it => it != line), units, conditions),
          units,
        )
    }
  }

  for line in @lines_out {
    if broken.has(line) { continue }
    trial = run_without(grid, before, @lines_out.filter(it => it != line), units, conditions)
    if not trial.trips_cheaper_than(self, units) { return trial }
  }

  none
}

// Whether the first of `units` that only one of the two hours trips is tripped by this one.
fn Hour.trips_cheaper_than(self, other: Hour, units: [Unit]) -> Bool {
  claim result == other.keeps_cheaper_than(self, units)

  for unit in units {
    is_tripped = @run_of(unit.generator).unit.fault == :tripped
    if is_tripped != (other.run_of(unit.generator).unit.fault == :tripped) { return is_tripped }
  }

  false
}

// Whether the first of `units` that only one of the two hours trips is one that this hour keeps.
spec fn Hour.keeps_cheaper_than(self, other: Hour, units: [Unit]) -> Bool {
  any at, unit in units {
    not @has_tripped(unit)
      and other.has_tripped(unit)
      and every ahead in units[..at] { @has_tripped(ahead) == other.has_tripped(ahead) }
  }
}

spec fn Hour.has_tripped(self, unit: Unit) -> Bool { @run_of(unit.generator).unit.is_tripped() }
