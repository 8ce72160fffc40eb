// Audits drawn days as a player could, from the grid, the plans, and the reports and statements
// alone. None of this calls the simulation's own helpers, or a slip in one would be in both.
import ./power/day { Day }
import ./power/grid { Generator, Grid }
import ./power/hour { GridState }
import ./power/report { HourReport }
import ./power/samples { random_play }
import ./power/statement { Entry }
import ./power/totals { Totaled }
import ./power/turn_down { Reason, TurnDown }
import ./results { run_day }

// All that's published about one hour. The entries are in the order of the grid's generators.
data Seen { grid: Grid, day: Day, report: HourReport, entries: List<Entry> }

// Every hour of a few days, in order, starting from a cold grid.
fn published(seed: u64) -> List<Seen> {
  (grid, days) = random_play(seed)
  var state = GridState.cold(grid), hours = List<Seen>()
  for today in days {
    results = run_day(grid, today, edit state)
    expect results.hours.map(it => it.hour) == List.filled_by(24, at => at)
    expect results.statements.sum(it => it.entries.size) == 24 * grid.generators.size
    for report in results.hours {
      entries = grid.generators.map(generator => {
        own = results.statements.first_where(it => it.station == generator.station)
          else panic("each station has a statement")
        copy own.entries.first_where(
          it => it.hour == report.hour and it.generator == generator.name
        ) else panic("each generator has an entry for each hour")
      })

      hours.push(Seen { grid, day: today, report, entries })
    }
  }

  hours
}

fn Seen.town_at(self, name: Str) -> Size {
  @report.towns.find_where(it => it.town == name) else panic("each town is reported")
}

// Each town's generation, as the statements pay for it, less the demand that was served there.
fn Seen.exports(self) -> List<F64> {
  var exports = @report.towns.map(it => F64(it.unserved - it.demand))
  for i, generator in @grid.generators {
    exports[@town_at(generator.town)] += F64(@entries[i].output)
  }

  exports
}

// The flow on each line, found by taking the towns out one at a time, as in a star-mesh transform.
fn Seen.flows(self, take exports: List<F64>) -> List<F64> {
  size = exports.size
  var links = List.filled(size, List.filled(size, 0.0))
  for i, line in @grid.lines {
    if @report.lines[i].state is :out { continue }
    links[@town_at(line.from)][@town_at(line.to)] += F64(line.susceptance)
    links[@town_at(line.to)][@town_at(line.from)] += F64(line.susceptance)
  }

  var left = exports
  for town in reverse 0..size {
    total = links[town][..town].sum()
    if total == 0.0 {
      expect left[town].abs() < 1e-6  // It's the last of its island, which has to balance.
      continue
    }

    for a in 0..town {
      left[a] += left[town] * links[town][a] / total
      for b in 0..town { links[a][b] += links[town][a] * links[town][b] / total }
    }
  }

  var angles = List<F64>()
  for town in 0..size {
    total = links[town][..town].sum()
    pull = List.filled_by(town, other => links[town][other] * angles[other]).sum()
    angles.push(if total == 0.0 { 0.0 } else { (left[town] + pull) / total })
  }

  List.filled_by(@grid.lines.size, i => {
    line = @grid.lines[i]
    drop = angles[@town_at(line.from)] - angles[@town_at(line.to)]
    if @report.lines[i].state is :out { 0.0 } else { F64(line.susceptance) * drop }
  })
}

test "what the statements pay for, plus what's unserved, is each town's real demand" (seed: u64) {
  for Seen { grid, day, report, entries } in published(seed) {
    expect report.towns.map(it => it.town) == grid.towns.map(it => it.name)
    expect report.towns.map(it => it.demand) == day.demand[report.hour].map(mw => Int(mw))
    expect report.towns.all(it => 0 <= it.unserved <= it.demand)
    expect report.demand == report.towns.sum(it => it.demand)
    expect report.unserved == report.towns.sum(it => it.unserved)
    expect report.generated == entries.sum(it => it.output)
    expect report.generated + report.unserved == report.demand
  }
}

test "the reported flows are those that the statements' outputs cause, within limits" (seed: u64) {
  for seen in published(seed) {
    expect seen.report.lines.map(it => (it.line, it.limit))
      == seen.grid.lines.map(it => (it.name, Int(it.limit)))
    for i, flow in seen.flows(seen.exports()) {
      reported = seen.report.lines[i]
      expect (F64(reported.flow.units) / 10.0 - flow).abs() < 0.05 + 1e-6
      expect flow.abs() < F64(reported.limit) + 1e-6
    }
  }
}

test "a line is reported as relieved just when the schedule would have overloaded it" (seed: u64) {
  for seen in published(seed) {
    // The reports don't say which towns a shortage would have cut, but for the lines.
    if seen.report.cuts.any(cut => cut.reason is :shortage) { continue }

    var wanted = seen.report.towns.map(it => F64(-it.demand))
    for i, generator in seen.grid.generators {
      wanted[seen.town_at(generator.town)] += F64(seen.entries[i].scheduled)
    }

    for i, flow in seen.flows(wanted) {
      reported = seen.report.lines[i]
      expect (F64(reported.scheduled_flow.units) / 10.0 - flow).abs() < 0.05 + 1e-6
      expect reported.state is :cut_demand
        or (reported.state is :relieved) == (flow.abs() > F64(reported.limit) + 1e-6)
    }
  }
}

test "what's broken is what the trainer broke, and only such a line goes out" (seed: u64) {
  var was_out = List<Text>()
  for Seen { grid, day, report, entries } in published(seed) {
    for name in grid.equipment() {
      is_due = day.breakdowns.any(
        it => it.equipment == name and it.from_hour <= report.hour < it.until_hour
      )
      expect report.broken.has(name) == is_due
    }

    expect entries.all(it => (it.status is :broken) == report.broken.has(it.generator))
    for line in report.lines {
      is_out = line.state is :out
      expect is_out == report.broken.has(line.line) or (is_out and was_out.has(line.line))
    }

    was_out = report.lines.filter(it => it.state is :out).map(it => it.line)
  }
}

// The towns that the lines in service join to a generator.
fn Seen.towns_near(self, generator: Size) -> Set<Text> {
  var towns = Set.of([copy @grid.generators[generator].town])
  for _ in @grid.towns {
    for i, line in @grid.lines {
      if @report.lines[i].state is not :out and (towns.has(line.from) or towns.has(line.to)) {
        towns.extend([line.from, line.to])
      }
    }
  }

  towns
}

// The generators in those towns, by position, and the towns' demand.
fn Seen.reach(self, generator: Size) -> (List<Size>, Int) {
  towns = @towns_near(generator)
  all = List.filled_by(@entries.size, i => Size(i))
  demand = @report.towns.filter(it => towns.has(it.town)).sum(it => it.demand)
  (all.filter(i => towns.has(@grid.generators[i].town)), demand)
}

// Generators are taken from the lowest of these to the highest.
fn Seen.merit(self, generator: Size) -> (Int, Int) {
  price = @entries[generator].offer else @grid.generators[generator].fuel_cost
  (price, if @day.number % 2 == 1 { generator } else { -generator })
}

// How much a generator made beyond its schedule, for the sake of the lines.
fn relief(entry: Entry) -> Int { max(entry.output - entry.scheduled, 0) }

// The lines that a generator would overload by taking a megawatt from a dearer one, or from a cut.
fn lines_against(generator: Size, last: Seen, now: Seen) -> Set<Text> {
  near = now.towns_near(generator)
  dearer = now.reach(generator).0
    .filter(
      i => now.merit(i) > now.merit(generator) and now.entries[i].output > last.floor_after(i)
    )
    .map(i => copy now.grid.generators[i].town)
  cut = now.report.towns.filter(it => it.unserved > 0 and near.has(it.town)).map(it => it.town)

  var lines = Set<Text>()
  for town in Set.of(dearer + cut) {
    var exports = now.exports()
    exports[now.town_at(now.grid.generators[generator].town)] += 1.0
    exports[now.town_at(town)] -= 1.0
    for i, flow in now.flows(exports) {
      if flow.abs() > F64(now.grid.lines[i].limit) + 1e-9 { lines.add(now.grid.lines[i].name) }
    }
  }

  lines
}

fn is_true(step: TurnDown, generator: Size, last: Seen, now: Seen) -> Bool {
  entry = now.entries[generator]
  (neighbors, demand) = now.reach(generator)
  match step.reason {
    :breakdown => now.report.broken.has(entry.generator) and entry.output == 0
    :tripped => entry.status is :tripped and entry.output == 0
    :plan_ended => entry.offer is none
    :lower_demand => demand < neighbors.sum(i => last.entries[i].output)
    :cheaper_power => neighbors.any(
      i => now.merit(i) < now.merit(generator) and now.entries[i].output > last.entries[i].output
    )
    :less_relief => relief(entry) < relief(last.entries[generator])
    :overload =>
      not step.lines.is_empty() and lines_against(generator, last, now).has_all(Set.of(step.lines))
  }
}

test "every megawatt that's turned down has a reason, which is true of its hour" (seed: u64) {
  check_reasons(seed)
}

test "an overload doesn't name a line that only keeps it from displacing cheaper power" {
  check_reasons(299_230_126_608_858_525)
}

fn check_reasons(seed: u64) {
  hours = published(seed)
  for at in 1..hours.size {
    (last, now) = (hours[at - 1], hours[at])
    for i, entry in now.entries {
      wanted = max(last.entries[i].output, entry.scheduled)
      expect entry.turn_downs.sum(it => it.mw) == max(wanted - entry.output, 0)
      for step in entry.turn_downs { expect is_true(step, i, last, now) }
    }
  }
}

fn told(entry: Entry, reason: Reason) -> Int {
  entry.turn_downs.filter(it => it.reason == reason).sum(it => it.mw)
}

test "even over all the generators, no cause is given for more than its own size" (seed: u64) {
  hours = published(seed)
  for at in 1..hours.size {
    (last, now) = (hours[at - 1], hours[at])
    for i, entry in now.entries {
      if entry.turn_downs.is_empty() { continue }
      expect told(entry, :less_relief) <= max(relief(last.entries[i]) - relief(entry), 0)

      (neighbors, demand) = now.reach(i)
      expect neighbors.sum(j => told(now.entries[j], :lower_demand))
        <= max(neighbors.sum(j => last.entries[j].output) - demand, 0)

      ahead = neighbors.filter(j => now.merit(j) < now.merit(i))
      expect told(entry, :cheaper_power) + ahead.sum(j => told(now.entries[j], :cheaper_power))
        <= ahead.sum(j => max(now.entries[j].output - last.entries[j].output, 0))
    }
  }
}

test "from one entry to the next, even over midnight, a generator keeps to its limits" (seed: u64) {
  hours = published(seed)
  for i, generator in hours[0].grid.generators {
    var last = 0, hours_heated = 0
    for seen in hours {
      Entry { output, status, .. } = seen.entries[i]
      if status is :broken | :tripped {
        expect output == 0
      } else {
        expect (output - last).abs() <= generator.ramp and 0 <= output <= generator.capacity
        expect output == 0 or hours_heated >= generator.warm_up_hours
      }

      hours_heated = if is_heated(seen.entries[i]) { hours_heated + 1 } else { 0 }
      last = output
    }
  }
}

// The least that a generator could have made in the hour after `last`.
fn Seen.floor_after(self, generator: Size) -> Int {
  max(@entries[generator].output - @grid.generators[generator].ramp, 0)
}

// The least that a generator could have made in this hour, and the most.
fn limits_of(generator: Size, last: Seen, now: Seen) -> (Int, Int) {
  Generator { ramp, capacity, .. } = now.grid.generators[generator]
  (before, entry) = (last.entries[generator].output, now.entries[generator])
  match entry.status {
    :running => (last.floor_after(generator), min(before + ramp, capacity))
    :easing => (last.floor_after(generator), before * 4 / 5)
    else => (entry.output, entry.output)
  }
}

// A change to some towns' exports, and what it does to the demand that's cut and to the cost.
data Shift { mw: Int = 0, cut: Int = 0, cost: Int = 0 }

// The change if a town exported `more` MW than it did, taking its cheapest power first.
fn shift_in(town: Size, more: Int, last: Seen, now: Seen) -> Shift? {
  place = now.report.towns[town]
  own = List
    .filled_by(now.entries.size, i => Size(i))
    .filter(i => now.grid.generators[i].town == place.town)
  var left = more + place.unserved + own.sum(i => now.entries[i].output - limits_of(i, last, now).0)
  var cost = 0
  for i in own.sorted_by(i => now.merit(i)) {
    (least, most) = limits_of(i, last, now)
    extra = left.clamp(0, most - least)
    cost += (least + extra - now.entries[i].output) * now.merit(i).0
    left -= extra
  }

  if not (0 <= left <= place.demand) { return none }
  Shift { mw: more, cut: left - place.unserved, cost }
}

// Whether `total`, with one of the options of each town that's left, would keep to every limit,
// serve as much and cost less. `exports` already has the shifts that make up `total`.
fn Seen.can_save(self, left: [(Size, List<Shift>)], total: Shift, edit exports: List<F64>) -> Bool {
  (town, options) = left.first() else {
    if total.mw != 0 or total.cut > 0 or total.cost >= 0 { return false }
    flows = @flows(exports)
    return List
      .filled_by(flows.size, i => flows[i].abs() - F64(@grid.lines[i].limit))
      .all(excess => excess < 1e-9)
  }

  for it in options {
    exports[town] += F64(it.mw)
    sum = Shift { mw: total.mw + it.mw, cut: total.cut + it.cut, cost: total.cost + it.cost }
    if @can_save(left[1..], sum, edit exports) { return true }
    exports[town] -= F64(it.mw)
  }

  false
}

test "no shift of a few megawatts in each town would serve as much for less" (seed: u64) {
  hours = published(seed)
  for at in 1..hours.size {
    (last, now) = (hours[at - 1], hours[at])
    if now.entries.all(it => it.output == it.scheduled) { continue }

    for island in Set.of(List.filled_by(now.entries.size, i => now.towns_near(i).keys().sorted())) {
      options = island.map(name => {
        town = now.town_at(name)
        (town, [-2, -1, 0, 1, 2].filter_map(mw => shift_in(town, mw, last, now)))
      })

      var exports = now.exports()
      expect not now.can_save(options, Shift {}, edit exports)
    }
  }
}

fn has_new_breakdown_near(generator: Size, last: Seen, now: Seen) -> Bool {
  towns = last.towns_near(generator).union(now.towns_near(generator))
  near = now.grid.lines.filter(it => towns.has(it.from) or towns.has(it.to)).map(it => it.name)
    + now.grid.generators.filter(it => towns.has(it.town)).map(it => it.name)
  near.any(name => now.report.broken.has(name) and not last.report.broken.has(name))
}

// Whether a generator could plainly have stayed on, with the others and the cuts making way for it
// in proportion to the room that each had.
fn had_room(generator: Size, last: Seen, now: Seen) -> Bool {
  towns = now.towns_near(generator)
  var room = now.report.towns.map(it => if towns.has(it.town) { it.unserved } else { 0 })
  for i in now.reach(generator).0 {
    room[now.town_at(now.grid.generators[i].town)] += max(
      now.entries[i].output - last.floor_after(i),
      0,
    )
  }

  floor = last.floor_after(generator)
  if room.sum() < floor { return false }

  var exports = now.exports()
  exports[now.town_at(now.grid.generators[generator].town)] += F64(floor)
  for town, mw in room { exports[town] -= F64(mw * floor) / F64(room.sum()) }
  flows = now.flows(exports)

  // Whole megawatts may need a little more of a line than these fractions do.
  List.filled_by(flows.size, i => flows[i].abs() + 1.0 < F64(now.grid.lines[i].limit)).all(it => it)
}

test "a generator only trips if a new breakdown near it leaves it no room" (seed: u64) {
  hours = published(seed)
  for at in 1..hours.size {
    (last, now) = (hours[at - 1], hours[at])
    for i, entry in now.entries {
      if entry.status is not :tripped { continue }
      expect last.floor_after(i) > 0
      expect has_new_breakdown_near(i, last, now)
      expect not had_room(i, last, now)
    }
  }
}

fn is_heated(entry: Entry) -> Bool { entry.status is :running | :warming or entry.output > 0 }

// A generator's pay for each megawatt, as NOTES.md gives it.
fn rate_due(generator: Size, last: Seen, now: Seen) -> Int {
  chosen = now.reach(generator).0.filter(i => now.entries[i].output > last.floor_after(i))
  asked = now.merit(generator).0
  if chosen.has(generator) { return asked }

  going = chosen.map(i => now.merit(i).0).max()
  min(asked, going else now.grid.generators[generator].fuel_cost)
}

test "each entry has its plan's price, and is paid and charged by the rules" (seed: u64) {
  hours = published(seed)
  for at, now in hours {
    for i, entry in now.entries {
      generator = now.grid.generators[i]
      offer = now.day.offers.first_where(
        it => it.generator == generator.name and it.from_hour <= entry.hour < it.until_hour
      )
      expect entry.offer == offer?.price
      expect entry.revenue == entry.output * entry.rate
      expect entry.fuel_cost == entry.output * generator.fuel_cost
      if at > 0 and entry.output > 0 { expect entry.rate == rate_due(i, hours[at - 1], now) }

      is_start = at == 0 or not is_heated(hours[at - 1].entries[i])
      heating = Int(generator.hourly_cost) + if is_start { generator.start_cost } else { 0 }
      expect entry.heating_cost == if is_heated(entry) { heating } else { 0 }
    }
  }
}

test "a statement's totals are its entries', with a start each time that heating began" (
  seed: u64,
) {
  (grid, days) = random_play(seed)
  var state = GridState.cold(grid), heated = Set<Text>()
  for statement in days.flat_map(today => run_day(grid, today, edit state).statements) {
    // Each entry is taken off its generator's totals, which should leave nothing.
    var left = Totaled(grid, statement).totals
    expect left.map(it => it.generator)
      == statement.entries.filter(it => it.hour == 0).map(it => it.generator)
    expect left.sum(it => it.earnings) == statement.earnings
    expect left.all(it => it.earnings == it.revenue - it.costs)
    expect left.all(it => it.turned_down.all((_, mw) => mw > 0))

    for entry in statement.entries {
      edit own = left.first_where(it => it.generator == entry.generator) else panic("it has totals")
      own.output -= entry.output
      own.revenue -= entry.revenue
      own.costs -= entry.fuel_cost + entry.heating_cost
      for step in entry.turn_downs { own.turned_down[step.reason.name] -= step.mw }

      if not is_heated(entry) {
        _ = heated.swap_remove(entry.generator)
      } else if not heated.has(entry.generator) {
        heated.add(entry.generator)

        // On a drawn grid a start can be free, and then it isn't paid for.
        own.starts -= grid.generators.count(it => it.name == entry.generator and it.start_cost > 0)
      }
    }

    for own in left {
      expect (own.output, own.starts, own.revenue, own.costs) == (0, 0, 0, 0)
      expect own.turned_down.all((_, mw) => mw == 0)
    }
  }
}
