// What everyone in a league is told about an hour: the demand, the flows and any cuts.
part proofs/report

import json { Json }
import ./balance { Balance, Supply, generated_in, served_in }
import ./grid { Grid, Megawatts }
import ./hour { Hour }
import ./network { Branch, Network, times_listed }
import ./sums

pub data HourReport is Json {
  hour: Int,
  demand: Int,
  generated: Int,
  unserved: Int,
  broken: List<Text>,
  cuts: List<Cut>,
  towns: List<TownReport>,
  lines: List<LineReport>,
}

pub data TownReport { town: Text, demand: Int, unserved: Int }

// Flows are positive from the line's first town to its second. `scheduled_flow` is what it would
// have carried had the cheapest power been taken.
pub data LineReport { line: Text, state: LineState, limit: Int, flow: Flow, scheduled_flow: Flow }

pub type Flow = Decimal(1)
pub type LineState = normal | relieved | cut_demand | out

// Why some of the demand wasn't served.
pub data Cut { mw: Int, reason: CutReason, lines: List<Text> = [], explanation: Text }

pub type CutReason = shortage | overload

// Whether it shows each town's real demand, and the outputs and what's unserved add up to that.
pub spec fn HourReport.balances(self, grid: Grid, demand: [Megawatts], outputs: [Int]) -> Bool {
  @towns.size == grid.towns.size == demand.size
    and every i, it in @towns {
      it.town == grid.towns[i].name and it.demand == demand[i] and 0 <= it.unserved <= it.demand
    }
    and @demand == demand.sum()
    and @unserved == @towns.sum(it => it.unserved)
    and @generated == outputs.sum()
    and @generated + @unserved == @demand
}

// Whether it shows each of the grid's lines, within that line's limit.
pub spec fn HourReport.keeps_line_limits(self, grid: Grid) -> Bool {
  @lines.size == grid.lines.size and every i, line in grid.lines {
    @lines[i].line == line.name
      and @lines[i].limit == line.limit
      and -10 * line.limit <= @lines[i].flow.units <= 10 * line.limit
  }
}

// Whether each line in service shows, to the nearest tenth, the flow that the outputs and the
// demand served in its island put on it.
pub spec fn HourReport.has_flows(self, grid: Grid, network: Network, outputs: [Int]) -> Bool {
  @lines.size == grid.lines.size and every i, line in @lines {
    shows_flow(line, i, grid, network, exports(grid, @towns, outputs))
  }
}

spec fn shows_flow(
  shown: LineReport,
  line: Int,
  grid: Grid,
  network: Network,
  exports: [Int],
) -> Bool {
  if not network.branches.any(it => it.line == line) {
    return shown.state is :out and shown.flow.units == 0
  }

  shown.state is not :out and any branch in network.branches, island in network.islands {
    branch.line == line
      and any town in island { grid.towns.get(town)?.name == grid.lines.get(line)?.from }
      and is_nearest(shown.flow, branch.exact_flow(only_in(island, exports)), branch.scale)
  }
}

spec fn is_nearest(flow: Flow, scaled: Int, scale: Int) -> Bool {
  -scale <= 2 * (flow.units * scale - 10 * scaled) <= scale
}

// Each town's generation, less the demand that was served there.
spec fn exports(grid: Grid, towns: [TownReport], outputs: [Int]) -> [Int] {
  towns.map(it => output_in(it.town, grid, outputs) - (it.demand - it.unserved))
}

spec fn output_in(town: Text, grid: Grid, outputs: [Int]) -> Int {
  range_list(0, grid.generators.size)
    .sum(i => if grid.generators[i].town == town { outputs.get(i) else 0 } else { 0 })
}

spec fn only_in(island: [Size], exports: [Int]) -> [Int] {
  range_list(0, exports.size)
    .map(town => if island.any(it => it == town) { exports[town] } else { 0 })
}

pub fn HourReport.new(grid: Grid, at: Int, done: Hour) -> HourReport {
  proved require done.covers(grid)
  claim result.hour == at and result.broken == done.conditions.broken
  claim result.balances(grid, done.conditions.demand, done.outputs(grid))
  claim result.keeps_line_limits(grid)
  claim result.has_flows(grid, done.network, done.outputs(grid))
  claim result.cuts.sum(cut => cut.mw) == result.unserved

  var demand = 0, generated = 0, unserved = 0, cuts = List<Cut>()
  for i, island in done.islands {
    invariant demand == done.islands[..i].sum(part => part.supplies.sum(it => it.demand))
    invariant unserved == done.islands[..i].sum(part => part.supplies.sum(it => it.unserved))

    // Each island balances and explains its own cuts, so their totals do too.
    invariant generated + unserved == demand and cuts.sum(cut => cut.mw) == unserved

    demand += island.supplies.sum(it => it.demand)
    generated += island.runs.sum(it => it.output)
    unserved += island.supplies.sum(it => it.unserved)
    cuts += explain_cuts(grid, island)
  }

  towns = List.filled_by(grid.towns.size, town => report_town(grid, town, done))
  proof towns_add_up(done, grid, towns)
  proof outputs_add_up(done, grid)
  proof islands_export(done, grid, towns)

  lines = List.filled_by(grid.lines.size, position => report_line(grid, position, done, cuts))
  HourReport {
    hour: at,
    demand,
    generated,
    unserved,
    broken: done.conditions.broken,
    cuts,
    towns,
    lines,
  }
}

fn report_town(grid: Grid, town: Size, done: Hour) -> TownReport {
  claim shows_town(result, town, grid, done)

  Supply { demand, unserved, .. } = done.supply_of(town)
  TownReport { town: grid.towns[town].name, demand, unserved }
}

// What the merit order couldn't serve is a shortage, and the rest was cut for the lines.
fn explain_cuts(grid: Grid, balance: Balance) -> List<Cut> {
  claim result.sum(cut => cut.mw) == balance.supplies.sum(it => it.unserved)

  proof shortage_is_cut(balance)
  shortage = balance.island.demand() - balance.runs.sum(it => it.scheduled)
  for_lines = balance.supplies.sum(it => it.unserved) - shortage

  var cuts = List<Cut>()
  if shortage > 0 {
    towns = balance.supplies.map(it => copy grid.towns[it.town].name).join(", ")
    explanation = "Too little generation was ready to supply {towns}."
    cuts.push(Cut { mw: shortage, reason: :shortage, explanation })
  }

  if for_lines > 0 {
    lines = grid.line_names(balance.island.lines_behind_cut(balance.dispatch.taken))
    explanation = "No shift of output could relieve the overload on {lines.join(" and ")}."
    cuts.push(Cut { mw: for_lines, reason: :overload, lines, explanation })
  }

  cuts
}

fn report_line(grid: Grid, position: Size, done: Hour, cuts: [Cut]) -> LineReport {
  proved require done.covers(grid)
  claim position < grid.lines.size
    and result.line == grid.lines[position].name
    and result.limit == grid.lines[position].limit
  claim -10 * result.limit <= result.flow.units <= 10 * result.limit
  claim shows_island_flow(result, position, grid, done)

  line = grid.lines[position]
  balance = done.island_of(grid.town_index(line.from))
  branch = balance.island.network.branches.first_where(it => it.line == position)
    else return LineReport {
      line: line.name,
      state: :out,
      limit: line.limit,
      flow: 0,
      scheduled_flow: 0,
    }

  wanted = balance.island.exports(balance.dispatch.scheduled)
  actual = balance.island.exports(balance.dispatch.taken)
  LineReport {
    line: line.name,
    state: if cuts.any(cut => cut.lines.has(line.name)) {
      :cut_demand
    } else if branch.is_overloaded(wanted) {
      :relieved
    } else {
      :normal
    },
    limit: line.limit,
    flow: rounded_flow(branch, actual),
    scheduled_flow: rounded_flow(branch, wanted),
  }
}

fn rounded_flow(branch: Branch, exports: [Int]) -> Flow {
  claim is_nearest(result, branch.exact_flow(exports), branch.scale)
  claim if -branch.limit * branch.scale
      <= branch.exact_flow(exports)
      <= branch.limit * branch.scale {
    -10 * branch.limit <= result.units <= 10 * branch.limit
  }

  Flow.units(branch.scaled_flow(exports) * 10).div(branch.scale, :half_even)
}
