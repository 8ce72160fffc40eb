// What everyone in a league is told about an hour: the demand, the flows and any cuts.
import json { Json }
import ./balance { Balance }
import ./grid { Grid }
import ./hour { Hour }
import ./network { Branch }

pub data HourReport is Json {
  hour: Int,
  demand: Int,
  generated: Int,
  unserved: Int,
  broken: List<Text>,
  cuts: List<Cut>,
  towns: List<TownReport>,
  lines: List<LineReport>,
}

pub data TownReport { town: Text, demand: Int, unserved: Int }

// Flows are positive from the line's first town to its second. `scheduled_flow` is what it would
// have carried had the cheapest power been taken.
pub data LineReport { line: Text, state: LineState, limit: Int, flow: Flow, scheduled_flow: Flow }

pub type Flow = Decimal(1)
pub type LineState = normal | relieved | cut_demand | out

// Why some of the demand wasn't served.
pub data Cut { mw: Int, reason: CutReason, lines: List<Text> = [], explanation: Text }

pub type CutReason = shortage | overload

pub fn HourReport.new(grid: Grid, at: Int, done: Hour) -> HourReport {
  claim result.generated + result.unserved == result.demand

  var demand = 0, generated = 0, unserved = 0
  for island in done.islands {
    demand += island.supplies.sum(it => it.demand)
    generated += island.runs.sum(it => it.output)
    unserved += island.supplies.sum(it => it.unserved)
  }

  cuts = done.islands.flat_map(island => explain_cuts(grid, island))
  towns = done.islands
    .flat_map(island => island.supplies)
    .sorted_by(it => it.town)
    .map(it => TownReport {
      town: grid.towns[it.town].name,
      demand: it.demand,
      unserved: it.unserved,
    })

  lines = List.filled_by(grid.lines.size, position => report_line(grid, position, done, cuts))
  HourReport {
    hour: at,
    demand,
    generated,
    unserved,
    broken: done.conditions.broken,
    cuts,
    towns,
    lines,
  }
}

// What the merit order couldn't serve is a shortage, and the rest was cut for the lines.
fn explain_cuts(grid: Grid, balance: Balance) -> List<Cut> {
  shortage = balance.island.demand() - balance.runs.sum(it => it.scheduled)
  for_lines = balance.supplies.sum(it => it.unserved) - shortage

  var cuts = List<Cut>()
  if shortage > 0 {
    towns = balance.supplies.map(it => copy grid.towns[it.town].name).join(", ")
    explanation = "Too little generation was ready to supply {towns}."
    cuts.push(Cut { mw: shortage, reason: :shortage, explanation })
  }

  if for_lines > 0 {
    lines = grid.line_names(lines_behind_cuts(balance))
    explanation = "No shift of output could relieve the overload on {lines.join(" and ")}."
    cuts.push(Cut { mw: for_lines, reason: :overload, lines, explanation })
  }

  cuts
}

// The lines that keep a generator with power to spare from serving a town that's short.
fn lines_behind_cuts(balance: Balance) -> List<Size> {
  var lines = List<Size>()
  for to, run in balance.runs {
    if run.output == run.unit.window().ceiling { continue }
    for i, supply in balance.supplies {
      if supply.unserved == 0 { continue }
      from = balance.runs.size + i
      lines += balance.island.lines_in_the_way(balance.dispatch.taken, from, to)
    }
  }

  lines
}

fn report_line(grid: Grid, position: Size, done: Hour, cuts: [Cut]) -> LineReport {
  line = grid.lines[position]
  balance = done.island_of(grid.town_index(line.from))
  branch = balance.island.network.branches.first_where(it => it.line == position)
    else return LineReport {
      line: line.name,
      state: :out,
      limit: line.limit,
      flow: 0,
      scheduled_flow: 0,
    }

  wanted = balance.island.exports(balance.dispatch.scheduled)
  actual = balance.island.exports(balance.dispatch.taken)
  LineReport {
    line: line.name,
    state: if cuts.any(cut => cut.lines.has(line.name)) {
      :cut_demand
    } else if branch.is_overloaded(wanted) {
      :relieved
    } else {
      :normal
    },
    limit: line.limit,
    flow: rounded_flow(branch, actual),
    scheduled_flow: rounded_flow(branch, wanted),
  }
}

fn rounded_flow(branch: Branch, exports: [Int]) -> Flow {
  Flow.units(branch.scaled_flow(exports) * 10).div(branch.scale, :half_even)
}
