// The reason for every instruction to turn down. A generator is turned down when it makes less than
// it did the hour before, or less than the merit order wanted from it.
import ./balance { Balance }
import ./grid { Grid }

pub data TurnDown { mw: Int, reason: Reason, lines: List<Text>, explanation: Text }

pub table Reason | sentence: Str {
  breakdown      | "The generator broke down."
  tripped        | "A breakdown left its output with nowhere to go, so it was tripped."
  plan_ended     | "The plan doesn't offer it in this hour."
  cheaper_power  | "Cheaper power, or an equal offer that wins today's ties, took its place."
  lower_demand   | "There was less demand within its reach."
  less_relief    | "Less of its output was needed to relieve the lines."
  overload       | "Any more of its output would have overloaded a line."
}

fn TurnDown.new(mw: Int, reason: Reason, lines: [Text] = []) -> TurnDown {
  TurnDown { mw, reason, lines, explanation: reason.sentence }
}

// The instructions to the generator at `rank` in the island's merit order.
pub fn explain(grid: Grid, balance: Balance, rank: Size) -> List<TurnDown> {
  require rank < balance.runs.size
  spec it = balance.runs[rank]
  claim result.sum(step => step.mw)
    == max(max(it.unit.before.output(), it.scheduled) - it.output, 0)
  claim every step in result { step.mw > 0 }

  run = balance.runs[rank]
  var steps = List<TurnDown>(), held_back = max(run.scheduled - run.output, 0)
  unwanted = run.unit.before.output() - max(run.scheduled, run.output)
  if unwanted > 0 {
    reason = why_unwanted(balance, rank)
    if reason is :overload { held_back += unwanted } else { steps.push(TurnDown(unwanted, reason)) }
  }

  if held_back > 0 {
    steps.push(TurnDown(held_back, :overload, grid.line_names(lines_holding_back(balance, rank))))
  }

  steps
}

fn why_unwanted(balance: Balance, rank: Size) -> Reason {
  match balance.runs[rank].unit.status() {
    :broken => :breakdown
    :tripped => :tripped
    :stopping | :easing | :off => :plan_ended
    :warming => panic("a generator that's warming had no output to lose")
    :running => where_it_went(balance, rank)
  }
}

// If demand fell and cheaper power rose, the larger of the two is given as the reason. If neither
// did, and it isn't that less relief is needed, the lines gave its share to dearer power or a cut.
fn where_it_went(balance: Balance, rank: Size) -> Reason {
  demand_fall = balance.runs.sum(it => it.unit.before.output()) - balance.island.demand()
  cheaper_rise = balance.runs[..rank].sum(it => max(it.output - it.unit.before.output(), 0))
  is_market_still = max(demand_fall, cheaper_rise) == 0
  run = balance.runs[rank]
  if run.relief() < run.unit.relief_before and (run.relief() > 0 or is_market_still) {
    return :less_relief
  }

  if is_market_still { return :overload }
  if cheaper_rise > demand_fall { :cheaper_power } else { :lower_demand }
}

// The lines that keep a generator from taking its place back from those that were raised instead.
fn lines_holding_back(balance: Balance, rank: Size) -> List<Size> {
  var lines = List<Size>()
  for other, taken in balance.dispatch.taken {
    if taken <= balance.dispatch.scheduled[other] { continue }
    lines += balance.island.lines_in_the_way(balance.dispatch.taken, from: other, to: rank)
  }

  lines
}
