// The reason for every instruction to turn down. A generator is turned down when it makes less than
// it did the hour before, or less than the merit order wanted from it.
import ./balance { Balance }
import ./grid { Grid }

pub data TurnDown { mw: Int, reason: Reason, lines: List<Text>, explanation: Text }

pub table Reason | sentence: Str {
  breakdown      | "The generator broke down."
  tripped        | "A breakdown left its output with nowhere to go, so it was tripped."
  plan_ended     | "The plan doesn't offer it in this hour."
  cheaper_power  | "Cheaper power, or an equal offer that wins today's ties, took its place."
  lower_demand   | "There was less demand within its reach."
  less_relief    | "Less of its output was needed to relieve the lines."
  overload       | "Any more of its output would have overloaded a line."
}

fn TurnDown.new(mw: Int, reason: Reason, lines: [Text] = []) -> TurnDown {
  TurnDown { mw, reason, lines, explanation: reason.sentence }
}

// Whether the steps add up to all that the generator was turned down by, and each one is true.
pub spec fn explains(steps: [TurnDown], balance: Balance, rank: Int) -> Bool {
  run = balance.runs.get(rank) else return false
  steps.sum(step => step.mw) == max(max(run.unit.before.output(), run.scheduled) - run.output, 0)
    and steps.all_distinct(step => step.reason)
    and every step in steps { step.mw > 0 and step.is_true_of(balance, rank) }
}

// Whether the generator at `rank` had this cause in its hour, and enough of it for every megawatt.
pub spec fn TurnDown.is_true_of(self, balance: Balance, rank: Int) -> Bool {
  run = balance.runs.get(rank) else return false
  match @reason {
    :breakdown => run.unit.fault is some(:broken)
    :tripped => run.unit.is_tripped()
    :plan_ended => run.unit.offer is none
    :cheaper_power =>
      @mw <= balance.runs[..rank].sum(it => max(it.output - it.unit.before.output(), 0))
    :lower_demand =>
      @mw <= balance.runs.sum(it => it.unit.before.output()) - balance.supplies.sum(it => it.demand)
    :less_relief => @mw <= run.unit.relief_before - max(run.output - run.scheduled, 0)
    :overload => is_held_back(balance, rank)
  }
}

// Whether it could make more, and a dearer source could give way, but for the lines.
spec fn is_held_back(balance: Balance, rank: Int) -> Bool {
  (sources, taken) = (balance.island.sources, balance.dispatch.taken)
  0 <= rank < taken.size
    and taken[rank] < sources[rank].ceiling
    and any dearer in rank + 1..taken.size {
      taken[dearer] > sources[dearer].floor and balance.island.is_stuck(taken, dearer, rank)
    }
}

// The instructions to the generator at `rank` in the island's merit order.
pub fn explain(grid: Grid, balance: Balance, rank: Size) -> List<TurnDown> {
  require rank < balance.runs.size
  claim explains(result, balance, rank)

  run = balance.runs[rank]
  proof if run.scheduled > run.output { short_of_schedule(balance, rank) }
  var steps = List<TurnDown>(), held_back = max(run.scheduled - run.output, 0)
  unwanted = run.unit.before.output() - max(run.scheduled, run.output)
  if unwanted > 0 {
    reason = why_unwanted(balance, rank)
    if reason is :overload { held_back += unwanted } else { steps.push(TurnDown(unwanted, reason)) }
  }

  if held_back > 0 {
    steps.push(TurnDown(held_back, :overload, grid.line_names(lines_holding_back(balance, rank))))
  }

  steps
}

fn why_unwanted(balance: Balance, rank: Size) -> Reason {
  proved require rank < balance.runs.size
    and balance.runs[rank].output < balance.runs[rank].unit.before.output()
  claim TurnDown(1, result).is_true_of(balance, rank)

  match balance.runs[rank].unit.status() {
    :broken => :breakdown
    :tripped => :tripped
    :stopping | :easing | :off => :plan_ended
    :warming => panic("a generator that's warming had no output to lose")
    :running => where_it_went(balance, rank)
  }
}

// If demand fell and cheaper power rose, the larger of the two is given as the reason. If neither
// did, and it isn't that less relief is needed, the lines gave its share to dearer power or a cut.
fn where_it_went(balance: Balance, rank: Size) -> Reason {
  proved require rank < balance.runs.size
    and balance.runs[rank].output < balance.runs[rank].unit.before.output()
  proved require balance.runs[rank].unit.status() is :running
  claim TurnDown(1, result).is_true_of(balance, rank)

  demand_fall = balance.runs.sum(it => it.unit.before.output()) - balance.island.demand()
  cheaper_rise = balance.runs[..rank].sum(it => max(it.output - it.unit.before.output(), 0))
  is_market_still = max(demand_fall, cheaper_rise) == 0
  run = balance.runs[rank]
  if run.relief() < run.unit.relief_before and (run.relief() > 0 or is_market_still) {
    return :less_relief
  }

  if is_market_still {
    proof share_went_to_dearer(balance, rank)
    return :overload
  }

  if cheaper_rise > demand_fall { :cheaper_power } else { :lower_demand }
}

// The lines that keep a generator from taking its place back from those that were raised instead.
fn lines_holding_back(balance: Balance, rank: Size) -> List<Size> {
  var lines = List<Size>()
  for other, taken in balance.dispatch.taken {
    if taken <= balance.dispatch.scheduled[other] { continue }
    lines += balance.island.lines_in_the_way(balance.dispatch.taken, from: other, to: rank)
  }

  lines
}

// If two lists have the same total, and one is short at `at` and never ahead before that, it makes
// up for that later.
proof fn made_up_later(a: [Int], b: [Int], at: Int) {
  require a.size == b.size, 0 <= at < a.size, a.sum() >= b.sum(), a[at] < b[at]
  require every i in 0..at { a[i] <= b[i] }
  claim any later in at + 1..a.size { a[later] > b[later] }
}

proof fn short_of_schedule(balance: Balance, rank: Int) {
  require 0 <= rank < balance.runs.size, balance.runs[rank].output < balance.runs[rank].scheduled
  claim is_held_back(balance, rank)

  made_up_later(balance.dispatch.taken, balance.dispatch.scheduled, rank)
}

proof fn share_went_to_dearer(balance: Balance, rank: Int) {
  require 0 <= rank < balance.runs.size
  require balance.runs[rank].unit.status() is :running
  require balance.runs[rank].output < balance.runs[rank].unit.before.output()
  require every ahead in balance.runs[..rank] { ahead.output <= ahead.unit.before.output() }
  require balance.supplies.sum(it => it.demand) >= balance.runs.sum(it => it.unit.before.output())
  claim is_held_back(balance, rank)

  before = balance.runs.map(it => Int(it.unit.before.output())) + balance.supplies.map(_ => 0)
  made_up_later(balance.dispatch.taken, before, rank)
}
