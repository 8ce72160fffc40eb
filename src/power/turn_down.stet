// The reason for every instruction to turn down. A generator is turned down when it makes less than
// it did the hour before, or less than the merit order wanted from it.
import ./balance { Balance, Run }
import ./grid { Grid, Megawatts }
import ./sums

pub data TurnDown { mw: Int, reason: Reason, lines: List<Text>, explanation: Text }

pub table Reason | sentence: Str {
  breakdown      | "The generator broke down."
  tripped        | "A breakdown left its output with nowhere to go, so it was tripped."
  plan_ended     | "The plan doesn't offer it in this hour."
  cheaper_power  | "Cheaper power, or an equal offer that wins today's ties, took its place."
  lower_demand   | "There was less demand within its reach."
  less_relief    | "Less of its output was needed to relieve the lines."
  overload       | "Any more of its output would have overloaded a line."
}

fn TurnDown.new(mw: Int, reason: Reason, lines: [Text] = []) -> TurnDown {
  TurnDown { mw, reason, lines, explanation: reason.sentence }
}

// Whether the steps add up to all that the generator was turned down by, and each one is true.
pub spec fn explains(steps: [TurnDown], balance: Balance, rank: Int) -> Bool {
  run = balance.runs.get(rank) else return false
  steps.sum(step => step.mw) == max(max(run.unit.before.output(), run.scheduled) - run.output, 0)
    and steps.all_distinct(step => step.reason)
    and every step in steps { step.mw > 0 and step.is_true_of(balance, rank) }
}

// Whether the generator at `rank` had this cause in its hour, and enough of it for every megawatt.
pub spec fn TurnDown.is_true_of(self, balance: Balance, rank: Int) -> Bool {
  run = balance.runs.get(rank) else return false
  match @reason {
    :breakdown => run.unit.fault is some(:broken)
    :tripped => run.unit.is_tripped()
    :plan_ended => run.unit.offer is none
    :cheaper_power =>
      @mw <= balance.runs[..rank].sum(it => max(it.output - it.unit.before.output(), 0))
    :lower_demand =>
      @mw <= balance.runs.sum(it => it.unit.before.output()) - balance.supplies.sum(it => it.demand)
    :less_relief => @mw <= run.unit.relief_before - max(run.output - run.scheduled, 0)
    :overload => is_held_back(balance, rank)
  }
}

// Whether it could make more, and a dearer source could give way, but for the lines.
spec fn is_held_back(balance: Balance, rank: Int) -> Bool {
  (sources, taken) = (balance.island.sources, balance.dispatch.taken)
  0 <= rank < taken.size
    and taken[rank] < sources[rank].ceiling
    and any dearer in rank + 1..taken.size {
      taken[dearer] > sources[dearer].floor and balance.island.is_stuck(taken, dearer, rank)
    }
}

// The instructions to the generator at `rank` in the island's merit order.
pub fn explain(grid: Grid, balance: Balance, rank: Size) -> List<TurnDown> {
  require rank < balance.runs.size
  claim explains(result, balance, rank)

  run = balance.runs[rank]
  proof if run.scheduled > run.output { short_of_schedule(balance, rank) }
  var steps = why_unwanted(balance, rank)

  // The lines gave the rest to dearer power, or to a cut.
  held_back = max(run.scheduled - run.output, 0) + unwanted(run) - steps.sum(step => step.mw)
  if held_back > 0 {
    steps.push(TurnDown(held_back, :overload, grid.line_names(lines_holding_back(balance, rank))))
  }

  steps
}

// The part of its fall in output that the merit order asked for.
fn unwanted(run: Run) -> Megawatts {
  max(run.unit.before.output() - max(run.scheduled, run.output), 0)
}

// Whether the steps are true, and leave only what the lines explain.
spec fn explains_unwanted(steps: [TurnDown], balance: Balance, rank: Int) -> Bool {
  run = balance.runs.get(rank) else return false
  left = unwanted(run) - steps.sum(step => step.mw)
  (left == 0 or (left > 0 and is_held_back(balance, rank)))
    and steps.all_distinct(step => step.reason)
    and every step in steps {
      step.mw > 0 and step.reason is not :overload and step.is_true_of(balance, rank)
    }
}

fn why_unwanted(balance: Balance, rank: Size) -> List<TurnDown> {
  proved require rank < balance.runs.size
  claim explains_unwanted(result, balance, rank)

  mw = unwanted(balance.runs[rank])
  if mw == 0 { return [] }
  match balance.runs[rank].unit.status() {
    :broken => [TurnDown(mw, :breakdown)]
    :tripped => [TurnDown(mw, :tripped)]
    :stopping | :easing | :off => [TurnDown(mw, :plan_ended)]
    :warming => panic("a generator that's warming had no output to lose")
    :running => where_it_went(balance, rank)
  }
}

// Shares a fall among its causes. The generators ahead of this one have had their share of them.
fn where_it_went(balance: Balance, rank: Size) -> List<TurnDown> {
  proved require rank < balance.runs.size and balance.runs[rank].unit.status() is :running
  claim explains_unwanted(result, balance, rank)

  run = balance.runs[rank]
  ahead = balance.runs[..rank]
  demand_fall = max(balance.runs.sum(it => it.unit.before.output()) - balance.island.demand(), 0)
  cheaper_rise = ahead.sum(it => max(it.output - it.unit.before.output(), 0))
  spoken_for = ahead.sum(it => unwanted(it))
  relief_fall = if run.relief() > 0 { run.unit.relief_before - run.relief() } else { 0 }

  less_relief = relief_fall.clamp(0, unwanted(run))
  market = (demand_fall + cheaper_rise - spoken_for).clamp(0, unwanted(run) - less_relief)
  lower_demand = (demand_fall - spoken_for).clamp(0, market)
  proof if less_relief + market < unwanted(run) { share_went_to_dearer(balance, rank) }

  var steps = List<TurnDown>()
  if less_relief > 0 { steps.push(TurnDown(less_relief, :less_relief)) }
  if lower_demand > 0 { steps.push(TurnDown(lower_demand, :lower_demand)) }
  if market > lower_demand { steps.push(TurnDown(market - lower_demand, :cheaper_power)) }
  steps
}

// The lines that keep a generator from taking its place back from dearer sources that were raised.
fn lines_holding_back(balance: Balance, rank: Size) -> List<Size> {
  var lines = List<Size>()
  for other, taken in balance.dispatch.taken {
    if other <= rank or taken <= balance.dispatch.scheduled[other] { continue }
    lines += balance.island.lines_in_the_way(balance.dispatch.taken, from: other, to: rank)
  }

  lines
}

// If one list has more left after `at` than another, one of those items is larger.
proof fn made_up_later(a: [Int], b: [Int], at: Int) {
  require a.size == b.size, 0 <= at < a.size
  require a.sum() - a[..at].sum() - a[at] > b.sum() - b[..at].sum() - b[at]
  claim any later in at + 1..a.size { a[later] > b[later] }
}

proof fn short_of_schedule(balance: Balance, rank: Int) {
  require 0 <= rank < balance.runs.size, balance.runs[rank].output < balance.runs[rank].scheduled
  claim is_held_back(balance, rank)

  // The cheaper sources were scheduled at their ceilings, so it's a dearer one that made it up.
  made_up_later(balance.dispatch.taken, balance.dispatch.scheduled, rank)
}

proof fn share_went_to_dearer(balance: Balance, rank: Int) {
  require 0 <= rank < balance.runs.size
  require balance.runs[rank].unit.status() is :running
  require balance.runs[rank].output < balance.runs[rank].unit.before.output()
  require balance.runs[rank].unit.before.output() - balance.runs[rank].output
    > balance.runs.sum(it => it.unit.before.output())
      - balance.supplies.sum(it => it.demand)
      + balance.runs[..rank].sum(it => it.output - it.unit.before.output())
  claim is_held_back(balance, rank)

  before = balance.runs.map(it => Int(it.unit.before.output())) + balance.supplies.map(_ => 0)
  sums.sums_agree(balance.dispatch.taken[..rank], balance.runs[..rank], mw => mw, it => it.output)
  made_up_later(balance.dispatch.taken, before, rank)
}
