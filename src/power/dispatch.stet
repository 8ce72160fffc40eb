// Dispatching one island for one hour: take the cheap power first, and then shift output until no
// line is overloaded. This file has what's proved of a dispatch, all in exact arithmetic. A search
// in floating point proposes the shift, in relief.stet, and blame.stet finds the lines to name.
part blame, relief

import ./grid { Megawatts }
import ./lattice
import ./merit { Source, is_cheapest_first, meets }
import ./network { Network }
import ./simplex { Bounds, Constraint, Variable, dot, tolerance }

pub data Island { sources: List<Source>, loads: List<Load>, network: Network }
pub data Load { town: Size, demand: Megawatts }

pub fn Island.demand(self) -> Int { @loads.sum(load => load.demand) }

pub spec fn Island.is_met_by(self, amounts: [Int]) -> Bool {
  meets(@sources, @loads.sum(load => load.demand), amounts)
}

pub spec fn Island.exact_exports(self, amounts: [Int]) -> [Int] {
  range_list(0, @network.town_count)
    .map(town => taken_in(town, @sources, amounts) - demand_in(town, @loads))
}

pub spec fn taken_in(town: Int, sources: [Source], amounts: [Int]) -> Int {
  last = sources.last() else return 0
  here = if last.town == town { amounts.get(sources.size - 1) else 0 } else { 0 }
  taken_in(town, sources[..sources.size - 1], amounts) + here
}

pub spec fn demand_in(town: Int, loads: [Load]) -> Int {
  loads.sum(load => if load.town == town { load.demand } else { 0 })
}

pub spec fn Island.can_carry(self, amounts: [Int]) -> Bool {
  @network.can_carry(@exact_exports(amounts))
}

// Whether moving a megawatt from any source to a cheaper one would break a limit of either, or of a
// line.
pub spec fn Island.wastes_nothing(self, amounts: [Int]) -> Bool {
  amounts.size == @sources.size and every dearer in 0..amounts.size, cheaper in 0..dearer {
    @is_stuck(amounts, dearer, cheaper)
  }
}

pub spec fn Island.is_stuck(self, amounts: [Int], from: Int, to: Int) -> Bool {
  0 <= to < from < amounts.size == @sources.size
    and (amounts[from] == @sources[from].floor
      or amounts[to] == @sources[to].ceiling
      or not @can_carry(
        amounts.with_item_at(from, amounts[from] - 1).with_item_at(to, amounts[to] + 1)
      ))
}

// What the merit order wanted from each source, and what's taken once the lines have had their say.
pub data Dispatch { scheduled: List<Int>, taken: List<Int> }

// Returns none if the generators' floors leave no safe way to balance the island.
pub fn Island.dispatch(self) -> Dispatch? {
  claim if result is some(it) { @is_met_by(it.scheduled) }
  claim if result is some(it) { is_cheapest_first(@sources, it.scheduled) }
  claim if result is some(it) { @is_met_by(it.taken) and @can_carry(it.taken) }
  claim if result is some(it) { @wastes_nothing(it.taken) }
  claim if result is some(it) and @can_carry(it.scheduled) { it.taken == it.scheduled }

  scheduled = try merit.schedule(@sources, @demand())
  if @is_safe(scheduled) { return Dispatch { taken: scheduled, scheduled } }
  Dispatch { scheduled, taken: try @relieve() }
}

// Shifts output until no line is overloaded, in three passes:
// 1. `fit_by_margins` quickly finds safe amounts, though it may find none, or dear ones.
// 2. `search` looks for the cheapest, and keeps the first pass's unless it finds better.
// 3. `use_spare_room` makes any move of one megawatt that's still a saving. The search may run out
//    of tries, and nothing is proved of its floating point, so only this pass makes it certain that
//    nothing is wasted. Telling a generator of an `overload` relies on that.
fn Island.relieve(self) -> List<Int>? {
  claim if result is some(amounts) { @is_met_by(amounts) and @can_carry(amounts) }
  claim if result is some(amounts) { @wastes_nothing(amounts) }

  rough = @fit_by_margins()
  cheapest = try @search(rough)
  @use_spare_room(cheapest)
}

// Each town's generation less its consumption, when `amounts` are taken from the sources.
pub fn Island.exports(self, amounts: [Int]) -> List<Int> {
  claim result == @exact_exports(amounts)

  var exports = List.filled(@network.town_count, 0)
  for load in @loads { exports[load.town] -= load.demand }

  for done, source in @sources {
    invariant every town, mw in exports {
      mw == taken_in(town, @sources[..done], amounts) - demand_in(town, @loads)
    }

    exports[source.town] += amounts[done]
  }

  exports
}

pub fn Island.is_safe(self, amounts: [Int]) -> Bool {
  claim result == @can_carry(amounts)

  exports = @exports(amounts)
  not @network.branches.any(branch => branch.is_overloaded(exports))
}

// Moves megawatts back from dearer sources to cheaper ones, until any such move would overload a
// line. So whoever is still held back can be told which line is in their way.
fn Island.use_spare_room(self, take start: List<Int>) -> List<Int> {
  proved require @is_met_by(start), @can_carry(start)
  claim @is_met_by(result) and @can_carry(result) and @wastes_nothing(result)

  var amounts = start
  while @cheaper_neighbor(amounts) is some(better) { amounts = better }

  amounts
}

fn Island.cheaper_neighbor(self, amounts: [Int]) -> List<Int>? {
  proved require @is_met_by(amounts)
  claim if result is some(moved) { @is_met_by(moved) and @can_carry(moved) }
  claim if result is none { @wastes_nothing(amounts) }

  for dearer in reverse 0..@sources.size {
    if amounts[dearer] == @sources[dearer].floor { continue }
    for cheaper in 0..dearer {
      invariant every to in 0..cheaper { @is_stuck(amounts, dearer, to) }

      if amounts[cheaper] == @sources[cheaper].ceiling { continue }
      moved = with_one_moved(amounts, from: dearer, to: cheaper)
      if @is_safe(moved) { return moved }
    }
  }

  none
}

fn with_one_moved(amounts: [Int], from: Size, to: Size) -> List<Int> {
  var moved = copy amounts
  moved[from] -= 1
  moved[to] += 1
  moved
}
