// Dispatching one island for one hour: take the cheap power first, and then shift output until no
// line is overloaded. A solver in floating point proposes the shift, and exact arithmetic decides.
import ./grid { Megawatts }
import ./lattice
import ./merit { Source, is_cheapest_first, meets }
import ./network { Network }
import ./simplex { Bounds, Constraint, Variable, tolerance }

pub data Island { sources: List<Source>, loads: List<Load>, network: Network }
pub data Load { town: Size, demand: Megawatts }

pub fn Island.demand(self) -> Int { @loads.sum(load => load.demand) }

pub spec fn Island.is_met_by(self, amounts: [Int]) -> Bool {
  meets(@sources, @loads.sum(load => load.demand), amounts)
}

pub spec fn Island.exact_exports(self, amounts: [Int]) -> [Int] {
  range_list(0, @network.town_count)
    .map(town => taken_in(town, @sources, amounts) - demand_in(town, @loads))
}

pub spec fn taken_in(town: Int, sources: [Source], amounts: [Int]) -> Int {
  last = sources.last() else return 0
  here = if last.town == town { amounts.get(sources.size - 1) else 0 } else { 0 }
  taken_in(town, sources[..sources.size - 1], amounts) + here
}

pub spec fn demand_in(town: Int, loads: [Load]) -> Int {
  loads.sum(load => if load.town == town { load.demand } else { 0 })
}

pub spec fn Island.can_carry(self, amounts: [Int]) -> Bool {
  @network.can_carry(@exact_exports(amounts))
}

// Whether moving a megawatt from any source to a cheaper one would break a limit of either, or of a
// line.
pub spec fn Island.wastes_nothing(self, amounts: [Int]) -> Bool {
  amounts.size == @sources.size and every dearer in 0..amounts.size, cheaper in 0..dearer {
    @is_stuck(amounts, dearer, cheaper)
  }
}

pub spec fn Island.is_stuck(self, amounts: [Int], from: Int, to: Int) -> Bool {
  0 <= to < from < amounts.size == @sources.size
    and (amounts[from] == @sources[from].floor
      or amounts[to] == @sources[to].ceiling
      or not @can_carry(
        amounts.with_item_at(from, amounts[from] - 1).with_item_at(to, amounts[to] + 1)
      ))
}

// What the merit order wanted from each source, and what's taken once the lines have had their say.
pub data Dispatch { scheduled: List<Int>, taken: List<Int> }

// Returns none if the generators' floors leave no safe way to balance the island.
pub fn Island.dispatch(self) -> Dispatch? {
  claim if result is some(it) { @is_met_by(it.scheduled) }
  claim if result is some(it) { is_cheapest_first(@sources, it.scheduled) }
  claim if result is some(it) { @is_met_by(it.taken) and @can_carry(it.taken) }
  claim if result is some(it) { @wastes_nothing(it.taken) }
  claim if result is some(it) and @can_carry(it.scheduled) { it.taken == it.scheduled }

  scheduled = try merit.schedule(@sources, @demand())
  if @is_safe(scheduled) { return Dispatch { taken: scheduled, scheduled } }
  Dispatch { scheduled, taken: @use_spare_room(try @relieve()) }
}

// Each town's generation less its consumption, when `amounts` are taken from the sources.
pub fn Island.exports(self, amounts: [Int]) -> List<Int> {
  claim result == @exact_exports(amounts)

  var exports = List.filled(@network.town_count, 0)
  for load in @loads { exports[load.town] -= load.demand }

  for done, source in @sources {
    invariant every town, mw in exports {
      mw == taken_in(town, @sources[..done], amounts) - demand_in(town, @loads)
    }

    exports[source.town] += amounts[done]
  }

  exports
}

pub fn Island.is_safe(self, amounts: [Int]) -> Bool {
  claim result == @can_carry(amounts)

  exports = @exports(amounts)
  not @network.branches.any(branch => branch.is_overloaded(exports))
}

// Other writers wait while a day is run. README.md says how seldom this is too few.
const max_tries = 500

// Some of the amounts that are left to search. None of them costs less than `least`.
data Region { limits: List<Constraint>, least: F64 }

// Finds the whole amounts that overload no line, cut least, and then cost least, by branch and
// bound. If the solver's answer gives a fraction for a sum that has to be whole, it's asked again
// with that sum held below the fraction, and then above.
fn Island.relieve(self) -> List<Int>? {
  claim if result is some(amounts) { @is_met_by(amounts) and @can_carry(amounts) }

  var best = @fit_by_margins()
  lines = @constraints(@network.branches.map(it => F64(it.unusable_room()) / F64(it.scale)))
  sums = try @sums_to_branch_on(lines, gap: if best is none { F64.infinity() } else { usual_gap })
  var untried: List<Region> = [Region { limits: sums + lines, least: 0.0 }]
  for _ in 0..max_tries {
    cheapest = untried.find_min_by(it => it.least) else break
    if not @would_beat(untried[cheapest].least, best) { break }

    // Until some answer is safe, look widely. The cheap regions could use up every try.
    limits = untried.remove(if best is none { 0 } else { cheapest }).limits
    fractions = @cheapest_fractions(limits) else continue
    amounts = @round(fractions)
    if @is_safe(amounts) and @would_beat(@cost_of(amounts.map(mw => F64(mw))), best) {
      best = amounts
    }

    totals = sums.map(it => it.sum_at(fractions))
    at = totals.find_where(total => (total - total.round()).abs() > tolerance) else continue
    var below = Region { limits, least: @cost_of(fractions) }
    var above = copy below
    below.limits[at].bounds.high = totals[at].floor()
    above.limits[at].bounds.low = totals[at].ceil()
    untried.push(below)
    untried.push(above)
  }

  best
}

fn Island.would_beat(self, cost: F64, best: List<Int>?) -> Bool {
  amounts = best else return true
  cost < @cost_of(amounts.map(mw => F64(mw))) - tie_break / 2.0
}

// Whole megawatts tend to cost about this many crowns more than fractions would.
const usual_gap = 20.0

// Sums that are all whole just when the cut and each town's total are, and that vary little among
// the answers within `gap` of the cheapest. Returns none if not even fractions keep to the `lines`.
fn Island.sums_to_branch_on(self, lines: [Constraint], gap: F64) -> List<Constraint>? {
  edges = try simplex.edges(@variables(), lines, budget: gap)
  towns = Set.of(@sources.map(it => it.town)).map(town => @total_of(it => it.town == town).weights)
  [@total_of(it => it.is_cut())] + lattice.narrowest_sums(towns, edges).map(it => Constraint(it))
}

// A safe answer for the search to beat, in case it runs out of tries. Rounding the solver's answer
// can put a full line just over its limit, so such a line is given a margin, which grows until the
// rounding fits in it.
fn Island.fit_by_margins(self) -> List<Int>? {
  claim if result is some(amounts) { @is_met_by(amounts) and @can_carry(amounts) }

  var margins = @no_margins()
  loop {
    amounts = @round(try @cheapest_fractions(@constraints(margins)))
    if @is_safe(amounts) { return amounts }

    exports = @exports(amounts)
    for i, branch in @network.branches {
      if branch.is_overloaded(exports) { margins[i] += margin_step }
    }
  }
}

fn Island.no_margins(self) -> List<F64> { List.filled(@network.branches.size, 0.0) }

const margin_step = 0.125

// What's taken from some of the sources together.
fn Island.total_of(self, is_counted: fn(Source) -> Bool) -> Constraint {
  Constraint(@sources.map(it => if is_counted(it) { 1.0 } else { 0.0 }))
}

// Added to a price for each place down the merit order, so that the solver keeps to it in a tie.
const tie_break = 1e-4

fn Island.variables(self) -> List<Variable> {
  List.filled_by(@sources.size, i => Variable {
    cost: F64(@sources[i].price) + F64(i) * tie_break,
    bounds: bounds_of(@sources[i]),
  })
}

fn Island.cost_of(self, amounts: [F64]) -> F64 {
  Constraint(@variables().map(it => it.cost)).sum_at(amounts)
}

fn Island.cheapest_fractions(self, constraints: [Constraint]) -> List<F64>? {
  simplex.minimize(@variables(), constraints)
}

fn bounds_of(source: Source) -> Bounds {
  Bounds { low: F64(source.floor), high: F64(source.ceiling) }
}

// The amounts add up to the demand, and every line is under its limit by its margin.
fn Island.constraints(self, margins: [F64]) -> List<Constraint> {
  demand = F64(@demand())
  var constraints: List<Constraint> = [
    Constraint { weights: @sources.map(_ => 1.0), bounds: Bounds { low: demand, high: demand } },
  ]

  loads_alone = @exports(List.filled(@sources.size, 0))
  for i, branch in @network.branches {
    scale = F64(branch.scale)
    center = -F64(branch.scaled_flow(loads_alone)) / scale
    room = F64(branch.limit) - margins[i]
    constraints.push(Constraint {
      weights: @sources.map(source => F64(branch.shares[source.town]) / scale),
      bounds: Bounds { low: center - room, high: center + room },
    })
  }

  constraints
}

// Rounds the cheapest fractions up and the rest down, so that they still add up to the demand.
fn Island.round(self, fractions: [F64]) -> List<Int> {
  claim @is_met_by(result)

  narrowed = List.filled_by(@sources.size, i => narrow(@sources[i], fractions[i]))
  merit.schedule(narrowed, @demand()) else panic("the fractions add up to the demand")
}

// The same source, limited to the whole numbers on either side of `amount`.
fn narrow(source: Source, amount: F64) -> Source {
  claim source.floor <= result.floor and result.ceiling <= source.ceiling

  Source {
    ..source,
    floor: (amount + tolerance).floor().to_int(source.floor, source.ceiling)
      else panic("the solver keeps a source above its floor"),
    ceiling: (amount - tolerance).ceil().to_int(source.floor, source.ceiling)
      else panic("the solver keeps a source below its ceiling"),
  }
}

// Moves megawatts back from dearer sources to cheaper ones, until any such move would overload a
// line. So whoever is still held back can be told which line is in their way.
fn Island.use_spare_room(self, take start: List<Int>) -> List<Int> {
  proved require @is_met_by(start), @can_carry(start)
  claim @is_met_by(result) and @can_carry(result) and @wastes_nothing(result)

  var amounts = start
  while @cheaper_neighbor(amounts) is some(better) { amounts = better }

  amounts
}

fn Island.cheaper_neighbor(self, amounts: [Int]) -> List<Int>? {
  proved require @is_met_by(amounts)
  claim if result is some(moved) { @is_met_by(moved) and @can_carry(moved) }
  claim if result is none { @wastes_nothing(amounts) }

  for dearer in reverse 0..@sources.size {
    if amounts[dearer] == @sources[dearer].floor { continue }
    for cheaper in 0..dearer {
      invariant every to in 0..cheaper { @is_stuck(amounts, dearer, to) }

      if amounts[cheaper] == @sources[cheaper].ceiling { continue }
      moved = with_one_moved(amounts, from: dearer, to: cheaper)
      if @is_safe(moved) { return moved }
    }
  }

  none
}

// The lines that would be overloaded if one megawatt were moved from one source to another.
pub fn Island.lines_in_the_way(self, amounts: [Int], from: Size, to: Size) -> List<Size> {
  exports = @exports(with_one_moved(amounts, from, to))
  @network.branches.filter(branch => branch.is_overloaded(exports)).map(branch => branch.line)
}

fn with_one_moved(amounts: [Int], from: Size, to: Size) -> List<Int> {
  var moved = copy amounts
  moved[from] -= 1
  moved[to] += 1
  moved
}

// The full lines that force demand to be cut. Others are only full because power is cheap behind
// them, and as much would be cut if they had no limits.
pub fn Island.lines_behind_cut(self, amounts: [Int]) -> List<Size> {
  exports = @exports(amounts)
  full = @network.branches.filter(branch => branch.is_full(exports)).map(branch => branch.line)
  least = @least_cut()
  var rest = copy self, causes = List<Size>()
  for line in full {
    var lifted = copy rest
    lifted.network.branches.retain(branch => branch.line != line)
    if lifted.least_cut() < least - tolerance { causes.push(line) } else { rest = lifted }
  }

  // With no cause in fractions, it's that no whole megawatt fits through the full lines.
  if causes.is_empty() { full } else { causes }
}

// The least demand that could be cut, in fractions and at any price.
fn Island.least_cut(self) -> F64 {
  cut = @total_of(it => it.is_cut())
  variables = List.filled_by(@sources.size, i => Variable {
    cost: cut.weights[i],
    bounds: bounds_of(@sources[i]),
  })

  fractions = simplex.minimize(variables, @constraints(@no_margins()))
    else panic("an island that was dispatched has a solution")
  cut.sum_at(fractions)
}
