// The first two passes of `relieve`, and the island as the solver sees it. They work in floating
// point, so they only propose amounts, which `is_safe` checks in exact arithmetic.
part of dispatch

const margin_step = 0.125

// Rounding the solver's answer can put a full line just over its limit. So such a line is given a
// margin, which grows until the rounding fits in it.
fn Island.fit_by_margins(self) -> List<Int>? {
  claim if result is some(amounts) { @is_met_by(amounts) and @can_carry(amounts) }

  var margins = @no_margins()
  loop {
    amounts = @round(try @cheapest_fractions(@demand_and_lines(margins)))
    if @is_safe(amounts) { return amounts }

    exports = @exports(amounts)
    for i, branch in @network.branches {
      if branch.is_overloaded(exports) { margins[i] += margin_step }
    }
  }
}

// Other writers wait while a day is run. README.md says how seldom this is too few.
const max_tries = 500

// Some of the amounts that are left to search: those that keep each of the sums within its bounds.
// None of them costs less than `least`.
data Region { sums: List<Constraint>, least: F64 }

// Finds the whole amounts that overload no line, cut least, and then cost least, by branch and
// bound. If the solver's answer gives a fraction for a sum that has to be whole, it's asked again
// with that sum held below the fraction, and then above.
fn Island.search(self, take to_beat: List<Int>?) -> List<Int>? {
  proved require if to_beat is some(amounts) { @is_met_by(amounts) and @can_carry(amounts) }
  claim if result is some(amounts) { @is_met_by(amounts) and @can_carry(amounts) }

  var best = to_beat
  margins = @network.branches.map(it => F64(it.unusable_room()) / F64(it.scale))
  demand_and_lines = @demand_and_lines(margins)
  gap = if best is none { F64.infinity() } else { usual_gap }
  var untried: List<Region> = [
    Region { sums: try @sums_to_branch_on(demand_and_lines, gap), least: 0.0 },
  ]
  for _ in 0..max_tries {
    cheapest = untried.find_min_by(it => it.least) else break
    if not @would_beat(untried[cheapest].least, best) { break }

    // Until some answer is safe, look widely. The cheap regions could use up every try.
    sums = untried.remove(if best is none { 0 } else { cheapest }).sums
    fractions = @cheapest_fractions(sums + copy demand_and_lines) else continue
    amounts = @round(fractions)
    if @is_safe(amounts) and @would_beat(@cost_of(amounts.map(mw => F64(mw))), best) {
      best = amounts
    }

    totals = sums.map(it => dot(it.weights, fractions))
    at = totals.find_where(total => (total - total.round()).abs() > tolerance) else continue
    var below = Region { sums, least: @cost_of(fractions) }
    var above = copy below
    below.sums[at].bounds.high = totals[at].floor()
    above.sums[at].bounds.low = totals[at].ceil()
    untried.push(below)
    untried.push(above)
  }

  best
}

// Whole amounts always cost a whole number of `tie_break`s, so a real saving is at least one. The
// cutoff is halfway there, where rounding can neither hide a saving nor make one out of a tie.
fn Island.would_beat(self, cost: F64, best: List<Int>?) -> Bool {
  amounts = best else return true
  cost < @cost_of(amounts.map(mw => F64(mw))) - tie_break / 2.0
}

// Whole megawatts tend to cost about this many crowns more than fractions would.
const usual_gap = 20.0

// Sums that are all whole just when the cut and each town's total are, and that vary little among
// the answers within `gap` of the cheapest. Returns none if not even fractions meet the `limits`.
fn Island.sums_to_branch_on(self, limits: [Constraint], gap: F64) -> List<Constraint>? {
  edges = try simplex.edges(@variables(), limits, budget: gap)
  towns = Set.of(@sources.map(it => it.town)).map(town => @total_of(it => it.town == town).weights)
  [@total_of(it => it.is_cut())] + lattice.narrowest_sums(towns, edges).map(it => Constraint(it))
}

fn Island.no_margins(self) -> List<F64> { List.filled(@network.branches.size, 0.0) }

// What's taken from some of the sources together.
fn Island.total_of(self, is_counted: fn(Source) -> Bool) -> Constraint {
  Constraint(@sources.map(it => if is_counted(it) { 1.0 } else { 0.0 }))
}

// Added to a price for each place down the merit order, so that the solver keeps to it in a tie.
const tie_break = 1e-4

fn Island.price_at(self, rank: Size) -> F64 { F64(@sources[rank].price) + F64(rank) * tie_break }

fn Island.variables(self) -> List<Variable> {
  List.filled_by(@sources.size, i => Variable {
    cost: @price_at(i),
    bounds: bounds_of(@sources[i]),
  })
}

fn Island.cost_of(self, amounts: [F64]) -> F64 {
  dot(List.filled_by(@sources.size, i => @price_at(i)), amounts)
}

fn Island.cheapest_fractions(self, constraints: [Constraint]) -> List<F64>? {
  simplex.minimize(@variables(), constraints)
}

fn bounds_of(source: Source) -> Bounds {
  Bounds { low: F64(source.floor), high: F64(source.ceiling) }
}

// The amounts add up to the demand, and every line is under its limit by its margin.
fn Island.demand_and_lines(self, margins: [F64]) -> List<Constraint> {
  demand = F64(@demand())
  var constraints: List<Constraint> = [
    Constraint { weights: @sources.map(_ => 1.0), bounds: Bounds { low: demand, high: demand } },
  ]

  loads_alone = @exports(List.filled(@sources.size, 0))
  for i, branch in @network.branches {
    scale = F64(branch.scale)
    center = -F64(branch.scaled_flow(loads_alone)) / scale
    room = F64(branch.limit) - margins[i]
    constraints.push(Constraint {
      weights: @sources.map(source => F64(branch.shares[source.town]) / scale),
      bounds: Bounds { low: center - room, high: center + room },
    })
  }

  constraints
}

// Rounds the cheapest fractions up and the rest down, so that they still add up to the demand.
fn Island.round(self, fractions: [F64]) -> List<Int> {
  claim @is_met_by(result)

  narrowed = List.filled_by(@sources.size, i => narrow(@sources[i], fractions[i]))
  merit.schedule(narrowed, @demand()) else panic("the fractions add up to the demand")
}

// The same source, limited to the whole numbers on either side of `amount`.
fn narrow(source: Source, amount: F64) -> Source {
  claim source.floor <= result.floor and result.ceiling <= source.ceiling

  Source {
    ..source,
    floor: (amount + tolerance).floor().to_int(source.floor, source.ceiling)
      else panic("the solver keeps a source above its floor"),
    ceiling: (amount - tolerance).ceil().to_int(source.floor, source.ceiling)
      else panic("the solver keeps a source below its ceiling"),
  }
}
