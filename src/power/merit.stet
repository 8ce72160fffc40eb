// The merit order: meeting demand with the cheapest power first, as if the lines had no limits.
import ./grid { Megawatts }

// One way to meet demand in an hour. That's a generator, or as a last resort, cutting a town's
// supply. A list of these is always in merit order, with the cheapest first.
pub data Source { town: Size, price: Int, floor: Megawatts, ceiling: Megawatts }
  where floor <= ceiling

// This is so high that any shift of output is tried first.
const cut_price = 1_000_000

// Cutting a town's supply.
pub fn Source.cut(town: Size, demand: Megawatts) -> Source {
  Source { town, price: cut_price, floor: 0, ceiling: demand }
}

pub fn Source.is_cut(self) -> Bool { @price == cut_price }

// Whether `amounts` asks each source for what it can give, and adds up to exactly the demand.
pub spec fn meets(sources: [Source], demand: Int, amounts: [Int]) -> Bool {
  amounts.size == sources.size
    and amounts.sum() == demand
    and every i, source in sources { source.floor <= amounts[i] <= source.ceiling }
}

// Whether each source is only taken above its floor once every cheaper one is at its ceiling.
pub spec fn is_cheapest_first(sources: [Source], amounts: [Int]) -> Bool {
  every dearer in 0..amounts.size, cheaper in 0..dearer {
    amounts[dearer] == sources[dearer].floor or amounts[cheaper] == sources[cheaper].ceiling
  }
}

// Returns how much to take from each source, or none if they can't add up to the demand.
pub fn schedule(sources: [Source], demand: Int) -> List<Int>? {
  claim (result is not none)
    == (sources.sum(it => it.floor) <= demand <= sources.sum(it => it.ceiling))
  claim if result is some(amounts) { meets(sources, demand, amounts) }
  claim if result is some(amounts) { is_cheapest_first(sources, amounts) }

  var unmet = demand - sources.sum(it => it.floor)
  if unmet < 0 { return none }

  var amounts = List<Int>()
  for at, source in sources {
    invariant meets(sources[..at], demand - unmet - sources[at..].sum(it => it.floor), amounts)
    invariant unmet == 0 or amounts.sum() == sources[..at].sum(it => it.ceiling)

    extra = min(unmet, source.ceiling - source.floor)
    amounts.push(source.floor + extra)
    unmet -= extra
  }

  if unmet == 0 { amounts } else { none }
}
