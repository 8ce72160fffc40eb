// The forecast that the shifts see, and the demand that really comes.
import random { Rng }
import ./grid { Grid, Megawatts, hours_per_day }

pub type Outlook = mild | cold | hot | holiday

// Each hour's demand, as a percentage of a mild day's peak.
table profile(outlook: Outlook) -> [u8; hours_per_day] {
  :mild    => [
    52, 48, 46, 46, 48, 55, 68, 82, 88, 86, 84, 83, 83, 81, 80, 82, 88, 97, 100, 96, 88, 78, 67, 58,
  ]
  :cold    => [
    56, 53, 52, 52, 55, 63, 80, 98, 104, 101, 98, 96, 95, 94, 94, 98, 107, 116, 118, 112, 100, 85,
    72, 62,
  ]
  :hot     => [
    55, 51, 49, 48, 49, 53, 62, 73, 82, 90, 97, 103, 107, 110, 111, 110, 107, 103, 98, 92, 85, 77,
    68, 60,
  ]
  :holiday => [
    51, 46, 42, 40, 40, 41, 44, 50, 57, 63, 68, 72, 73, 69, 65, 65, 69, 75, 78, 76, 72, 66, 60, 54,
  ]
}

// For each hour of a day, each town's demand.
pub type DayDemand = List<List<Megawatts>>

pub fn forecast(grid: Grid, outlook: Outlook) -> DayDemand {
  profile(outlook).map(percent => grid.towns.map(town => town.peak_demand * percent / 100))
}

pub fn draw_outlook(edit rng: Rng) -> Outlook { Outlook.all[rng.below(Outlook.all.size)] }

// How many percent the forecast can be out for the whole grid, and on top of that for one town.
const max_grid_error = 8
const max_town_error = 2

// Whether each town's demand is within a tenth of its forecast, or else is as low as it can fall
// from the hour before, and never falls by more than a fifth.
pub spec fn is_near(actual: DayDemand, expected: DayDemand, before: [Megawatts]) -> Bool {
  actual.size == expected.size and every at, towns in actual {
    is_near_in_hour(towns, expected[at], if at == 0 { before } else { actual[at - 1] })
  }
}

spec fn is_near_in_hour(actual: [Megawatts], expected: [Megawatts], before: [Megawatts]) -> Bool {
  actual.size == expected.size == before.size
    and every town, mw in actual { is_near_in_town(mw, expected[town], before[town]) }
}

spec fn is_near_in_town(actual: Int, expected: Int, before: Int) -> Bool {
  is_held_up = (actual - 1) * 5 < before * 4
  actual * 5 >= before * 4
    and actual * 10 >= expected * 9 - 5
    and (actual * 10 <= expected * 11 + 5 or is_held_up)
}

// The real demand. The error wanders through the day, so a forecast tends to be wrong for hours at
// a time. `before` is each town's demand in the hour before the first.
pub fn draw_actual(expected: DayDemand, before: [Megawatts], edit rng: Rng) -> DayDemand {
  require every towns in expected { towns.size == before.size }
  claim is_near(result, expected, before)

  var grid_error = rng.between(-max_grid_error, max_grid_error), last = copy before
  var actual = DayDemand()
  for at, towns in expected {
    invariant actual.size == at and last == if at == 0 { before } else { actual[at - 1] }

    spec previous = last
    grid_error = (grid_error + rng.between(-2, 2)).clamp(-max_grid_error, max_grid_error)
    for town, mw in towns {
      invariant last.size == previous.size and every i, now in last {
        if i < town { is_near_in_town(now, towns[i], previous[i]) } else { now == previous[i] }
      }

      percent = 100 + grid_error + rng.between(-max_town_error, max_town_error)
      last[town] = next_demand(last[town], mw, percent)
    }

    actual.push(last)
  }

  actual
}

pub type DemandPercent = Int where 90 <= it <= 110

// Whether each town's demand is that share of its forecast, or else is as low as it can fall from
// the hour before.
pub spec fn is_scaled(
  scaled: DayDemand,
  expected: DayDemand,
  before: [Megawatts],
  percent: Int,
) -> Bool {
  scaled.size == expected.size and every at, towns in scaled {
    is_scaled_in_hour(towns, expected[at], if at == 0 { before } else { scaled[at - 1] }, percent)
  }
}

spec fn is_scaled_in_hour(
  scaled: [Megawatts],
  expected: [Megawatts],
  before: [Megawatts],
  percent: Int,
) -> Bool {
  scaled.size == expected.size == before.size and every town, mw in scaled {
    is_enough(mw, expected[town] * percent, before[town])
      and not is_enough(mw - 1, expected[town] * percent, before[town])
  }
}

// Whether `mw` is less than half a megawatt short of its share, and has fallen by a fifth at most.
spec fn is_enough(mw: Int, hundredths: Int, before: Int) -> Bool {
  hundredths - mw * 100 < 50 and mw * 5 >= before * 4
}

// A rehearsal's demand. `before` is each town's demand in the hour before the first.
pub fn scale(expected: DayDemand, before: [Megawatts], percent: DemandPercent) -> DayDemand {
  require every towns in expected { towns.size == before.size }
  claim is_scaled(result, expected, before, percent)

  var scaled = DayDemand(), last = copy before
  for at, towns in expected {
    invariant scaled.size == at and last == if at == 0 { before } else { scaled[at - 1] }

    last = List.filled_by(towns.size, town => next_demand(last[town], towns[town], percent))
    scaled.push(last)
  }

  scaled
}

fn next_demand(last: Megawatts, expected: Megawatts, percent: Int) -> Megawatts {
  limit_fall(last, (expected * percent + 50) / 100)
}

// A town's demand falls by at most a fifth in an hour, and every generator can shed a fifth of its
// output. So unless something breaks, four fifths of the last hour's dispatch is always safe.
pub fn limit_fall(last: Megawatts, next: Megawatts) -> Megawatts {
  claim result * 5 >= last * 4
  claim if next * 5 >= last * 4 { result == next }

  max(next, (last * 4).ceil_div(5))
}
