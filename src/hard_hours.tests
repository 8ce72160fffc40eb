// Hours on the league's grid in which the cheapest relief, or the right trip, is easy to miss. Each
// is reached by a rehearsal of day 1.
import json
import server/scenarios
import ./game { Game, new_game }
import ./main { with_server }
import ./plan { house_offers }
import ./power/day { Breakdown, Day, Offer }
import ./power/grid { Price }
import ./power/machine { Status }
import ./power/map { league_grid }
import ./power/report { HourReport }
import ./power/statement { Entry, Statement }
import ./rehearsal_routes { right_guess }

// Day 1, with each station's prices for coal, gas and jet. The house runs any that isn't listed.
fn first_day(prices: [(Str, [Price?; 3])], take breakdowns: List<Breakdown> = []) -> Day {
  offers = league_grid.stations.flat_map(station => {
    (_, own) = prices.first_where(it => it.0 == station) else return house_offers(station)
    [0, 1, 2].filter_map(i => Offer {
      generator: "{station}-{["coal", "gas", "jet"][i]}",
      price: try own[i],
    })
  })

  Day { number: 1, demand: [], offers, breakdowns }
}

// One hour's report, and its entries in the grid's order.
data WholeHour { report: HourReport, entries: List<Entry> }

// The trainer rehearses each station with the same plans.
fn Game.rehearse_hour(self, today: Day, hour: Size, demand_percent: Int = 100) -> WholeHour {
  replies = league_grid.stations.map(
    station => @rehearse_as(@trainer, station, right_guess(today, station, demand_percent))
  )
  entries = replies.flat_map(it => json.decode<Statement>(it.json_at("statement")).entries)
  WholeHour {
    report: json.decode<HourReport>(replies[0].json_at("hours.{hour}")),
    entries: entries.filter(it => it.hour == hour),
  }
}

fn WholeHour.outputs(self) -> List<Int> { @entries.map(it => it.output) }
fn WholeHour.cuts(self) -> List<Int> { @report.towns.map(it => it.unserved) }
fn WholeHour.cost(self) -> Int { @entries.sum(it => it.output * (it.offer else 0)) }

test "a needless megawatt doesn't get a generator its own price for all of its output"
    with scenarios {
  with_server(() => {
    today = first_day(
      [
        ("alder", [40, 45, 90]),
        ("birch", [40, 45, 90]),
        ("cedar", [41, 45, 91]),
        ("damson", [80, 80, 91]),
      ],
      [Breakdown { equipment: "eastport-kingsbury", from_hour: 1, until_hour: 22 }],
    )
    hour = new_game().rehearse_hour(today, 21, demand_percent: 97)
    expect hour.entries[9] is Entry { output: 128, rate: 45, revenue: 5760, .. }
    expect hour.outputs() is [160, alder, 0, 160, birch, 0, 160, cedar, 0, 128, 0, 0]
      and alder + birch + cedar == 144
    expect hour.report.unserved == 0 and hour.cost() == 36_080
  })
}

test "in an hour with a cut, a jet doesn't make what gas could have" with scenarios {
  with_server(() => {
    today = first_day([
      ("alder", [none, 65, none]),
      ("birch", [40, 45, 90]),
      ("cedar", [none, none, none]),
      ("damson", [41, 66, 120]),
    ])
    hour = new_game().rehearse_hour(today, 19, demand_percent: 109)
    expect hour.outputs() == [0, 200, 0, 160, 125, 0, 0, 0, 0, 160, 200, 87]
    expect hour.cuts() == [90, 0, 22, 0, 0, 0] and hour.cost() == 55_225
  })
}

test "two cheaper generators take over from a dearer one, though neither could alone"
    with scenarios {
  with_server(() => {
    today = first_day(
      [("alder", [60, 110, 110]), ("cedar", [90, 100, 100]), ("damson", [30, 20, 70])],
      [Breakdown { equipment: "eastport-kingsbury" }],
    )
    hour = new_game().rehearse_hour(today, 17)
    expect hour.outputs() == [160, 105, 0, 160, 134, 0, 38, 0, 0, 160, 200, 1]
    expect hour.cuts() == [9, 0, 0, 0, 0, 0] and hour.cost() == 48_550
  })
}

test "a repaired line returns if that keeps the cheaper generator on" with scenarios {
  (coal, gas, statuses) = each(
    (40, 65, [Status.running, :tripped, :running]),
    (50, 45, [Status.tripped, :running, :running]),
    (70, 45, [Status.running, :running, :running]),
  )
  with_server(() => {
    today = first_day(
      [("alder", [coal, gas, 90])],
      [
        Breakdown { equipment: "northmoor-highfell", until_hour: 12 },
        Breakdown { equipment: "northmoor-midvale", from_hour: 12 },
      ],
    )
    hour = new_game().rehearse_hour(today, 12)
    expect hour.report.lines[0].state is not :out
    expect hour.entries[..3].map(it => it.status) == statuses
  })
}
