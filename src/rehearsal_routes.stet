// The route by which a shift tries the next day on paper.
import error
import json { Json }
import server/http { Request, SignedIn }
import server/verbs { Verbs }
import ./access
import ./checks { check_equipment, check_offers }
import ./league { League }
import ./plan { Plan, offers_or_house }
import ./power/day { Breakdown, Offer }
import ./power/demand { DemandPercent }
import ./power/map { league_grid }
import ./power/report { HourReport }
import ./power/totals { Totaled }
import ./results { rehearse_day }
import ./state { State, database }

pub fn add_routes(edit router: http.Router<Text>) {
  // Four full plans and 200 what-ifs can pass the server's usual limit, if they're indented.
  router.with(http.Options { max_body: 131_072 }, group => {
    // It's only a POST for the sake of its body. As a `read`, it can't save anything.
    group.read("POST /leagues/:id/stations/:station/rehearsal", rehearse)
  })
}

pub type WhatIfs = List<Breakdown> where it.size <= 200, "must have at most 200 breakdowns"

pub data Rehearsal is Json {
  day: Int,
  offers: List<Offer>? = none,
  rivals: Map<Text, List<Offer>> = Map(),
  breakdowns: WhatIfs = [],
  demand_percent: DemandPercent = 100,
}

pub data Rehearsed is Json { day: Int, hours: List<HourReport>, statement: Totaled }

fn rehearse(
  caller: SignedIn<Text>,
  request: Request,
  id: Str,
  station: Str,
  rehearsal: Rehearsal,
) -> Rehearsed {
  database.read(request, state => rehearsal_for(state, caller, id, station, rehearsal))
}

pub fn rehearsal_for(
  state: State,
  caller: SignedIn<Text>,
  id: Str,
  station: Str,
  rehearsal: Rehearsal,
) -> Rehearsed {
  viewer = access.viewer_for(state, caller, id)
  standing = viewer.plan(state, station)  // This refuses a rival, even one who sends offers.
  rehearsal.check(viewer.league, station)
  rehearsal.run(viewer.league, station, standing)
}

fn Rehearsal.check(self, league: League, station: Str) {
  league.check_is_next(@day)
  if @offers is some(own) { check_offers("offers", station, own) }
  for rival, guess in @rivals {
    if rival == station or not league_grid.stations.has(rival) {
      fail error.bad_request("rivals may only name the other stations", code: "wrong_station")
    }

    check_offers("a rival's offers", rival, guess)
  }

  for breakdown in @breakdowns { check_equipment(breakdown) }
}

fn Rehearsal.run(self, league: League, station: Str, standing: Plan?) -> Rehearsed {
  tried = @offers else standing?.offers
  offers = league_grid.stations.flat_map(
    it => offers_or_house(it, if it == station { copy tried } else { copy @rivals.get(it) })
  )

  expected = demand.forecast(league_grid, league.outlook)
  assumed = demand.scale(expected, league.grid_state.demand, @demand_percent)
  results = rehearse_day(league, assumed, offers, @breakdowns)
  own = results.statements.first_where(it => it.station == station)
    else panic("every station has a statement")
  Rehearsed { day: @day, statement: Totaled(league_grid, own), hours: results.hours }
}
