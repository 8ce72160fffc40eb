// The routes that run a day and show its results.
import json { Json }
import random
import server/http { Request, Response, SignedIn }
import server/private_rows { Private }
import server/verbs { Verbs }
import ./access
import ./plan { offers_or_house }
import ./power/day { Breakdown }
import ./power/map { league_grid }
import ./power/report { HourReport }
import ./power/totals { Totaled }
import ./results { play_day }
import ./state { State, database }

pub fn add_routes(edit router: http.Router<Text>) {
  router.write("POST /leagues/:id/days/:day/run", run)
  router.read("GET /leagues/:id/days/:day", show_report)
  router.read("GET /leagues/:id/days/:day/statements", show_statements)
}

data Summary is Json { day: Int, demand: Int, unserved: Int, earnings: Map<Text, Int> }

fn run(caller: SignedIn<Text>, request: Request, id: Str, day: Int) -> Response {
  database.write(request, caller, (state, tx) => {
    viewer = access.writer_for(state, tx, id)
    viewer.permit(:train)
    viewer.league.check_is_next(day)

    var league = copy viewer.league, rng = random.new(Random.below(Int.max_value()))
    offers = league.seats.flat_map(
      seat => offers_or_house(seat.station, viewer.plan(state, seat.station)?.offers)
    )
    var breakdowns = List<Breakdown>()
    for (breakdown_id, pending) in viewer.breakdowns(state) {
      if pending.day != day { continue }
      breakdowns.push(pending.breakdown)
      state.breakdowns.remove((id, breakdown_id))
    }

    state.outlooks.remove((id, day))
    next_outlook = viewer.chosen_outlook(state, day + 1)
    results = play_day(edit league, offers, breakdowns, edit rng, next_outlook)
    summary = Summary {
      day,
      demand: results.hours.sum(it => it.demand),
      unserved: results.hours.sum(it => it.unserved),
      earnings: Map.of(results.statements, it => (it.station, it.earnings)),
    }

    state.leagues.put(id, league)
    state.results.insert((id, day), Private(id, results))
    http.json_of(200, summary)
  })
}

pub data DayReport is Json { day: Int, hours: List<HourReport> }

fn show_report(caller: SignedIn<Text>, request: Request, id: Str, day: Int) -> DayReport {
  database.read(request, state => report_for(state, caller, id, day))
}

pub fn report_for(state: State, caller: SignedIn<Text>, id: Str, day: Int) -> DayReport {
  DayReport { day, hours: access.viewer_for(state, caller, id).hours(state, day) }
}

pub data DayStatements is Json { day: Int, statements: List<Totaled> }

fn show_statements(caller: SignedIn<Text>, request: Request, id: Str, day: Int) -> DayStatements {
  database.read(request, state => statements_for(state, caller, id, day))
}

pub fn statements_for(state: State, caller: SignedIn<Text>, id: Str, day: Int) -> DayStatements {
  statements = access.viewer_for(state, caller, id).statements(state, day)
  DayStatements { day, statements: statements.map(it => Totaled(league_grid, it)) }
}
