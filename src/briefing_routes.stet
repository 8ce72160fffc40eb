// The routes that show what a shift has to plan from: the grid and the forecast.
import error
import json { Json }
import server/http { Anyone, Request, SignedIn }
import server/verbs { Verbs }
import ./access
import ./power/demand { Outlook }
import ./power/map { league_grid }
import ./state { State, database }

pub fn add_routes(edit router: http.Router<Text>) {
  router.read("GET /grid", (_: Anyone) => http.json_of(200, league_grid))
  router.read("GET /leagues/:id/forecast", show_forecast)
}

pub data Forecast is Json {
  day: Int,
  outlook: Outlook,
  total: List<Int>,
  towns: Map<Text, List<Int>>,
}

fn show_forecast(caller: SignedIn<Text>, request: Request, id: Str) -> Forecast {
  database.read(request, state => forecast_for(state, caller, id))
}

pub fn forecast_for(state: State, caller: SignedIn<Text>, id: Str) -> Forecast {
  league = access.viewer_for(state, caller, id).league
  if league.is_over() {
    fail error.conflict("the season is over", code: "season_over")
  }

  hours = demand.forecast(league_grid, league.outlook)
  var towns = Map<Text, List<Int>>()
  for i, town in league_grid.towns { towns[town.name] = hours.map(it => it[i]) }
  Forecast {
    day: league.next_day,
    outlook: league.outlook,
    total: hours.map(it => it.sum()),
    towns,
  }
}
