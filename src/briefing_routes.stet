// The routes that show what a shift has to plan from: the grid, the forecast and the generators.
import json { Json }
import server/http { Anyone, Request, SignedIn }
import server/verbs { Verbs }
import ./access
import ./power/demand { Outlook }
import ./power/grid { Generator }
import ./power/machine { Machine }
import ./power/map { league_grid }
import ./state { State, database }

pub fn add_routes(edit router: http.Router<Text>) {
  router.read("GET /grid", (_: Anyone) => http.json_of(200, league_grid))
  router.read("GET /leagues/:id/forecast", show_forecast)
  router.read("GET /leagues/:id/generators", show_generators)
}

pub data Forecast is Json {
  day: Int,
  outlook: Outlook,
  total: List<Int>,
  towns: Map<Text, List<Int>>,
}

fn show_forecast(caller: SignedIn<Text>, request: Request, id: Str) -> Forecast {
  database.read(request, state => forecast_for(state, caller, id))
}

pub fn forecast_for(state: State, caller: SignedIn<Text>, id: Str) -> Forecast {
  league = access.viewer_for(state, caller, id).league
  league.check_is_in_season()

  hours = demand.forecast(league_grid, league.outlook)
  var towns = Map<Text, List<Int>>()
  for i, town in league_grid.towns { towns[town.name] = hours.map(it => it[i]) }
  Forecast {
    day: league.next_day,
    outlook: league.outlook,
    total: hours.map(it => it.sum()),
    towns,
  }
}

pub data Tonight is Json { day: Int, generators: List<GeneratorView> }
pub data GeneratorView { generator: Text, state: Warmth, output: Int, hours_to_warm: Int }
pub type Warmth = cold | warming | warm

fn view(generator: Generator, machine: Machine) -> GeneratorView {
  hours_to_warm = machine.hours_to_warm(generator)
  GeneratorView {
    generator: generator.name,
    // One whose warm-up ended at midnight hasn't run yet, but the day will find it warm.
    state: if machine is :cold { :cold } else if hours_to_warm > 0 { :warming } else { :warm },
    output: machine.output(),
    hours_to_warm,
  }
}

fn show_generators(caller: SignedIn<Text>, request: Request, id: Str) -> Tonight {
  database.read(request, state => generators_for(state, caller, id))
}

pub fn generators_for(state: State, caller: SignedIn<Text>, id: Str) -> Tonight {
  league = access.viewer_for(state, caller, id).league
  league.check_is_in_season()

  machines = league.grid_state.machines
  Tonight {
    day: league.next_day,
    generators: List.filled_by(machines.size, i => view(league_grid.generators[i], machines[i])),
  }
}
