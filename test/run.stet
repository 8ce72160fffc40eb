// Plays a whole season on the built server, with the longest plan, the most breakdowns and chosen
// outlooks, and the largest rehearsal that it allows. Then it kills the server, and checks the
// rules against what was saved.
import exec
import json { Json }
import settings
import unix
import web

const season_days = 365
const max_breakdowns = 200

data Joined is Json { token: Text }
data Created is Json { id: Text }
data Named { name: Text }
data Generator { name: Text, station: Text, ramp: Int }
data Grid is Json { lines: List<Named>, generators: List<Generator> }
data Offer { generator: Text, price: Int, from_hour: Int, until_hour: Int }
data Plan is Json { day: Int, offers: List<Offer> }
data Breakdown is Json { equipment: Text, from_hour: Int, until_hour: Int = 24 }
data Outlook is Json { day: Int, outlook: Text }
data Outlooks is Json { outlooks: List<Outlook> }
data Hour { demand: Int, unserved: Int, broken: List<Text> }
data Report is Json { hours: List<Hour> }
data Entry { hour: Int, generator: Text, status: Text, output: Int }
data Totals { earnings: Int }
data Statement { earnings: Int, entries: List<Entry>, totals: List<Totals> }
data Statements is Json { statements: List<Statement> }
data Standing { earnings: Int }
data League is Json { standings: List<Standing> }
data Rehearsed is Json { statement: Statement }

data Rehearsal is Json {
  day: Int,
  offers: List<Offer>,
  rivals: Map<Text, List<Offer>>,
  breakdowns: List<Breakdown>,
  demand_percent: Int,
}

// Starts the server, and waits until it says that it's ready.
fn start() -> exec.Child {
  program = settings.program("PROGRAM") else panic("PROGRAM isn't set")
  options = exec.Start { output: :pipe, error: :inherit, overrides: exec.any_environment() }
  :started(server) = exec.start(program, options) else panic("the server didn't start")
  if Exec.stream(server, :output)?.next() is none { panic("the server didn't start") }
  server
}

fn sign_up(name: Str) -> web.Client {
  url = settings.url("URL") else panic("URL isn't set")
  var api = web.Client { site: web.site(url) }
  login = json.object().put("name", name).put("password", "a long password").finish()
  api.auth = web.bearer_from_secret(api.post_json<Joined>("/join", login).token, url)
  api
}

// A new price for each of the station's generators in each hour.
fn most_offers(grid: Grid, station: Str) -> List<Offer> {
  var offers = List<Offer>()
  for generator in grid.generators.filter(it => it.station == station) {
    for hour in 0..24 {
      offers.push(Offer {
        generator: generator.name,
        price: hour * 37 % 121,
        from_hour: hour,
        until_hour: hour + 1,
      })
    }
  }

  offers
}

fn submit_longest_plan(trainer: web.Client, id: Str, grid: Grid) {
  ann = sign_up("ann")
  seat = web.Request { method: "PUT", body: :json(`{"name":"ann"}`) }
  _ = trainer.request("/leagues/{id}/stations/alder/shift", seat)

  plan = json.encode(Plan { day: 1, offers: most_offers(grid, "alder") })
  _ = ann.request("/leagues/{id}/stations/alder/plan", web.Request {
    method: "PUT",
    body: :json(plan),
  })
}

fn Grid.equipment(self) -> List<Text> { @lines.map(it => it.name) + @generators.map(it => it.name) }

// Breaks eight things on each of the first days.
fn add_most_breakdowns(trainer: web.Client, id: Str, grid: Grid) {
  names = grid.equipment()
  for i in 0..max_breakdowns {
    body = json.encode(Breakdown { equipment: names[i % names.size], from_hour: i * 7 % 23 })
    _ = trainer.post_json<Created>("/leagues/{id}/days/{1 + i / 8}/breakdowns", body)
  }
}

// Chooses an outlook for every day, at random but for the first, whose forecast is already out.
fn choose_every_outlook(trainer: web.Client, id: Str) -> List<Outlook> {
  var chosen = List<Outlook>()
  for day in 1..=season_days {
    outlook = if day == 1 { "mild" } else { ["mild", "cold", "hot", "holiday"][Random.below(4)] }
    body = json.object().put("outlook", outlook).finish()
    request = web.Request { method: "PUT", body: :json(body) }
    _ = trainer.request("/leagues/{id}/days/{day}/outlook", request)
    chosen.push(Outlook { day, outlook })
  }

  chosen
}

fn check_outlooks(trainer: web.Client, id: Str, to_come: [Outlook]) {
  if trainer.get_json<Outlooks>("/leagues/{id}/outlooks").outlooks != to_come {
    panic("the list isn't of the choices to come")
  }

  next = to_come.first() else return
  if trainer.get_json<Outlook>("/leagues/{id}/forecast") != next {
    panic("a day doesn't have its chosen outlook")
  }
}

fn run_largest_rehearsal(trainer: web.Client, id: Str, grid: Grid, day: Int) {
  names = grid.equipment()
  body = json.encode(Rehearsal {
    day,
    offers: most_offers(grid, "alder"),
    rivals: Map.of(["birch", "cedar", "damson"], it => (copy it, most_offers(grid, it))),
    breakdowns: List.filled_by(max_breakdowns, i => {
      from_hour = i * day % 23
      Breakdown { equipment: names[i % names.size], from_hour, until_hour: from_hour + 1 }
    }),
    demand_percent: 90 + day % 21,
  })

  padded = body.pad_end(72_000)  // Indenting it by four would make it about this long.
  tried = trainer.post_json<Rehearsed>("/leagues/{id}/stations/alder/rehearsal", padded)
  check_totals(tried.statement)
}

// The slowest first day that a search found. Its equal prices and its cuts use up the solver's
// tries in most hours.
fn time_slowest_rehearsal(trainer: web.Client, id: Str) {
  offers = ["alder-coal", "alder-gas", "alder-jet", "birch-coal", "birch-gas", "cedar-jet"].map(
    generator => Offer {
      generator,
      price: if generator == "alder-gas" { 32 } else { 66 },
      from_hour: 0,
      until_hour: 24,
    }
  )
  body = json.encode(Rehearsal {
    day: 1,
    offers: offers[..3],
    rivals: Map.of_pairs([
      ("birch", copy offers[3..5]),
      ("cedar", copy offers[5..]),
      ("damson", []),
    ]),
    breakdowns: [Breakdown { equipment: "alder-jet", from_hour: 0, until_hour: 1 }],
    demand_percent: 94,
  })

  // A busy machine may hold up one try.
  for _ in 0..3 {
    began = Clock.monotonic()
    _ = trainer.post_json<Rehearsed>("/leagues/{id}/stations/alder/rehearsal", body)
    if Clock.monotonic() - began < 1s { return }
  }

  panic("a rehearsal takes a second or more")
}

fn check_totals(statement: Statement) {
  if statement.totals.sum(it => it.earnings) != statement.earnings {
    panic("the totals don't match their statement")
  }
}

fn check_season_is_over(trainer: web.Client, id: Str) {
  for page in ["forecast", "generators"] {
    check_refused(trainer.send("/leagues/{id}/{page}", web.Request {}), "season_over")
  }

  for (body, code) in [(`{"day":365}`, "too_late"), (`{"day":366}`, "no_such_day")] {
    request = web.Request { method: "POST", body: :json(body) }
    check_refused(trainer.send("/leagues/{id}/stations/alder/rehearsal", request), code)
  }

  for (day, code) in [(365, "too_late"), (366, "no_such_day")] {
    request = web.Request { method: "PUT", body: :json(`{"outlook":"cold"}`) }
    check_refused(trainer.send("/leagues/{id}/days/{day}/outlook", request), code)
  }

  check_outlooks(trainer, id, [])
}

fn check_refused(sent: web.SendResult, code: Str) {
  if not (sent is :response(reply) and reply.body.contains(code)) {
    panic("a request wasn't refused as it should be")
  }
}

fn audit_season(trainer: web.Client, id: Str, grid: Grid) {
  var last_outputs = Map<Text, Int>(), earned = 0
  for day in 1..=season_days {
    hours = trainer.get_json<Report>("/leagues/{id}/days/{day}").hours
    statements = trainer.get_json<Statements>("/leagues/{id}/days/{day}/statements").statements
    entries = statements.flat_map(it => it.entries)
    earned += statements.sum(it => it.earnings)
    for statement in statements { check_totals(statement) }
    for at, hour in hours {
      generated = entries.filter(it => it.hour == at).sum(it => it.output)
      if generated + hour.unserved != hour.demand { panic("an hour doesn't balance") }
    }

    for generator in grid.generators {
      for entry in entries.filter(it => it.generator == generator.name) {
        broken = hours[entry.hour].broken
        is_excused = entry.output == 0
          and (broken.has(generator.name) or (entry.status == "tripped" and not broken.is_empty()))
        if last_outputs.get(generator.name) is some(last) and not is_excused {
          if (entry.output - last).abs() > generator.ramp { panic("a generator ramped too fast") }
        }

        last_outputs[generator.name] = entry.output
      }
    }
  }

  standings = trainer.get_json<League>("/leagues/{id}").standings
  if standings.sum(it => it.earnings) != earned { panic("the standings don't match the days") }
}

fn main() {
  var server = start()
  trainer = sign_up("tess")
  grid = trainer.get_json<Grid>("/grid")
  id = trainer.post_json<Created>("/leagues", `{"name":"Winter"}`).id
  time_slowest_rehearsal(trainer, id)
  submit_longest_plan(trainer, id, grid)
  add_most_breakdowns(trainer, id, grid)
  chosen = choose_every_outlook(trainer, id)

  for day in 1..=season_days {
    check_outlooks(trainer, id, chosen[day - 1..])
    run_largest_rehearsal(trainer, id, grid, day)
    _ = trainer.post("/leagues/{id}/days/{day}/run", :empty)
  }

  _ = exec.stop(server, :kill, 0s)
  server = start()
  audit_season(trainer, id, grid)
  check_season_is_over(trainer, id)
  _ = trainer.request("/leagues/{id}", web.Request { method: "DELETE" })

  // On Windows, :term is a kill.
  stopped = exec.stop(server, :term, 10s)
  if stopped is not :exited(0) and Process.system() is not :windows {
    panic("the server didn't stop cleanly")
  }
}
