# Tomorrow's Load

A power station league, as an HTTP service. Up to four control room shifts each run a station on one
small grid. Knowing only a forecast, they say which generators to warm up tomorrow and what to
charge. Their trainer may add breakdowns and choose the weather, and runs the day. Each shift then
gets its earnings, and the reason for every instruction to turn down.

## Running it

    stet build
    tmp/main

It listens on `HOST` and `PORT` (127.0.0.1:8080), and keeps its data in the folder `DATA` (data).
It's meant for a trusted network: anyone who can reach it can sign up, fill about 170 MB with 20
seasons, and seat any member without asking.

This plays one day, using curl and jq:

```sh
api=127.0.0.1:8080
sign_up() { curl -s $api/join -d "name=$1&password=a+long+password" | jq -r .token; }
tess="Authorization: Bearer $(sign_up tess)"
ann="Authorization: Bearer $(sign_up ann)"

league=$api/leagues/$(curl -s -H "$tess" $api/leagues --json '{"name": "Winter"}' | jq -r .id)
curl -s -H "$tess" -X PUT $league/stations/alder/shift --json '{"name": "ann"}'

curl -s -H "$ann" $league/forecast
curl -s -H "$ann" $league/generators
curl -s -H "$ann" $league/stations/alder/rehearsal --json '{"day": 1,
  "offers": [{"generator": "alder-coal", "price": 55}],
  "rivals": {"birch": [{"generator": "birch-coal", "price": 50}]},
  "breakdowns": [{"equipment": "northmoor-midvale", "from_hour": 17, "until_hour": 20}],
  "demand_percent": 105}' | jq .statement.totals
curl -s -H "$ann" -X PUT $league/stations/alder/plan --json '{"day": 1, "offers": [
  {"generator": "alder-coal", "price": 55},
  {"generator": "alder-gas", "price": 62, "from_hour": 4, "until_hour": 22}]}'

curl -s -H "$tess" $league/days/1/breakdowns \
  --json '{"equipment": "highfell-eastport", "from_hour": 17, "until_hour": 20}'
curl -s -H "$tess" -X PUT $league/days/2/outlook --json '{"outlook": "cold"}'
curl -s -H "$tess" -X POST $league/days/1/run

curl -s -H "$ann" $league/days/1 | jq '.hours[18]'
curl -s -H "$ann" $league/days/1/statements | jq '.statements[0].entries[] | select(.hour == 17)'
```

## How a day works

Each station has a coal, a gas and a jet generator. Coal is cheapest to burn, and takes eight hours
to warm up. Gas takes three, and the jet none. Power is in whole MW, and money in whole crowns.

1. An offer heats a generator from `from_hour` (0) up to `until_hour` (24). Once it's warm, it sells
   at `price`, from 0 to 120 a MWh. It can have several offers that don't overlap. Outside them it
   ramps down and goes cold. Warmth and output carry over midnight.
2. Each hour, the cheapest power within the generators' ramps is `scheduled`.
3. Power divides among the lines by a DC power flow. If one is overloaded, output is shifted as
   cheaply as it can be, and failing that, demand is cut. The line is reported as `relieved` or
   `cut_demand`, and each cut as an `overload` or a `shortage`.
4. A station earns its price for what it generates, less its fuel, its starts and its hours of
   heating.

A generator is turned down when it makes less than the hour before, or less than was scheduled. Each
reason is `lower_demand`, `cheaper_power`, `overload` (with the lines), `less_relief` (the lines need
it less), `plan_ended`, `breakdown` or `tripped`. NOTES.md has the finer rules.

A statement has an entry for each generator's hour, and `totals` for each generator's day: its
`output` in MWh, the `starts` that it paid for, its `revenue`, `costs` and `earnings`, and the
megawatts that it was `turned_down` for each reason.

## Choosing an outlook

A day's outlook is `mild`, `cold`, `hot` or `holiday`, and sets its forecast. Day 1 is mild, and
later days are drawn at random unless the trainer has chosen. The shifts only see a day's outlook
once it's the next to be run.

So choose before you run the day before. After that the forecast is out, and choosing another
outlook, or withdrawing the choice, is 409 `too_late`.

## Rehearsing

A rehearsal runs the next day on paper, from the grid as the last day left it. Nothing is drawn at
random, submitted or paid. Its body has `day`, and may have:

- `offers`: the plan to try. Without it, the station's standing plan is used, or else the house's.
- `rivals`: guesses, from a station's name to its offers. Any other rival follows the house's plan.
- `breakdowns`: up to 200 what-ifs. The real ones to come play no part, even for the trainer.
- `demand_percent`: the share of the forecast to assume, from 90 to 110 (100). Halves are rounded
  up, and a town's demand is held up where it would fall by more than a fifth in an hour.

The reply has `day`, the `hours` of a day's report, and that station's `statement`.

## Routes

| Route | Who | For |
|-|-|-|
| `POST /join`, `POST /login` | anyone | A token, for a `name` and a `password` |
| `POST /logout`, `DELETE /me` | a member | Ending a session or an account |
| `GET /grid`, `GET /healthz` | anyone | The towns, lines and generators, and readiness |
| `POST /leagues`, `GET /leagues?from=&limit=` | a member | Founding a league as its trainer, and listing their own |

These are under `/leagues/:id`, and give 404 to anyone outside that league:

| Route | Who | For |
|-|-|-|
| `GET` | all | The standings and the next day |
| `DELETE` | trainer | Deleting the league |
| `PUT /stations/:station/shift` | trainer | Seating a member |
| `DELETE /stations/:station/shift` | trainer, that shift | Giving the station back to the house |
| `GET /forecast` | all | The next day's demand, by hour and town |
| `GET /generators` | all | Each one's `state`, `output` and `hours_to_warm`, as the next day will find it |
| `POST /stations/:station/rehearsal` | trainer, that shift | Trying the next day on paper |
| `PUT /stations/:station/plan` | that shift | Submitting or replacing the next day's plan |
| `GET /stations/:station/plan` | trainer, that shift | The plan that stands |
| `POST /days/:day/breakdowns` | trainer | Breaking a line or a generator on a day to come |
| `GET /breakdowns`, `DELETE /breakdowns/:id` | trainer | Listing and withdrawing those to come |
| `PUT /days/:day/outlook` | trainer | Choosing or replacing the `outlook` of a day to come |
| `GET /outlooks`, `DELETE /days/:day/outlook` | trainer | Listing and withdrawing the choices to come |
| `POST /days/:day/run` | trainer | Running the next day |
| `GET /days/:day` | all | Each hour's demand, flows, breakdowns and cuts |
| `GET /days/:day/statements` | all | Earnings and reasons. A shift only gets its own |

## What's checked

**Proved of each day's reports and statements** (`play_day` in src/results.stet). These cover every
day that runs to its end. That a day always does is only tested. So is the model of the lines that
these rules rely on: which lines are out, which towns the rest join, and how power divides.
- Each hour's report has every town's real demand. The MW that the statements pay for, plus those
  unserved, equal that demand exactly, and the cuts add up to what's unserved. Whether a cut is
  rightly called an `overload` or a `shortage` is only tested.
- Short of breaking or tripping, a generator keeps to its warm-up, ramp and capacity from each hour
  to the next. A day begins in the state that the league had, and leaves it the state that it ends
  in.
- Each reported flow is within its line's limit. It's what the statements' outputs and the demand
  served put on that line, to the nearest tenth.
- Generators are scheduled in order of price. Ties go in the grid's order on odd days, and in
  reverse on even ones.
- No single MW could move to a cheaper generator, or from a cut to any generator, without breaking a
  generator's limit or a line's. Moving several at once is only tested.
- A generator's instructions to turn down add up to exactly what it was turned down by, and each
  gives a cause that occurred in that hour. It's never told of more `lower_demand`, `cheaper_power`
  or `less_relief` than there was. That two generators aren't told of the same megawatts is only
  tested.
- A generator is only told of an `overload` if the lines keep it from taking one more MW from dearer
  power or a cut. How many MW are put down to that, and which lines are named, are only tested.
- Each generator has one entry an hour, with its plan's price. Its rate, fuel, starts and heating
  are exactly as NOTES.md says, and its station is paid the sum.
- The real demand is within about 10% of the forecast for the outlook that the league had before the
  day, unless it's higher because it can't fall faster.
- Running the day on paper beforehand (`rehearse_day`), with the same plans, the same breakdowns in
  the same order, and the real demand, gives exactly the same reports and statements.

**Proved of totals, a rehearsal's demand and tonight's generators** (in src/power/)
- A statement has totals for each of its station's generators, in the grid's order. They're the
  exact sums of that generator's entries, with just the reasons that occurred. `starts` counts the
  entries that were charged more than an hour's heating. That those are its starts is only tested.
- A rehearsal's demand is the given share of the forecast, with halves rounded up, and is held up
  just as far as it takes to fall by no more than a fifth.
- `hours_to_warm` is what's left of a generator's warm-up, and is 0 just if an offer would run it.

**Proved of each part of the grid** (`Area.balance` in src/power/balance.stet)
- A generator only trips if it can't stop within the hour, and the solver finds no dispatch that
  keeps it on beside those that stayed.
- Outside its plan, a generator comes down as fast as it can. It only eases if the solver finds no
  dispatch that lets it stop, and then it still falls by at least a fifth.

**Proved of repaired lines** (`run_with_repairs` in src/power/hour.stet)
- A sound line is only left out if the solver, with that line in, trips a generator that stayed on,
  and saves none that's ahead of it in order of price. That several lines return if they only can
  together is only tested.

**Proved of plans** (`find_flaw` in src/plan.stet)
- A plan passes just if it only offers its own station's generators, in hours that don't overlap.
  That the route refuses any other is only tested.

**Proved of every route,** and checked at each change too (src/state.stet)
- A day's results never change, and a day pays each station once, by its statement. Nothing but
  running a day changes a league's earnings, its generators' state or its outlook.
- Only a station's shift writes its plan, though the trainer can drop it. Only the trainer changes
  the breakdowns, or the choices of outlook.
- When a day becomes the next, it's given the outlook that's saved as the trainer's choice, if there
  is one. That choice then stands until the day is run. Running a day leaves later choices alone.
  That the trainer's other requests change just the choices that they name is only tested.

**Proved of secrets** (src/access.stet and src/privacy.stet)
- A shift's request for a rival's plan, the coming breakdowns or the chosen outlooks is refused, and
  its list of statements has only its own.
- A shift gets the same reply or refusal from every GET, whatever is saved as a rival's plan, a
  breakdown to come or a choice of outlook.
- A rehearsal's reply or refusal doesn't depend on another station's plan, a breakdown to come or a
  later day's choice of outlook, even for the trainer. A rival who asks to rehearse a station learns
  nothing of its plan. The compiler checks that a rehearsal saves nothing.

These proofs are about reading. That a write gives no secret away, by its reply or by what else it
changes, is only tested. Running a day is a write, and its results can show a price, which is then
no secret. The proofs also leave out timing, and another league's lists of breakdowns and outlooks.
They trust each route to pass on its real caller, and a new GET needs a proof of its own.

**Checked at run time**
- The limits of lines hold because every dispatch is checked in exact arithmetic before it's used.
- A day in which a generator would trip with nothing broken fails, and saves nothing.
- No day is run on the plan of a deleted account.
- Only its trainer changes a league, though a shift may leave. Nobody has two roles in one, and the
  quotas on leagues and breakdowns hold.

**Only tested**
- The flows obey Kirchhoff's laws, each relieved line is reported, and a cut names just the full
  lines that force it.
- A generator only trips in an hour when something near it newly breaks. A repair only trips one
  to keep another that's ahead of it in order of price.
- The solver finds a safe dispatch if there is one, and cuts nothing for the lines if that can be
  done. Its search stops after 500 tries, so it could miss one.
- Relief cuts as little as whole megawatts can, and then costs as little, even where several
  generators have to move at once. The same limit on tries means that it can miss the cheapest. On
  180,000 drawn days, it did in 4 of 2,760,000 hours of relief, by 1, 16, 46 and 178 crowns. In 12
  more it took as cheap an answer that was further down the order, and it never cut more than the
  least. That was measured against a separate search that ran to its end.
- A day is run or rehearsed in under a second. A drawn one takes about 3 ms, and the slowest that a
  search found takes about 200 ms.
- The routes show the forecast that a day is then run on, run it with the standing plans and that
  day's breakdowns, and save and show what came of it.
- A rehearsal is given the right plans, what-ifs, forecast and last hour's demand, shows the right
  statement, refuses what it should, and leaves all that the others see as it was.
- The routes save, list and withdraw just the choices of outlook that the trainer asks for, and
  refuse what they should. A day with no choice is drawn at random.
- The routes show the totals, and the generators as the last day left them.
- Deleting an account gives its stations back to the house at once, even in a crash or a race, and a
  refused deletion changes nothing.
- Leagues are kept apart.
- Days, earnings and chosen outlooks survive crashes, retries and races.

src/audit.tests checks drawn days from their reports and statements alone, with its own power flow
and its own rules of pay. test/run.stet plays and audits a whole season on the built server.

The simulation is in src/power/, which knows nothing of HTTP or storage. Start at day.stet.
