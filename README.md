# Tomorrow's Load

Tomorrow's Load is an HTTP service that runs a power station league for control room shifts. Up to
four shifts each run an imaginary station on one small grid. Knowing only a forecast, they say which
generators to warm up tomorrow and what to charge. Their trainer may add breakdowns and choose the
weather, and then runs the day. Each shift gets its earnings, and the reason for every instruction
to turn down.

## Running it

    stet build
    tmp/main

The server listens on `HOST` and `PORT` (127.0.0.1:8080), and keeps its data in the folder `DATA`
(data). It's meant for a trusted network: anyone who can reach it can sign up, fill about 170 MB
with 20 seasons, and seat any member without asking. It upgrades an earlier release's data as it
opens it, so take a backup first if you may want to go back.

## Playing a day

Start a server that has no data yet, and run these steps in another shell. They need curl 7.82 or
later, and jq.

**1. Found a league.** Tess and Ann sign up, and each gets a token. Tess founds a league, which
makes her its trainer, and seats Ann at the station alder. The standings show Ann there, and no
earnings yet. The other three stations have no shift, so "the house" runs them.

```sh
api=127.0.0.1:8080
sign_up() { curl -s $api/join -d "name=$1&password=a+long+password" | jq -r .token; }
tess="Authorization: Bearer $(sign_up tess)"
ann="Authorization: Bearer $(sign_up ann)"

league=$api/leagues/$(curl -s -H "$tess" $api/leagues --json '{"name": "Winter"}' | jq -r .id)
curl -s -H "$tess" -X PUT $league/stations/alder/shift --json '{"name": "ann"}' | jq -c .standings
```

**2. Read the briefing.** Ann looks at the forecast and at her generators. Day 1 is `mild`, and its
demand peaks at 1,000 MW in hour 18. Her three generators are `warm`, and the coal is making 160 MW.

```sh
curl -s -H "$ann" $league/forecast | jq -c '{outlook, total}'
curl -s -H "$ann" $league/generators | jq -c '.generators[:3][]'
```

**3. Rehearse a plan.** Ann tries offering her coal at 35 all day, and her gas at 100 from hour 4 to
hour 22, against 5% more demand than the forecast. The reply has totals for each generator. Look at
`earnings`: the coal makes 36,000, but the gas sells nothing, and its start and heating cost 12,000.

```sh
curl -s -H "$ann" $league/stations/alder/rehearsal --json '{"day": 1, "demand_percent": 105,
  "offers": [{"generator": "alder-coal", "price": 35},
    {"generator": "alder-gas", "price": 100, "from_hour": 4, "until_hour": 22}]}' |
  jq -c '.statement.totals[]'
```

**4. Submit a plan.** So she only offers the coal. The reply repeats her plan, with its hours.

```sh
curl -s -H "$ann" -X PUT $league/stations/alder/plan \
  --json '{"day": 1, "offers": [{"generator": "alder-coal", "price": 35}]}' | jq -c .
```

**5. Run the day.** Without telling the shifts, Tess breaks a line for the evening peak, and makes
day 2 cold. Then she runs day 1. The last reply has the day's `demand`, what went `unserved`, and
each station's `earnings`. The real demand is drawn at random, so your figures will vary.

```sh
curl -s -H "$tess" $league/days/1/breakdowns \
  --json '{"equipment": "northmoor-midvale", "from_hour": 17, "until_hour": 20}' | jq -c .
curl -s -H "$tess" -X PUT $league/days/2/outlook --json '{"outlook": "cold"}' | jq -c .
curl -s -H "$tess" -X POST $league/days/1/run | jq -c .
```

**6. Read the results.** Hour 17's report shows northmoor-midvale `out`, and highfell-midvale full
at about 110 MW. Ann's statement shows what that did to her coal. Its `turn_downs` say that it lost
32 MW to an `overload`, and name that line.

```sh
curl -s -H "$ann" $league/days/1 | jq -c '.hours[17].lines[]'
curl -s -H "$ann" $league/days/1/statements |
  jq '.statements[0].entries[] | select(.hour == 17 and .generator == "alder-coal")'
```

## How a day works

Each station has a coal, a gas and a jet generator. Coal is cheapest to burn, and takes eight hours
to warm up. Gas takes three, and the jet none. Power is in whole MW, and money in whole crowns. A
station with no plan follows the house's: everything warm all day, at its fuel cost plus 20.

1. An offer heats a generator from `from_hour` (0) up to `until_hour` (24). Once it's warm, it sells
   at `price`, from 0 to 120 a MWh. It can have several offers that don't overlap. Outside them it
   ramps down and goes cold. Warmth and output carry over midnight.
2. The real demand is drawn as the day is run, within about 10% of the forecast. Each hour, the
   cheapest power within the generators' ramps is `scheduled`. Equal prices are taken in the grid's
   order on odd days, and in reverse on even ones.
3. Power divides among the lines by a DC power flow. If one is overloaded, output is shifted as
   cheaply as it can be, which is called relief. Failing that, demand is cut. The line is reported
   as `relieved` or `cut_demand`, and each cut as an `overload` or a `shortage`.
4. A station earns its own price for what it generates, less its fuel, its starts and its hours of
   heating.

A generator is turned down when it makes less than the hour before, or less than was scheduled. Each
reason is `lower_demand`, `cheaper_power`, `overload` (with the lines), `less_relief` (the lines
need it less), `plan_ended`, `breakdown` or `tripped`. NOTES.md has the finer rules.

A statement has an entry for each generator's hour, and `totals` for each generator's day: its
`output` in MWh, the `starts` that it paid for, its `revenue`, `costs` and `earnings`, and the
megawatts that it was `turned_down` for each reason.

## Choosing an outlook

A day's outlook is `mild`, `cold`, `hot` or `holiday`, and sets its forecast. Day 1 is mild, and
later days are drawn at random unless the trainer has chosen. The shifts only see a day's outlook
once it's the next to be run.

So choose before you run the day before. After that the forecast is out, and choosing another
outlook, or withdrawing the choice, is 409 `too_late`.

## Rehearsing

A rehearsal runs the next day on paper, from the grid as the last day left it. Nothing is drawn at
random, submitted or paid. Its body has `day`, and may have:

- `offers`: the plan to try. Without it, the station's standing plan is used, or else the house's.
- `rivals`: guesses, from a station's name to its offers. Any other rival follows the house's plan.
- `breakdowns`: up to 200 what-ifs. The real ones to come play no part, even for the trainer.
- `demand_percent`: the share of the forecast to assume, from 90 to 110 (100). Halves are rounded
  up, and a town's demand is held up where it would fall by more than a fifth in an hour.

The reply has `day`, the `hours` of a day's report, and that station's `statement`.

## Routes

| Route | Who | For |
|-|-|-|
| `POST /join`, `POST /login` | anyone | A token, for a `name` and a `password` |
| `POST /logout`, `DELETE /me` | a member | Ending a session or an account |
| `GET /grid`, `GET /healthz` | anyone | The towns, lines and generators, and readiness |
| `POST /leagues`, `GET /leagues?from=&limit=` | a member | Founding a league as its trainer, and listing their own |

These are under `/leagues/:id`, and give 404 to anyone outside that league:

| Route | Who | For |
|-|-|-|
| `GET` | all | The standings and the next day |
| `DELETE` | trainer | Deleting the league |
| `PUT /stations/:station/shift` | trainer | Seating a member |
| `DELETE /stations/:station/shift` | trainer, that shift | Giving the station back to the house |
| `GET /forecast` | all | The next day's demand, by hour and town |
| `GET /generators` | all | Each one's `state`, `output` and `hours_to_warm`, as the next day will find it |
| `POST /stations/:station/rehearsal` | trainer, that shift | Trying the next day on paper |
| `PUT /stations/:station/plan` | that shift | Submitting or replacing the next day's plan |
| `GET /stations/:station/plan` | trainer, that shift | The plan that stands |
| `POST /days/:day/breakdowns` | trainer | Breaking a line or a generator on a day to come |
| `GET /breakdowns`, `DELETE /breakdowns/:id` | trainer | Listing and withdrawing those to come |
| `PUT /days/:day/outlook` | trainer | Choosing or replacing the `outlook` of a day to come |
| `GET /outlooks`, `DELETE /days/:day/outlook` | trainer | Listing and withdrawing the choices to come |
| `POST /days/:day/run` | trainer | Running the next day |
| `GET /days/:day` | all | Each hour's demand, flows, breakdowns and cuts |
| `GET /days/:day/statements` | all | Earnings and reasons. A shift only gets its own |

## What's proved and what's tested

The numbers are those of the rules in NOTES.md. What's *proved* holds for every input. What's
*checked* is enforced by the server as it runs. What's *tested* has no proof, and is only known for
the cases that were tried. `stet prove --thorough` and `stet test --thorough --scripts` run it all.

The proofs about a day cover every day that runs to its end. That a day always does is only tested.
So is the model of the lines that they rely on: which lines are out, which towns the rest join, and
that power divides by Kirchhoff's laws. It's also only tested that the routes run a day with the
standing plans and that day's breakdowns, and save and show what came of it.

**1. Balance**
- Proved: Each hour's report has every town's real demand. The MW that the statements pay for, plus
  those unserved, equal it exactly, and the cuts add up to what's unserved.
- Tested: A cut is rightly called an `overload` or a `shortage`.

**2. Generators' limits**
- Proved: Short of breaking or tripping, a generator keeps to its warm-up, ramp and capacity, from
  the state that the league had before the day to the state that it's left. It only trips if it
  can't stop within the hour, and the solver finds no dispatch that keeps it on beside those that
  stayed. Outside its plan it comes down as fast as it can. It only eases if the solver finds no
  dispatch that lets it stop, and then it still falls by at least a fifth. `hours_to_warm` is what's
  left of its warm-up, and is 0 just if an offer would run it.
- Checked: A day in which a generator would trip with nothing broken fails, and saves nothing.
- Tested: A generator only trips in an hour when something near it newly breaks. The solver finds a
  safe dispatch if there is one, though its limit of 500 tries means that it could miss one. The
  generators are shown as the last day left them.

**3. Lines' limits**
- Proved: Each reported flow is within its line's limit. It's what the statements' outputs and the
  demand served put on that line, to the nearest tenth.
- Checked: The limits hold because every dispatch is checked in exact arithmetic before it's used.
- Tested: Each relieved line is reported, and a cut names just the full lines that force it. Nothing
  is cut for the lines if that can be avoided, within the same 500 tries.

**4. Cheapest power**
- Proved: Generators are scheduled in order of price, with ties as above. No single MW could move to
  a cheaper generator, or from a cut to any generator, without breaking a generator's limit or a
  line's.
- Tested: Relief cuts least and then costs least, even where several generators have to move at
  once. With only 500 tries, it can miss the cheapest. On 180,000 drawn days, it did in 4 of
  2,760,000 hours of relief, by 1, 16, 46 and 178 crowns. In 12 more it took as cheap an answer that
  was further down the order, and it never cut more than the least. That was measured against a
  separate search that ran to its end.
- Tested: A day is run or rehearsed in under a second. A drawn one takes about 3 ms, and the slowest
  that a search found takes about 200 ms.

**5. Reasons**
- Proved: A generator's instructions add up to exactly what it was turned down by, and each gives a
  cause that occurred in that hour. It's never told of more `lower_demand`, `cheaper_power` or
  `less_relief` than there was. It's only told of an `overload` if the lines keep it from taking one
  more MW from dearer power or a cut.
- Tested: Two generators aren't told of the same megawatts, and an `overload` has the right
  megawatts and lines.

**6. Repaired lines**
- Proved: A sound line is only left out if the solver, with that line in, trips a generator that
  stayed on, and saves none that's ahead of it in order of price.
- Tested: Several lines return if they only can together. A repair only trips a generator to keep
  another that's ahead of it.

**7. Final results, and pay**
- Proved: Each generator has one entry an hour, with its plan's price, and is paid and charged
  exactly as this page and NOTES.md say. No route changes a day's results, and a day pays each
  station once, by its statement. Nothing but running a day changes a league's earnings, its
  generators' state or its outlook.
- Tested: Days and earnings survive crashes, retries and races.

**8. Totals**
- Proved: Each of a station's generators has totals, in the grid's order. They're the exact sums of
  its entries, with just the reasons that occurred. `starts` counts the entries that were charged
  more than an hour's heating.
- Tested: Those entries are its starts, and the routes show the totals.

**9. Outlooks**
- Proved: The real demand is within about 10% of the forecast for the outlook that the league had
  before the day, unless it's higher because it can't fall faster. When a day becomes the next, it's
  given the trainer's saved choice, if there is one, which then stands until the day is run. Running
  a day leaves later choices alone.
- Tested: The forecast that's shown is the one that's run. The routes save, list and withdraw just
  the choices that the trainer names, and refuse what they should. Choices survive crashes and
  races, and a day with none is drawn at random.

**10. Secrets**
- Proved: A shift is refused a rival's plan, the coming breakdowns and the chosen outlooks, and its
  list of statements has only its own. It gets the same reply or refusal from every GET, whatever is
  saved as a rival's plan, a breakdown to come or a choice of outlook. These proofs leave out
  timing, and another league's lists of breakdowns and outlooks. They trust each route to pass on
  its real caller, and a new GET needs a proof of its own.
- Tested: A write gives no secret away, by its reply or by what else it changes. Running a day is a
  write, and a price that its results show is no longer a secret. Leagues are kept apart.

**11. Faithful rehearsals**
- Proved: Running a day on paper, with the same plans, the same breakdowns in the same order, and
  the real demand, gives exactly the same reports and statements. A rehearsal's demand is the given
  share of the forecast, rounded and held up exactly as above.
- Tested: The route passes on the right plans, what-ifs, forecast and last hour's demand, shows the
  right statement, and refuses what it should.

**12. Private rehearsals**
- Proved: A rehearsal saves nothing. Its reply or refusal doesn't depend on another station's plan,
  a breakdown to come or a later day's choice of outlook, even for the trainer. A rival who asks to
  rehearse a station learns nothing of its plan. These proofs have the same limits as rule 10's.
- Tested: It leaves all that the others see as it was.

**13. Deleted accounts**
- Checked: No day is run on the plan of a deleted account.
- Tested: Its stations go back to the house at once, even in a crash or a race, and a refused
  deletion changes nothing.

**Who may change what**
- Proved: Only a station's shift writes its plan, though the trainer can drop it. Only the trainer
  changes the breakdowns or the choices of outlook. A plan passes its check just if it only offers
  its own station's generators, in hours that don't overlap.
- Checked: Only its trainer changes a league, though a shift may leave. Nobody has two roles in one,
  and the quotas on leagues and breakdowns hold.
- Tested: The route refuses a plan that fails its check.

## Finding your way in the code

The simulation is in src/power/, which knows nothing of HTTP or the store. Start at day.stet. The
proofs about a day's results meet at `play_day` in src/results.stet, and those about secrets are in
src/access.stet and src/privacy.stet. The rules about stored data are in src/state.stet, and are
checked at each change even where they're proved.

A module's tests are beside it. src/audit.tests checks drawn days from their reports and statements
alone, with its own power flow and its own rules of pay. test/run.stet plays and audits a whole
season on the built server.
