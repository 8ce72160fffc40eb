# Tomorrow's Load

A power station league, as an HTTP service. Up to four control room shifts each run a station on one
small grid. Knowing only a forecast, they say which generators to warm up tomorrow and what to
charge. Their trainer adds breakdowns and runs the day. Each shift then gets its earnings, and the
reason for every instruction to turn down.

## Running it

    stet build
    tmp/main

It listens on `HOST` and `PORT` (127.0.0.1:8080), and keeps its data in the folder `DATA` (data).
This plays one day, using curl and jq:

```sh
api=127.0.0.1:8080
sign_up() { curl -s $api/join -d "name=$1&password=a+long+password" | jq -r .token; }
tess="Authorization: Bearer $(sign_up tess)"
ann="Authorization: Bearer $(sign_up ann)"

league=$api/leagues/$(curl -s -H "$tess" $api/leagues --json '{"name": "Winter"}' | jq -r .id)
curl -s -H "$tess" -X PUT $league/stations/alder/shift --json '{"name": "ann"}'

curl -s -H "$ann" $league/forecast
curl -s -H "$ann" -X PUT $league/stations/alder/plan --json '{"day": 1, "offers": [
  {"generator": "alder-coal", "price": 55},
  {"generator": "alder-gas", "price": 62, "from_hour": 4, "until_hour": 22}]}'

curl -s -H "$tess" $league/days/1/breakdowns \
  --json '{"equipment": "highfell-eastport", "from_hour": 17, "until_hour": 20}'
curl -s -H "$tess" -X POST $league/days/1/run

curl -s -H "$ann" $league/days/1 | jq '.hours[18]'
curl -s -H "$ann" $league/days/1/statements | jq '.statements[0].entries[] | select(.hour == 17)'
```

## How a day works

Each station has a coal, a gas and a jet generator. Coal is cheapest to burn, and takes eight hours
to warm up. Gas takes three, and the jet none. Power is in whole MW, and money in whole crowns.

1. An offer heats a generator from `from_hour` (0) up to `until_hour` (24). Once it's warm, it sells
   at `price`, from 0 to 120 a MWh. It can have several offers that don't overlap. Outside them it
   ramps down and goes cold. Warmth and output carry over midnight.
2. Each hour, the cheapest power within the generators' ramps is `scheduled`.
3. Power divides among the lines by a DC power flow. If one is overloaded, output is shifted as
   cheaply as it can be, and failing that, demand is cut. The line is reported as `relieved` or
   `cut_demand`, and each cut as an `overload` or a `shortage`.
4. A station earns its price for what it generates, less its fuel, its starts and its hours of
   heating.

A generator is turned down when it makes less than the hour before, or less than was scheduled. The
reason is `lower_demand`, `cheaper_power`, `overload` (with the lines), `less_relief` (the lines need
it less), `plan_ended`, `breakdown` or `tripped`. NOTES.md has the finer rules.

## Routes

| Route | Who | For |
|-|-|-|
| `POST /join`, `POST /login` | anyone | A token, for a `name` and a `password` |
| `POST /logout`, `DELETE /me` | a member | Ending a session or an account |
| `GET /grid`, `GET /healthz` | anyone | The towns, lines and generators, and readiness |
| `POST /leagues`, `GET /leagues?from=&limit=` | a member | Founding a league as its trainer, and listing their own |

These are under `/leagues/:id`, and give 404 to anyone outside that league:

| Route | Who | For |
|-|-|-|
| `GET` | all | The standings and the next day |
| `DELETE` | trainer | Deleting the league |
| `PUT /stations/:station/shift` | trainer | Seating a member |
| `DELETE /stations/:station/shift` | trainer, that shift | Giving the station back to the house |
| `GET /forecast` | all | The next day's demand, by hour and town |
| `PUT /stations/:station/plan` | that shift | Submitting or replacing the next day's plan |
| `GET /stations/:station/plan` | trainer, that shift | The plan that stands |
| `POST /days/:day/breakdowns` | trainer | Breaking a line or a generator on a day to come |
| `GET /breakdowns`, `DELETE /breakdowns/:id` | trainer | Listing and withdrawing those to come |
| `POST /days/:day/run` | trainer | Running the next day |
| `GET /days/:day` | all | Each hour's demand, flows, breakdowns and cuts |
| `GET /days/:day/statements` | all | Earnings and reasons. A shift only gets its own |

## What's checked

**Proved**
- In each hour's report, the MW generated plus those unserved equal the demand. That this covers
  every town, and matches the statements, is only tested.
- In any one hour, a generator that hasn't broken or tripped keeps to its warm-up, ramp and capacity.
  Handing its state on to the next hour is only tested.
- The schedule takes a generator above its least only once all those ahead of it are at their most,
  and it stands if no line is overloaded. Putting them in order of price is only tested.
- A generator's instructions to turn down add up to exactly what it was turned down by. That each
  gives the right reason is only tested.
- A generator is never paid over its offer, and a statement's earnings are its entries' revenue less
  their costs. The costs themselves are only tested.
- A shift's request for a rival's plan or for the coming breakdowns is refused, and its list of
  statements has only its own. That no route gives them away by other means is only tested.

**Checked at run time**
- Every dispatch is checked in exact arithmetic against every line's limit.
- A day in which a generator would trip with nothing broken fails, and saves nothing.
- Every change to the data is checked: a day is paid once, results never change, and only a
  station's shift writes its plan.

**Only tested**
- The flows obey Kirchhoff's laws, and every cut is reported with its cause.
- Dearer power only displaces cheaper power for the sake of a full line.
- Relief cuts as little as it can, and then costs as little. It's solved in fractions and then
  rounded, so it can cut a megawatt or so more than the best whole numbers would.
- Days and earnings survive crashes, retries and races.

The simulation is in src/power/, which knows nothing of HTTP or storage. Start at day.stet.
