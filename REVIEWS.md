# Reviews

## 2027-01-08, a second look
Two bugs against rule 4. They're like the one in the review below, but are worth thousands of crowns
in an hour. Both are rare: of 8,630 drawn days with ordinary prices, three were out by 500 crowns or
more. All of this was tried on the built server.

- About 270,000 rehearsed days, with up to 200 what-ifs. None failed. Most were steered toward one
  kind of trouble, and checked for that: dear relief or too large a cut (against a separate search
  in whole MW), easing, a long wait or a slow day. The worst cut was 1 MW too large, the longest
  wait of a repaired line was an hour, and the slowest day took 42 ms.
- Easing, which the last review never reached. It takes a plan that ends at the wrong moment, such
  as just as highfell-midvale and eastport-kingsbury both break. In 665 cases it was always needed,
  fell by a fifth, was paid its fuel at most, and was over in an hour.
- A league 30 days in, saved by the first release (c90dfd1) and opened by this one. Its results,
  plan and breakdowns were the same, and it could use totals, rehearsals and outlooks. The first
  release then refused the data, and left it whole.
- Twenty full seasons (171 MB), paging through them, and deleting them during reads and kills.
- 300 days of a plan racing its shift's dismissal, and of breakdowns added and withdrawn during the
  run.
- Odd names and plans, misspelt and repeated fields, a dismissed shift's repeat, and a deleted
  account's name taken by someone else.

### Bug: one needless MW nearly doubles a generator's pay
**Input.** In a new league, `POST /stations/damson/rehearsal` with:

```json
{"day": 1, "demand_percent": 97,
  "breakdowns": [{"equipment": "eastport-kingsbury", "from_hour": 1, "until_hour": 22}],
  "offers": [{"generator": "damson-coal", "price": 80}, {"generator": "damson-gas", "price": 80},
    {"generator": "damson-jet", "price": 91}],
  "rivals": {
    "alder": [{"generator": "alder-coal", "price": 40}, {"generator": "alder-gas", "price": 45},
      {"generator": "alder-jet", "price": 90}],
    "birch": [{"generator": "birch-coal", "price": 40}, {"generator": "birch-gas", "price": 45},
      {"generator": "birch-jet", "price": 90}],
    "cedar": [{"generator": "cedar-coal", "price": 41}, {"generator": "cedar-gas", "price": 45},
      {"generator": "cedar-jet", "price": 91}]}}
```

**What it did.** In hour 21, damson-coal falls from 160 to 129, which is 1 MW more than its ramp
forces. So all 129 MW are paid its own price of 80, which is 10,320 crowns. The gas generators, at
45, make 98 (alder), 0 (birch) and 45 (cedar).

**The right answer** is damson-coal 128, with the gas at 97, 1 and 46. That keeps to every ramp and
serves all the demand. In exact fractions, midvale-kingsbury and eastport-southbay are just full,
and no line is over. So nothing forces the MW at 80. Without it, NOTES.md pays damson-coal the
dearest chosen offer, 45, which is 5,760. Damson is overpaid by 4,560 crowns.

One such MW also lifts the rate of every other generator that can't fall faster. The most that I
found was 11,120 crowns in an hour, over all the stations.

### Bug: in an hour with a cut, relief can be both dearer and serve less than it could
**Input.** In a new league, `POST /stations/birch/rehearsal` with this. Nothing is broken.

```json
{"day": 1, "demand_percent": 109,
  "offers": [{"generator": "birch-coal", "price": 40}, {"generator": "birch-gas", "price": 45},
    {"generator": "birch-jet", "price": 90}],
  "rivals": {"alder": [{"generator": "alder-gas", "price": 65}], "cedar": [],
    "damson": [{"generator": "damson-coal", "price": 41}, {"generator": "damson-gas", "price": 66},
      {"generator": "damson-jet", "price": 120}]}}
```

**What it did.** Hour 19 is the first row. birch-gas and alder-gas are told `overload`.

| | Cut in kingsbury | Cut in eastport | alder-gas, at 65 | birch-gas, at 45 | damson-jet, at 120 | The hour's cost |
|-|-|-|-|-|-|-|
| The program | 113 | 0 | 198 | 118 | 95 | 55,740 |
| The least cut | 90 | 22 | 200 | 125 | 87 | 55,225 |
| The same cut | 66 | 47 | 200 | 134 | 77 | 54,430 |

**The right answer** is the second row, or the third if the spare MW of cut is allowed. Both keep to
every ramp, and to every line's limit in exact fractions. So for the cut that it made, the program
took 18 MW at 120 that cheaper generators could have made, for 1,310 crowns more. README.md says
that relief cuts as little as it can and then costs as little, or "a little more". Only a shortage
has a rule on which town is cut. The most that I found was 2,140 crowns in an hour.

## 2027-01-08, after chosen outlooks
One small bug, and none in the outlook routes. All of this was tried on the built server.

- About 23,000 days with drawn plans and breakdowns, checked hour by hour with a separate power flow
  and solver: balance, ramps, flows, cuts, trips, reasons and standings. No day failed, and the
  slowest took 54 ms. No generator ever eased, so easing went untried.
- A season in which each day's two runs raced a choice or withdrawal of the next outlook, with nine
  kills. Every accepted choice held, and every day was paid once.
- Shifts, outsiders and strangers at the outlook routes, odd bodies and day numbers, repeated
  requests, the season's end, both quotas, and README.md's example.
- A second server on the same data, and a journal cut short. Both are refused.

### Bug: dearer power is sometimes taken though no line forces it
It's rare and small. Looking only for one generator's output that two cheaper ones could take over
found it in 16 of about 118,000 hours in which output was shifted. This was the worst, at 45 crowns.

**Input.** In a new league, `POST /stations/birch/rehearsal` with:

```json
{"day": 1, "breakdowns": [{"equipment": "eastport-kingsbury"}], "rivals": {
  "alder": [{"generator": "alder-coal", "price": 60}, {"generator": "alder-gas", "price": 110},
    {"generator": "alder-jet", "price": 110}],
  "cedar": [{"generator": "cedar-coal", "price": 90}, {"generator": "cedar-gas", "price": 100},
    {"generator": "cedar-jet", "price": 100}],
  "damson": [{"generator": "damson-coal", "price": 30}, {"generator": "damson-gas", "price": 20},
    {"generator": "damson-jet", "price": 70}]}}
```

Rehearse the other stations with the same plans to see their outputs.

**What it did.** In hour 17, cedar-coal makes 40 MW at 90. birch-gas, at 65, is held to 133, and
damson-jet, at 70, to 0. Both are told "Any more of its output would have overloaded a line."

**The right answer** is no dearer than cedar-coal 38, birch-gas 134 and damson-jet 1. That keeps to
every ramp, and serves the same demand. In exact fractions, every line stays under its limit. The
fullest are highfell-midvale at 109.86 of 110, highfell-eastport at 109.90 of 110,
southbay-kingsbury at 159.90 of 160 and midvale-kingsbury at 199.10 of 200. NOTES.md's rule 4 says
that dearer power is never taken unless a line or a generator's limits force it. NOTES.md only
allows rounding for cuts.

### For the owner to decide
1. **Should a repaired line wait, if that trips a cheaper generator in place of a dearer one?** In a
   new league, rehearse alder with `northmoor-highfell` broken until hour 12, and
   `northmoor-midvale` from hour 12. The repaired line stays `out` in hour 12, so alder-coal (at 40)
   trips and needs eight hours to warm up, while alder-gas (at 65) stays on. With the repair an hour
   earlier, the gas trips and the coal stays on, and alder earns 47,700 and not 29,260. NOTES.md
   says both that a line waits if it would trip a generator, and that generators are kept cheapest
   first. Here the first rule wins. In the 14,000 drawn days on which I timed waits, none lasted
   more than an hour.
2. **Should a deleted account's plan end at once?** Its station goes back to the house about 20 ms
   after `DELETE /me` gives 204. A day that was run in that gap still used the departed shift's
   plan.
3. **Is a cut that's slightly too large acceptable?** NOTES.md allows "a megawatt or so". Against
   the least cut in fractions, rounded up, about one overload cut in six was 1 MW more, and 5 of
   150,000 were 2 MW more. Whole megawatts can't always reach that least.

The other gaps that NOTES.md names are as it says. A `rate` can show a rival's standing price, a
trainer can seat any member without asking, and the next day's outlook can't be changed.
