# Reviews

## 2027-01-08, after chosen outlooks
One small bug, and none in the outlook routes. All of this was tried on the built server.

- About 23,000 days with drawn plans and breakdowns, checked hour by hour with a separate power flow
  and solver: balance, ramps, flows, cuts, trips, reasons and standings. No day failed, and the
  slowest took 54 ms. No generator ever eased, so easing went untried.
- A season in which each day's two runs raced a choice or withdrawal of the next outlook, with nine
  kills. Every accepted choice held, and every day was paid once.
- Shifts, outsiders and strangers at the outlook routes, odd bodies and day numbers, repeated
  requests, the season's end, both quotas, and README.md's example.
- A second server on the same data, and a journal cut short. Both are refused.

### Bug: dearer power is sometimes taken though no line forces it
It's rare and small. Looking only for one generator's output that two cheaper ones could take over
found it in 16 of about 118,000 hours in which output was shifted. This was the worst, at 45 crowns.

**Input.** In a new league, `POST /stations/birch/rehearsal` with:

```json
{"day": 1, "breakdowns": [{"equipment": "eastport-kingsbury"}], "rivals": {
  "alder": [{"generator": "alder-coal", "price": 60}, {"generator": "alder-gas", "price": 110},
    {"generator": "alder-jet", "price": 110}],
  "cedar": [{"generator": "cedar-coal", "price": 90}, {"generator": "cedar-gas", "price": 100},
    {"generator": "cedar-jet", "price": 100}],
  "damson": [{"generator": "damson-coal", "price": 30}, {"generator": "damson-gas", "price": 20},
    {"generator": "damson-jet", "price": 70}]}}
```

Rehearse the other stations with the same plans to see their outputs.

**What it did.** In hour 17, cedar-coal makes 40 MW at 90. birch-gas, at 65, is held to 133, and
damson-jet, at 70, to 0. Both are told "Any more of its output would have overloaded a line."

**The right answer** is no dearer than cedar-coal 38, birch-gas 134 and damson-jet 1. That keeps to
every ramp, and serves the same demand. In exact fractions, every line stays under its limit. The
fullest are highfell-midvale at 109.86 of 110, highfell-eastport at 109.90 of 110,
southbay-kingsbury at 159.90 of 160 and midvale-kingsbury at 199.10 of 200. NOTES.md's rule 4 says
that dearer power is never taken unless a line or a generator's limits force it. NOTES.md only
allows rounding for cuts.

### For the owner to decide
1. **Should a repaired line wait, if that trips a cheaper generator in place of a dearer one?** In a
   new league, rehearse alder with `northmoor-highfell` broken until hour 12, and
   `northmoor-midvale` from hour 12. The repaired line stays `out` in hour 12, so alder-coal (at 40)
   trips and needs eight hours to warm up, while alder-gas (at 65) stays on. With the repair an hour
   earlier, the gas trips and the coal stays on, and alder earns 47,700 and not 29,260. NOTES.md
   says both that a line waits if it would trip a generator, and that generators are kept cheapest
   first. Here the first rule wins. In the 14,000 drawn days on which I timed waits, none lasted
   more than an hour.
2. **Should a deleted account's plan end at once?** Its station goes back to the house about 20 ms
   after `DELETE /me` gives 204. A day that was run in that gap still used the departed shift's
   plan.
3. **Is a cut that's slightly too large acceptable?** NOTES.md allows "a megawatt or so". Against
   the least cut in fractions, rounded up, about one overload cut in six was 1 MW more, and 5 of
   150,000 were 2 MW more. Whole megawatts can't always reach that least.

The other gaps that NOTES.md names are as it says. A `rate` can show a rival's standing price, a
trainer can seat any member without asking, and the next day's outlook can't be changed.
