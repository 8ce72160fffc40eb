# Notes

## Open questions about the spec
None.

## Rules that must always hold
1. Each hour, the whole megawatts generated plus the demand left unserved equal the demand exactly.
2. Short of a breakdown, my generator never starts or changes output faster than its limits allow.
3. No line carries more than its limit. An overload that can't be relieved cuts demand, and is
   reported.
4. Dearer power is never taken in place of mine, unless a line or a generator's limits force it,
   even where several generators would have to move at once.
5. I'm given a true reason for every megawatt that I'm told to turn down.
6. A day is run once and paid once, and its results never change.
7. No rival sees or changes my plan, and no shift knows of a breakdown or the real demand in
   advance. What a finished day shows, such as a rate or a generator's state at midnight, is no
   secret.
8. A day is run on the outlook that its forecast showed.
9. A rehearsal is faithful. Given the plans, breakdowns and demand that the real day turns out to
   have, with its what-ifs in the order of the real breakdowns, it gives exactly that day's report
   and my statement.
10. A rehearsal changes nothing, and nobody else in the league can tell that I ran one.
11. A rehearsal gives nothing away. Its reply or refusal is the same whatever the other stations
    have submitted, and whatever breakdowns are to come, even for the trainer.
12. A statement's totals agree exactly with its entries, whenever its day was run.
13. Once the trainer's choice of outlook is accepted, that day has that outlook, unless they replace
    or withdraw it.
14. Until a day is the next to be run, no shift can tell what outlook the trainer chose for it, or
    whether they chose at all.
15. My generator never trips just so that a dearer one can stay on while a repaired line waits.
16. Once my account is deleted, no day is run on my plan.

## Other rules
- A generator is paid its own price, and not one price for the whole market.
- Prices run from 0 to 120 a MWh, even for a shift that the grid can't do without.
- A generator may trip when something else's breakdown leaves its output with nowhere to go.
- No town's demand falls by more than a fifth in an hour, and every generator can shed a fifth of
  its capacity in an hour. Otherwise rules 1 and 2 couldn't both hold.
- An hour's cost is the sum of each generator's output times its offer. With the same generators on
  and lines in, no other whole outputs and cuts keep to every limit, serve as much, and cost less.
- A day runs, or is rehearsed, in under a second. For that, the cheapest may be missed in one hour
  of relief in 200 at most. On drawn days it was missed in 4 of 2,760,000, by 178 crowns at most.
- A cut is the least that whole megawatts allow. If the search runs out of tries, it may be a
  megawatt or so more.
- No generator is turned down so that a repaired line can return, even if the line waits for good.
- Anyone who can reach the service may sign up and found leagues, with no invitation.
- A shift is one account. Any trainer may seat any member by name, and that member may leave. Nobody
  has two roles in one league.
- A plan stands for later days until it's replaced, or its shift leaves.
- A station with no plan follows the house's: everything warm all day, at its fuel cost plus 20.
- Earnings and past statements belong to the station, so a new shift inherits them.
- A league's first day is mild, and follows a day that the house ran, so every generator is warm.
  Later outlooks are drawn at random, unless the trainer chose them.
- The next day's outlook can't be changed, or its choice withdrawn. Either is 409 `too_late`, so day
  1 is always mild. Choosing the outlook that it already has is accepted and listed, and withdrawing
  when it has no choice is 404.
- The real demand is drawn as the day is run, and is within about 10% of the forecast.
- Equal prices are taken in the order of the grid's generators on odd days, and in reverse on even.
- Output that's only taken because a generator can't fall faster is paid no more than the dearest
  offer that was chosen on its part of the grid in that hour, or its fuel cost if none was. So its
  `rate` can be a rival's price.
- A generator pays for heating in each hour that it's offered and sound, or still generating, and
  for a start if it was cold before that.
- Output outside a plan is paid its fuel cost at most. Nothing is paid for being turned down, and
  nobody is fined for a cut.
- If a generator's stopping would overload a line beyond relief, it's `easing`: it stays on, and
  falls by at least a fifth each hour. If either of two would do, the dearer one stops.
- A fall in output is shared among its causes, each up to its own size: `less_relief` if it's still
  relieving a line, then `lower_demand`, then `cheaper_power`. Cheaper generators get their share
  first. If the lines gave the rest to dearer power, that's an `overload`.
- If not all the generators can stay on after a breakdown, they're kept cheapest first, for as long
  as any one more fits. The rest trip.
- A generator that broke or tripped is cold. If its plan still offers it, it pays for another start
  and warms up again.
- A generator whose warm-up ends at midnight is shown as `warm`, though its last entry in the
  statement says `warming`.
- A day lists what's `broken`, and tries repaired lines, in the order that the trainer added them. A
  rehearsal goes by the order of its what-ifs.
- A repaired line stays `out` only if the first generator, in order of price, that trips one way and
  not the other would be tripped by switching it in. So a repair may trip a generator, but only to
  keep one that's ahead of it.
- Several repaired lines are tried one at a time by that test, starting again whenever one returns.
  Any that are left then return together, if that passes it.
- A line that only fills up as output is shifted is `normal`, though an `overload` may name it.
- A cut names the full lines that force it, and not those that only hold cheap power back. If either
  of two would force it alone, one is named. If only whole megawatts force it, every full line is.
- In a shortage, towns are cut in the grid's order, largest first, as far as the lines allow.
- A season has 365 days. A trainer has at most 20 leagues, each with at most 200 breakdowns to come.
- A trainer has to delete their leagues before their account.
- From the moment that an account is deleted, its stations are the house's, just as if the shift had
  left them. A refused deletion changes nothing.
- A rehearsal with more than 200 what-ifs is 400. Real breakdowns don't count toward that.
- Once the season is over, a rehearsal is refused as a plan is, with `too_late` or `no_such_day`.
- A request's body is at most 64 KiB, or 128 KiB for a rehearsal.
