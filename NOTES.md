# Notes

## Rules that must always hold
1. **Balance.** Each hour, the whole megawatts generated plus the demand left unserved equal the
   demand exactly.
2. **Generators' limits.** Short of a breakdown, my generator never starts or changes output faster
   than its limits allow.
3. **Lines' limits.** No line carries more than its limit. An overload that can't be relieved cuts
   demand, and is reported.
4. **Cheapest power.** Dearer power is never taken in place of mine, unless a line or a generator's
   limits force it, even where several generators would have to move at once. With the same
   generators on and lines in, relief cuts the least that whole megawatts allow, and then costs the
   least, counting each generator's output times its offer. So that a day is run or rehearsed in
   under a second, the search may miss the cheapest in one hour of relief in 200 at most, and may
   then cut a megawatt or so more.
5. **Reasons.** I'm given a true reason for every megawatt that I'm told to turn down.
6. **Repaired lines.** My generator never trips just so that a dearer one can stay on while a
   repaired line waits. A repaired line stays `out` only if the first generator, in order of price,
   that trips one way and not the other would be tripped by switching it in. Several lines are tried
   one at a time by that test, starting again whenever one returns, and any that are left then
   return together if that passes it. No generator is turned down so that a line can return, even if
   the line waits for good.
7. **Final results.** A day is run once and paid once, and its results never change.
8. **Totals.** A statement's totals agree exactly with its entries, whenever its day was run.
9. **Outlooks.** A day is run on the outlook that its forecast showed. That's the trainer's choice,
   if one was accepted and hasn't been replaced or withdrawn. Once the forecast is out, choosing the
   outlook that it shows is still accepted and listed, and withdrawing when there's no choice is
   404.
10. **Secrets.** No rival sees or changes my plan, and no shift knows of a breakdown or the real
    demand in advance. Until a day is the next to be run, no shift can tell what outlook the trainer
    chose for it, or whether they chose at all. What a finished day shows, such as a rate or a
    generator's state at midnight, is no secret.
11. **Faithful rehearsals.** Given the plans, breakdowns and demand that the real day turns out to
    have, with its what-ifs in the order of the real breakdowns, a rehearsal gives exactly that
    day's report and my statement.
12. **Private rehearsals.** A rehearsal changes nothing, and nobody else in the league can tell that
    I ran one. Its reply or refusal is the same whatever the other stations have submitted, and
    whatever breakdowns are to come, even for the trainer.
13. **Deleted accounts.** From the moment that my account is deleted, its stations are the house's,
    just as if I had left them, and no day is run on my plan. A trainer has to delete their leagues
    first, and a refused deletion changes nothing.

## Other rules
### Leagues and plans
- A shift is one account, and nobody has two roles in one league.
- A plan stands for later days until it's replaced, or its shift leaves.
- Earnings and past statements belong to the station, so a new shift inherits them.
- A league's first day follows a mild day that the house ran, so every generator is warm.
- A season has 365 days. Once it's over, a rehearsal is refused as a plan is, with `too_late` or
  `no_such_day`.
- A trainer has at most 20 leagues, each with at most 200 breakdowns to come. Those don't count
  toward a rehearsal's what-ifs, and a rehearsal with too many is 400.
- A request's body is at most 64 KiB, or 128 KiB for a rehearsal.

### Running a day
- No town's demand falls by more than a fifth in an hour, and every generator can shed a fifth of
  its capacity in an hour. Otherwise rules 1 and 2 couldn't both hold.
- If a generator's stopping would overload a line beyond relief, it's `easing`: it stays on, and
  falls by at least a fifth each hour. If either of two would do, the dearer one stops.
- A generator may trip when something else's breakdown leaves its output with nowhere to go. If not
  all can stay on, they're kept cheapest first, for as long as any one more fits.
- A generator that broke or tripped is cold. If its plan still offers it, it pays for another start
  and warms up again.
- A day lists what's `broken`, and tries repaired lines, in the order that the trainer added them. A
  rehearsal goes by the order of its what-ifs.
- In a shortage, towns are cut in the grid's order, largest first, as far as the lines allow.

### Pay
- Output that's only taken because a generator can't fall faster is paid no more than the dearest
  offer that was chosen on its part of the grid in that hour, or its fuel cost if none was. So its
  `rate` can be a rival's price.
- Output outside a plan is paid its fuel cost at most. Nothing is paid for being turned down, and
  nobody is fined for a cut.
- A generator pays for heating in each hour that it's offered and sound, or still generating, and
  for a start if it was cold before that.

### What's reported
- A fall in output is shared among its causes, each up to its own size: `less_relief` if it's still
  relieving a line, then `lower_demand`, then `cheaper_power`. Cheaper generators get their share
  first. If the lines gave the rest to dearer power, that's an `overload`.
- A line that only fills up as output is shifted is `normal`, though an `overload` may name it.
- A cut names the full lines that force it, and not those that only hold cheap power back. If either
  of two would force it alone, one is named. If only whole megawatts force it, every full line is.
- A generator whose warm-up ends at midnight is shown as `warm`, though its last entry in the
  statement says `warming`.
