# Notes

## Open questions about the spec
- **Is a generator paid its own price, or one price for the whole market?** "What to charge" is
  read as its own price.
- **What gives way when a breakdown leaves a generator's output with nowhere to go?** Cutting demand
  can't help then. "Short of a breakdown" is read as letting that generator trip, even though it
  was something else that broke.
- **What if demand falls faster than the generators can turn down?** Then the balance and the limits
  couldn't both hold. The service makes up the demand, so it rules this out: no town's demand falls
  by more than a fifth in an hour, and every generator can shed a fifth of its capacity in an hour.
  Letting a trainer enter demand or generators would reopen the question.
- **Is there a highest price?** Demand doesn't respond to price, so a shift that the grid can't do
  without could charge anything. Prices run from 0 to 120 a MWh.
- **May a shift learn a rival's price from a day that's been run?** Today it can. A generator that
  can't fall faster is paid the dearest chosen offer, and its statement shows that `rate`. Plans
  stand, so that may be tomorrow's price too. Paying its fuel cost would hide it, and pay less.
- **Does a cut have to be the very smallest?** It's solved in fractions and rounded, so on drawn
  days at least one cut in 13 is a megawatt more than it need be. An exact search is far slower.
- **Should generators be turned down so that a repaired line can return?** They aren't, so a line
  can in principle wait for good. On the league's grid a wait is very rare.
- **May anyone who can reach the service use it?** Anyone can sign up, fill about 170 MB with 20
  seasons, and seat any member without asking. An open network would need invitations.

## Rules that must always hold
1. Each hour, the whole megawatts generated plus the demand left unserved equal the demand exactly.
2. Short of a breakdown, my generator never starts or changes output faster than its limits allow.
3. No line carries more than its limit. An overload that can't be relieved cuts demand, and is
   reported.
4. Dearer power is never taken in place of mine, unless a line or a generator's limits force it.
5. I'm given a true reason for every megawatt that I'm told to turn down.
6. A day is run once and paid once, and its results never change.
7. No rival sees or changes my plan, and no shift knows of a breakdown or the real demand in advance.
   What a past day shows of my prices is an open question, above.
8. A day is run on the outlook that its forecast showed.

## Other rules
- A shift is one account. Any trainer may seat any member by name, and that member may leave. Nobody
  has two roles in one league.
- A plan stands for later days until it's replaced, or its shift leaves.
- A station with no plan follows the house's: everything warm all day, at its fuel cost plus 20.
- Earnings and past statements belong to the station, so a new shift inherits them.
- A league's first day is mild, and follows a day that the house ran, so every generator is warm.
  Later outlooks are drawn at random.
- The real demand is drawn as the day is run, and is within about 10% of the forecast.
- Equal prices are taken in the order of the grid's generators on odd days, and in reverse on even.
- Output that's only taken because a generator can't fall faster is paid no more than the dearest
  offer that was chosen on its part of the grid in that hour, or its fuel cost if none was.
- A generator pays for heating in each hour that it's offered and sound, or still generating, and
  for a start if it was cold before that.
- Output outside a plan is paid its fuel cost at most. Nothing is paid for being turned down, and
  nobody is fined for a cut.
- If a generator's stopping would overload a line beyond relief, it's `easing`: it stays on, and
  falls by at least a fifth each hour. If either of two would do, the dearer one stops.
- A fall in output is shared among its causes, each up to its own size: `less_relief` if it's still
  relieving a line, then `lower_demand`, then `cheaper_power`. Cheaper generators get their share
  first. If the lines gave the rest to dearer power, that's an `overload`.
- If not all the generators can stay on after a breakdown, they're kept cheapest first, for as long
  as any one more fits. The rest trip.
- A generator that broke or tripped is cold. If its plan still offers it, it pays for another start
  and warms up again.
- A repaired line stays `out` for as long as switching it back in would trip a generator.
- A line that only fills up as output is shifted is `normal`, though an `overload` may name it.
- A cut names the full lines that force it, and not those that only hold cheap power back. If either
  of two would force it alone, one is named. If only whole megawatts force it, every full line is.
- In a shortage, towns are cut in the grid's order, largest first, as far as the lines allow.
- A season has 365 days. A trainer has at most 20 leagues, each with at most 200 breakdowns to come.
- A trainer has to delete their leagues before their account.
