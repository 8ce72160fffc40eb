# Notes

## Open questions about the spec
- **Is a generator paid its own price, or one price for the whole market?** "What to charge" is
  read as its own price.
- **What gives way when a breakdown leaves a generator's output with nowhere to go?** Cutting demand
  can't help then. "Short of a breakdown" is read as letting that generator trip, even though it
  was something else that broke.
- **What if demand falls faster than the generators can turn down?** Then the balance and the limits
  couldn't both hold. The service makes up the demand, so it rules this out: no town's demand falls
  by more than a fifth in an hour, and every generator can shed a fifth of its capacity in an hour.
  Letting a trainer enter demand or generators would reopen the question.
- **Is there a highest price?** Demand doesn't respond to price, so a shift that the grid can't do
  without could charge anything. Prices run from 0 to 120 a MWh.

## Rules that must always hold
1. Each hour, the whole megawatts generated plus the demand left unserved equal the demand exactly.
2. Short of a breakdown, my generator never starts or changes output faster than its limits allow.
3. No line carries more than its limit. An overload that can't be relieved cuts demand, and is
   reported.
4. Dearer power is never taken in place of mine, unless a line or a generator's limits force it.
5. I'm given the reason for every megawatt that I'm told to turn down.
6. A day is run once and paid once, and its results never change.
7. No rival sees or changes my plan, and no shift knows of a breakdown or the real demand in advance.
