# Notes

## Open questions about the spec
- **Of the orders that wait least, should the shortest be returned?** The spec asks only for the
  lowest total, so a tie may go to a longer route with a needless turn. From 0, with stops at -1 and 5
  that weigh 1, and at 6 and -1000 that weigh 0, the route is -1, 5, -1000, 6 and covers 2018. The
  order -1, 5, 6, -1000 waits the same and covers 1014. It can also happen when no weight is 0.
- **Should the least-waiting order also meet deadlines?** The spec names them as separate ways to
  order, and asks for "the lowest possible weighted total". So that order ignores deadlines and
  lists the stops that it makes late, and the deadline order ignores weights. That holds in a tie
  too: from 0, with stops at -1 and 1, it goes down first even if the stop at 1 is due at time 1.
- **Which order is wanted when several meet the deadlines?** One that finishes soonest, even if
  another finishes as soon and waits far less.
- **Which way does a plain sweep go first?** To the nearer end, which makes it the shorter sweep.
- **Does the traveler come back?** No. A route ends at its last stop.

## Rules that must always hold
1. Every stop is served exactly once.
2. An arrival time is exactly the distance traveled until then.
3. No order has a lower weighted total than the least-waiting order.
4. An order that's returned to meet deadlines meets them all.
5. Deadlines are declared impossible only when no order meets them all.
6. The traveler never passes a stop without serving it, and turns only where the route says.
7. A number that's too large is refused, and never gives a wrong answer.

## Other rules
- If the sweep is as good as the best order, the sweep is what's returned.
- If both ends are equally far, a sweep goes down first.
- A sweep that's told to set out a way where no stop lies goes straight the other way.
- Stops that share a position are served in the caller's order, and those at the start at time 0.
- A deadline before time 0 can't be met.
