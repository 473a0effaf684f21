# Notes

## Open questions about the spec
None.

## Rules that must always hold
1. Every stop is served exactly once, when the traveler first gets to it. Its arrival is exactly the
   distance traveled until then, and the traveler turns only where the route says.
2. No order has a lower weighted total than the least-waiting order, and no order that waits as
   little is shorter.
3. `meet_deadlines` returns an order that meets every deadline, and declares them impossible only
   when no order does.
4. No order beats the route that `fewest_late` returns: none has fewer late stops, none with as few
   waits less, and none that ties in both is shorter. So if any order meets every deadline, it does.
5. `fewest_late` gives up at its limit on effort, and never returns a worse route instead. Raising
   the limit can turn giving up into a route, and changes nothing else.
   - At any limit, it answers if the least-waiting route, for the same direction or for none, has no
     late stop.
   - With the default limit, or any from 30,000,000 up, it answers a list with at most 20 different
     positions.
   - With the default limit, it answers the tests' `busy_aisle` of 500 stops, and ends within about
     ten seconds and a gigabyte on any list of up to a million stops.
6. A plan's sweep is just what `sweep` returns for the same direction, or for none, and both
   comparisons with it are exact. A direction never makes the route worse, and never makes a call fail
   that would succeed without it. A list is too large, or its deadlines impossible, whatever the direction.
7. A number that's too large is refused, and never gives a wrong answer.
8. If a list is rounded or split as README.md says, no stop that the plans show as on time is really
   late.
9. A program that adds the package, without marking it `trusted`, can prove `claim never panics` of each
   call, and of both comparisons on a plan that a call returned.
10. The package publishes with no errors, and programs that trust it can assume its claims. So no type's
    claim, and no `proved require`, uses a definition from proofs/.

## Other rules
- A deadline before time 0 can't be met, even at the start.
- `TooLarge` comes before any other failure, so neither `Impossible` nor `GaveUp` hides it. If the
  distances and the weights are both too large, it blames the distances.
