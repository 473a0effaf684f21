# Notes

## Open questions about the spec
None.

## Rules that must always hold
1. Every stop is served exactly once.
2. An arrival time is exactly the distance traveled until then.
3. No order has a lower weighted total than the least-waiting order, and no order that waits as
   little is shorter.
4. An order that's returned to meet deadlines meets them all.
5. Deadlines are declared impossible only when no order meets them all.
6. The traveler never passes a stop without serving it, and turns only where the route says.
7. A number that's too large is refused, and never gives a wrong answer.
8. No order beats the route that `fewest_late` returns: none has fewer late stops, none with as few
   waits less, and none that ties in both is shorter. So if any order meets every deadline, it does.
9. `fewest_late` gives up at its limit on effort, and never returns a worse route instead. Raising
   the limit can turn giving up into a route, and changes nothing else.
10. `fewest_late` never gives up if the least-waiting route has no late stop, whether that's the route
    for the same direction or for none. With the default limit, or any from 30,000,000 up, it never
    gives up on a list with at most 20 different positions.
11. A plan's sweep is just what `sweep` returns for the same direction, or for none, and both
    comparisons with it are exact.
12. A direction never makes a plan's route worse, and never makes a call fail that would succeed
    without it. A list is too large, or its deadlines impossible, whatever the direction.
13. If a list is rounded or split as README.md says, no stop that the plans show as on time is really
    late.
14. With the default limit, `fewest_late` ends within about ten seconds and a gigabyte on any list of
    up to a million stops, and answers the busy aisle of 500 stops in tests/model.tests.
15. A program that adds the package, without marking it `trusted`, can prove `claim never panics` of each
    call, and of both comparisons on a plan that a call returned.
16. The package publishes with no errors, and programs that trust it can assume its claims. So no type's
    claim, and no `proved require`, uses a definition from proofs/.

## Other rules
- `least_waiting` ignores deadlines, and `meet_deadlines` ignores weights, even in a tie. From 0, with
  stops at -1 and 1, `least_waiting` returns the plan's sweep even if that makes one of them late.
- If the plan's sweep is as good as the best order, by all that the call goes by, it's what's returned.
  So a sweep in a given direction is given up for a shorter route, even if it waits no more or is on time.
- If both ends are equally far, a sweep that's given no direction goes down first.
- A sweep that's told to set out a way where no stop lies goes straight the other way.
- Stops that share a position are served in the caller's order, and those at the start at time 0.
- A deadline before time 0 can't be met.
- `fewest_late` refuses numbers as too large before it spends any effort, so the limit never hides that.
