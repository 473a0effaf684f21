# linestops

This is a Stet package for a traveler with a list of stops along one line, such as a crane on a rail
or a picker in a long aisle. It finds the best order for the stops, and says when each is reached and
where to turn around. It can make the waiting least, meet deadlines, or do both together. It compares
each answer with a *sweep*, which just goes to one end of the line and then to the other.

## A first program
Each stop has a *position* on the line, and may have a *weight* and a *deadline*. The traveler starts
at time 0, covers one unit of distance in one unit of time, and serves a stop instantly in passing.

- A route's *order* lists the stops as they're served, by their indexes in your list, from 0.
- A stop's *arrival* is the time when it's served. It's *late* if that's after its deadline.
- A route's *waiting* is the sum of each stop's weight times its arrival. So give a high weight to a
  stop that's costly to keep waiting.

Run these commands in an empty folder, with the path of this package's folder in place of `PACKAGE`:

```sh
stet new . tool empty
stet add PACKAGE me/linestops
```

Replace src/main.stet with this program, which plans four stops from position 0:

```stet
import me/linestops { Route, Stop }

fn show(title: Str, route: Route) {
  Console.print("{title}: order {route.order()}, turning at {route.turns}")
  Console.print("  arrivals {route.visits.map(visit => visit.arrival)}")
  Console.print("  waiting {route.waiting}, distance {route.distance}, {route.late().size} late")
}

fn main() {
  stops = [
    Stop { position: -20 },
    Stop { position: -2, weight: 10 },
    Stop { position: 3, weight: 10 },
    Stop { position: 40, deadline: 50 },
  ]

  plan = linestops.least_waiting(stops, 0)
  show("Sweep", plan.sweep)
  show("Least waiting", plan.route)

  on_time = linestops.meet_deadlines(stops, 0) catch linestops.Impossible(_) {
    Console.print("No order meets the deadlines.")
    return
  }

  show("On time", on_time.route)

  both = linestops.fewest_late(stops, 0) catch linestops.GaveUp(_) {
    Console.print("The search gave up.")
    return
  }

  show("Fewest late", both.route)
}
```

Then run `stet run`, which prints:

```text
Sweep: order [1, 0, 2, 3], turning at [-20]
  arrivals [2, 20, 43, 80]
  waiting 550, distance 80, 1 late
Least waiting: order [1, 2, 0, 3], turning at [-2, 3, -20]
  arrivals [2, 7, 30, 90]
  waiting 210, distance 90, 1 late
On time: order [2, 3, 1, 0], turning at [40]
  arrivals [3, 40, 82, 100]
  waiting 990, distance 100, 0 late
Fewest late: order [1, 2, 3, 0], turning at [-2, 40]
  arrivals [2, 7, 44, 104]
  waiting 238, distance 104, 0 late
```

The least-waiting route serves the two heavy stops first, but gets to the stop at 40 after its
deadline. The last route meets that deadline, and waits only a little more. demo/main.stet is a longer
example, which you can run from this folder with `stet run demo/main.stet`.

## The calls
Choose a call by what matters to you.

- If only the distance matters, call **`sweep(stops, start)`**. It returns the Route that goes to the
  nearer end and then to the other. A third argument, `:down` or `:up`, chooses the way to set out.
- If the waiting matters, call **`least_waiting(stops, start)`**. It returns a Plan with the least
  waiting, and of such orders a shortest one. It ignores deadlines.
- To meet every deadline and finish soonest, or to learn whether the deadlines can all be met, call
  **`meet_deadlines(stops, start)`**. It returns a Plan, or fails with `Impossible` if no order meets
  them. It ignores weights.
- If deadlines matter first and then waiting, or you need a route even when some deadlines have to go,
  call **`fewest_late(stops, start)`**. It returns a Plan with the fewest late stops, of those the least
  waiting, and of those the least distance. It's the only call that can be slow, or
  [give up](#giving-up).

They take and return these types.

- A **Stop** has a `position`, a `weight` (1 unless given, and never negative) and an optional
  `deadline`. Stops may come in any order, and may share a position. Making a Stop with a negative
  weight panics, so check one from outside with `linestops.Weight.of(n)`, which is none if it's negative.
- A **Route** has `visits` (each with the stop's `index` in your list, the `stop` and its `arrival`),
  `turns` (positions), `distance` and `waiting`. `order()` gives just the indexes, and `late()` gives the
  visits that miss their deadlines. The traveler stays at the last stop.
- A **Plan** has the `route`, and a `sweep` to compare it with. That goes to the nearer end first, unless
  you give [your usual sweep](#planning-against-your-usual-sweep). `waiting_saved()` and
  `extra_distance()` compare the two.

All numbers are whole, so choose a unit that's small enough, such as millimeters. Give a deadline as
the distance that could be traveled by then. Arriving at the deadline is on time.

Each call fails with `TooLarge` if the weights, or the round trips from the start to each stop, add up
to more than an Int holds (about 9.2 × 10^18). All but `fewest_late` take O(n log n) time and O(n)
memory. A million stops take about a quarter of a second, in a program that peaks near 300 MB.

## When some stops have to be late
`fewest_late` never fails because deadlines can't be met. A late stop is still served when it's first
reached, still counts toward the waiting, and is listed by `late()`. Each late stop counts as one,
whatever its weight, and stops that share a position count separately. Nobody gives way to a stop
that can never be on time.

**Saving one deadline can make a stop that's already late much later,** since how late a stop is only
counts through its waiting. From 0, take a stop at -1 that weighs 100 and is due at time 0, and one at
1000 that's due at 1000. To meet the second deadline, the first stop is served at time 2001, and not 1.

## Ties
- The crew isn't sent off its sweep for no gain. If the Plan's `sweep` is as good as the best order,
  it's the route.
- Each call judges that by its own measure alone. `least_waiting` keeps a sweep that ties even if it's
  late, and weights never break a tie for `meet_deadlines`.
- Distance is part of every call's measure. So a sweep toward the farther end is given up for a shorter
  route that's otherwise as good, even if that sweep is on time or waits no more.
- Distance comes last, though. For `least_waiting` and `fewest_late`, no saving in distance is worth any
  more waiting. The number of turns never counts.
- If several orders tie in all that a call goes by, and the Plan's sweep isn't among them, any of them
  may be returned.
- If both ends are equally far, a sweep that's given no direction goes down first.
- Stops that share a position are served in the order of your list, and those at the start at time 0.

## Planning against your usual sweep
Many cranes and pickers always set out the same way, whichever end is nearer. Pass that way as
`usual: :down` or `usual: :up` to any of the three planning calls, and the plan is measured against the
sweep that your site really runs. These calls use the first program's stops:

```stet
upward = linestops.least_waiting(stops, 0, usual: :up)
Console.print("{upward.sweep.order()}")  // [2, 3, 1, 0]
Console.print("{upward.route.order()}")  // [1, 2, 0, 3]
Console.print("{upward.waiting_saved()} saved")  // 780 saved
Console.print("{upward.extra_distance()} farther")  // -10 farther
```

- The Plan's `sweep` is what `sweep(stops, start, usual)` returns. If no stop lies that way, it goes
  straight the other way.
- `waiting_saved()` and `extra_distance()` are measured against that sweep, and either may be negative.
  It's also the sweep that wins [a tie](#ties).
- The direction doesn't bind the route, which may set out either way, and is as good as without it.
- A direction never makes a call fail. A list is too large, or its deadlines impossible, with it or
  without, and `fewest_late` never needs more effort.

## Giving up
`fewest_late` fails with `GaveUp` if its search takes more effort than a limit. That says nothing about
whether the deadlines can be met, and the call never returns a worse route in its place.

Effort is counted in partial routes, which are the ways of serving some of the stops that the search
has to keep. Each one that it has finished with counts as 1, and each that it's working on counts as 25,
since those take more memory. No clock is read, so the same call always ends the same way.

The limit is `default_effort_limit`, which is 60,000,000, unless you pass another as the third argument,
as in `fewest_late(stops, 0, effort_limit: 100_000_000)`. You can add `usual: :up` after that. Raising the
limit can turn giving up into a route, and changes nothing else. Each million allows up to about 10 MB,
and usually 0.05 s or less, though 0.15 s on the slowest lists. The lowest limit is 0. A negative one
panics, so check one from outside with `linestops.Effort.of(n)`.

### When it gives up
It never gives up in these two cases. In any other it may, even if every deadline can be met.

- `least_waiting`, given the same direction or none, is on time for every stop that the traveler could
  reach in time by going straight to it. That takes no effort, so any limit will do, and a million stops
  take about a quarter of a second.
- The stops are at 20 different positions or fewer, and the limit is 30,000,000 or more, as the default is.

The table shows what was measured on other lists.

| List | With the default limit |
|-|-|
| 500 stops spread evenly over 100,000 units, with a deadline on a quarter of them | It typically takes 0.02 s, and an effort of a million or two. The limit is reached at around 2,000 to 4,000 such stops. |
| The same, but the stops cluster near the start, and the nearer ones weigh more | It typically takes a second or two, up to 450 MB, and an effort of 20 to 50 million. The limit is reached at about 540 such stops, and now and then at fewer. |
| Thousands of different positions | **One deadline can be enough to give up, even if the sweep is the best route.** With stops at -1, 2, -3, 4 and so on, and only the one at 2 due, at time 2, it takes two seconds to answer 8,000 stops, and it gives up on 9,000. |
| Any list of up to a million stops | The hardest that were tried ended within 10 s and 800 MB, and most within 4 s. |

### What to do about it
If you get `GaveUp`, you can:
- Raise the limit, if you have the time and the memory.
- Round the positions so that there are fewer different ones, or split the list, but only
  [by the rules below](#rounding-or-splitting-a-list).
- Call `meet_deadlines`, which finds an on-time route if there is one, though it may wait more. If
  that's `Impossible`, `least_waiting` still gives a route, and its `late()` says who is late.

### Rounding or splitting a list
A plan is exact only for the list that was passed. If that was rounded, or is only a part, the plan
needn't be best for your real list, and **its `late()` can be empty while real deadlines are missed.**
Keep to these rules, and no stop that a plan shows as on time is really late.

- **To round,** round each position away from the start, and never to the nearest. Leave a stop that's
  at the start where it is, and keep the deadlines. Follow the plan's `turns`, and then go on to its last
  position, serving each real stop when it's first passed. Then no stop is reached later than planned,
  though one that's listed as late may be on time.

  From 0, stops at 140 and -40 round to 200 and -100. If the plan turns at 200, it reaches them at
  times 200 and 500, and the real stops are passed at 140 and 440.
- **To split,** start each part where the one before ended, and take the distance already traveled, in
  all the earlier parts, off its deadlines. That's because each plan's clock starts at 0.

  If the first part ends at 100 after a `distance` of 100, plan the second from 100. A stop at -100
  that's due at 250 is then due at 150, and is rightly listed as late.

To do both, round each part away from its own start, and go by the end and the `distance` of its plan.

## What's proved
What follows is proved for every input, given that Stet's standard library does what it says and
memory doesn't run out.

This is true of every route that a call returns, including a Plan's `sweep`:
- It serves each stop exactly once. Stops that share a position are served in the order of your list.
- Each arrival is the one before it plus the distance between the two stops, and `distance` and
  `waiting` follow exactly from the arrivals.
- A crane that goes from the start to each of `turns`, and then to the last stop, reverses at every
  turn and covers exactly `distance`. It first gets to each stop at that stop's arrival time, so it
  passes none without serving it.

This is true of the calls, with a direction or without:
- `sweep` serves the stops at the start, then those that lie the way it was told, and then the rest,
  nearest first on each side. It turns at most once. If it isn't told, it goes toward the nearer end,
  or down if they're equally far, and then no order is shorter.
- A Plan's `sweep` is just what `sweep` returns for the same direction, or for none.
- No order of the stops waits less than `least_waiting`'s route, and no order that waits as little is
  shorter.
- `meet_deadlines` serves no stop late, and no order that's on time finishes sooner. It fails with
  `Impossible` only when no order meets all the deadlines.
- No order beats `fewest_late`'s route: none has fewer late stops, none with as few waits less, and
  none that ties in both is shorter. If any order meets every deadline, so does that route.
- A Plan's route is its sweep, unless it beats the sweep by that call's measure above. With no direction,
  `meet_deadlines` always keeps a sweep that's on time.
- `fewest_late` doesn't give up in [the two cases above](#when-it-gives-up).
- The four calls always end, and never panic unless you pass a negative `effort_limit`. They fail with
  `TooLarge` just when the weights, or the round trips to the stops, add up to more than an Int holds.

This is true of the helpers:
- `order()` gives each visit's index. `is_late()` is true just when a visit comes after its deadline,
  and `late()` lists just those visits, in order.
- `waiting_saved()` is the sweep's waiting less the route's, and `extra_distance()` is the route's
  distance less the sweep's. On a Plan that a call returned, neither overflows. If the call was given
  no direction, `extra_distance()` is never negative.

The claims are in linestops.stet, route.stet and plan.stet, and the terms that they use are in
rules.stet. The proofs stop at the values that the calls return. Nothing says that a Route or a Plan
which you build or change yourself keeps these rules.

## What's checked at run time
- Making a Stop with a negative weight panics, and so does passing a negative `effort_limit`.
- `waiting_saved()` and `extra_distance()` panic if they overflow, which takes a Plan of your own making.

## What's only tested
- Tests check whether a `TooLarge` blames the distances or the weights, and each failure's message.
- They check that `fewest_late` does give up at its limit, that raising the limit changes nothing but
  giving up, and that a direction never makes it give up where its search would have finished without one.
- They check how many stops reach the default limit, whether they're evenly spread or cluster near the
  start.
- They check that the rules for rounding and splitting hide no late stop.
- The time and memory above were measured with test/large.stet and, for `fewest_late`, on other lists
  too. That script runs a million stops and prints the times, but sets no limit on them.

The tests also replay routes one unit of distance at a time, and compare the three searches with trying
every order, and with slow methods that grow the visited stretch in every possible way.

## Relying on the calls not to panic
Write `claim never panics` on your function that makes the calls. Your program's `stet prove` and
`stet release` then prove it, which takes up to a minute the first time.

```stet
pub fn compare(stops: [Stop], start: Int) -> (i128, Int)? {
  claim never panics

  plan = linestops.fewest_late(stops, start) catch _ { return none }
  (plan.waiting_saved(), plan.extra_distance())
}
```

That works for each of the four calls, with a direction or without, and for both comparisons on a Plan
that the call returned. If you take a limit as a parameter, make it a `linestops.Effort`.
test/caller.sh builds such a program. There are two things that don't work:
- A release refuses these calls under `must not panic`.
- If you mark a published copy as `trusted` in your package.stet, `claim never panics` isn't proved, so
  leave that word out if you need it. With it, your program takes the claims about what the calls
  return on the author's word, without proving them again. slow/publish.sh proves such a program.
