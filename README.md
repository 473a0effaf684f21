# linestops

Orders stops along one line, such as a crane's rail or a long aisle, and says exactly where to turn
around. It can sweep, make the weighted total of waiting least, meet deadlines, or plan for
deadlines and waiting together.

Add it to a Stet program with `stet add PATH_TO_THIS_FOLDER me/linestops`, and then:

    import me/linestops { Stop }

    fn main() {
      stops = [
        Stop { position: -20 },
        Stop { position: -2, weight: 10 },
        Stop { position: 3, weight: 10 },
        Stop { position: 40, deadline: 50 },
      ]

      plan = linestops.least_waiting(stops, 0)
      Console.print("{plan.route.order()}")  // [1, 2, 0, 3]
      Console.print("turning at {plan.route.turns}")  // turning at [-2, 3, -20]
      Console.print("{plan.route.waiting} against {plan.sweep.waiting}")  // 210 against 550

      on_time = linestops.meet_deadlines(stops, 0) catch linestops.Impossible(_) {
        Console.print("no order meets the deadlines")
        return
      }

      Console.print("{on_time.route.visits.map(visit => visit.arrival)}")  // [3, 40, 82, 100]

      both = linestops.fewest_late(stops, 0) catch linestops.GaveUp(_) {
        Console.print("the search gave up")
        return
      }

      Console.print("{both.route.order()}")  // [1, 2, 3, 0]
      Console.print("{both.route.late().size} late, waiting {both.route.waiting}")  // 0 late, waiting 238
    }

demo/main.stet is a longer example.

## The calls
| Call | Returns |
|-|-|
| `sweep(stops, start)` | The Route that goes to the nearer end and then to the other. A third argument, `:down` or `:up`, chooses the way to set out. |
| `least_waiting(stops, start)` | A Plan with the lowest sum of weight times arrival, and of such orders a shortest one. It ignores deadlines. |
| `meet_deadlines(stops, start)` | A Plan that meets every deadline and finishes soonest. It ignores weights, and fails with `Impossible` if no order meets them. |
| `fewest_late(stops, start)` | A Plan with the fewest late stops, of those the least waiting, and of those the least distance. It fails with `GaveUp` if that takes too much effort. A third argument, `effort_limit`, says how much. |

The three planning calls also take `usual: :down` or `usual: :up`, to
[plan against your usual sweep](#planning-against-your-usual-sweep).

Choose by what matters:
- Only the distance: `sweep`.
- The waiting, and no deadlines: `least_waiting`.
- Every deadline and finishing soon, or just whether the deadlines can all be met: `meet_deadlines`.
- Deadlines and then waiting, or a route even when some deadlines have to go: `fewest_late`. It's the
  only one that can be slow, or give up.

- A **Stop** has a `position`, a `weight` (1 unless given, and never negative) and an optional
  `deadline`. Stops may come in any order, and may share a position. Making a Stop with a negative
  weight panics, so check one from outside with `linestops.Weight.of(n)`, which is none if it's negative.
- A **Route** has `visits` (each with the stop's `index` in your list, the `stop` and its `arrival`),
  `turns` (positions), `distance` and `waiting`. `order()` gives just the indexes, and `late()` the
  visits that miss their deadlines.
- A **Plan** has the `route` and a `sweep`, which is the plain one, to the nearer end first, unless you
  give a direction. `waiting_saved()` and `extra_distance()` compare them.

All numbers are whole, so choose a unit that's small enough, such as millimeters. The traveler starts
at time 0, covers one unit of distance in one unit of time, and stays at the last stop. So give a
deadline as the distance that could be traveled by then. Arriving at the deadline is on time.

For `least_waiting`, waiting comes first: no saving in distance is worth any more waiting. Among the
orders that wait least, it's distance that counts, and not the number of turns. If several orders
tie in both waiting and distance, and the Plan's sweep isn't among them, any of them may be returned.
The same goes for `meet_deadlines`, if several orders are on time and finish equally soon, and
for `fewest_late`, if several tie in late stops, waiting and distance.

Each call fails with `TooLarge` if the weights, or the round trips from the start to each stop, add up
to more than an Int holds (about 9.2 × 10^18). All but `fewest_late` take O(n log n) time and O(n)
memory: a million stops take about a quarter of a second, in a program that peaks near 300 MB.

## Planning against your usual sweep
Many cranes and pickers always set out the same way, whichever end is nearer. Give that way as
`usual`, and the plan is measured against the sweep that your site really runs. With the stops above:

    plan = linestops.least_waiting(stops, 0, usual: :up)
    Console.print("{plan.sweep.order()}")  // [2, 3, 1, 0]
    Console.print("{plan.route.order()}")  // [1, 2, 0, 3]
    Console.print("{plan.waiting_saved()} saved, {plan.extra_distance()} farther")  // 780 saved, -10 farther

    on_time = linestops.meet_deadlines(stops, 0, usual: :up)  // The route is that sweep.
    both = linestops.fewest_late(stops, 0, usual: :up)
    limited = linestops.fewest_late(stops, 0, effort_limit: 1000, usual: :up)

- The Plan's `sweep` is what `sweep(stops, start, usual)` returns. If no stop lies that way, it goes
  straight the other way.
- `waiting_saved()` and `extra_distance()` are measured against that sweep, and either may be negative.
- The direction doesn't bind the route, which may set out either way, and is as good as without it.
- The crew isn't sent off its sweep for no gain: if that sweep is as good as the best order, it's the
  route. Each call judges that by its own measure. So `least_waiting` keeps a sweep that ties even if
  it's late, and `meet_deadlines` leaves one that's on time if another order finishes sooner.
- A direction never makes a call fail. A list is too large, or its deadlines impossible, with it or
  without, and `fewest_late` never needs more effort.

## Deadlines and waiting together
`fewest_late` never fails because deadlines can't be met. A late stop is still served when it's first
reached, still counts toward the waiting, and is listed by `late()`. Each late stop counts as one,
whatever its weight, and stops that share a position count separately. Nobody gives way to a stop
that can never be on time.

**Saving one deadline can make a stop that's already late much later,** since how late a stop is only
counts through its waiting. From 0, take a stop at -1 that weighs 100 and is due at time 0, and one at
1000 that's due at 1000. To meet the second deadline, the first stop is served at time 2001, and not 1.

### The limit on effort
Effort is counted in partial routes: the ways of serving some of the stops that the search has to
keep. Each one that it has finished with counts as 1, and each that it's working on counts as 25,
since those take more memory. No clock is read, so the same call always ends the same way.

The limit is `default_effort_limit`, which is 60,000,000, unless you pass another, as in
`fewest_late(stops, 0, effort_limit: 100_000_000)`. The lowest is 0. Raising it can turn giving up into
a route, and changes nothing else. Each million allows up to about 10 MB, and usually 0.05 s or less,
though 0.15 s on the slowest lists.

| List | With the default limit |
|-|-|
| The least-waiting route, with your direction or with none, has no late stop, or only ones that can never be on time | It takes no effort, so any limit will do. A million stops take about a quarter of a second. |
| At most 20 different positions | It's always answered. |
| 500 stops spread evenly over 100,000 units, with a deadline on a quarter of them | It typically takes 0.02 s, and an effort of a million or two. The limit is reached at around 2,000 to 4,000 such stops. |
| The same, but the stops cluster near the start, and the nearer ones weigh more | It typically takes a second or two, up to 450 MB, and an effort of 20 to 50 million. The limit is reached at about 540 such stops, and now and then at fewer. |
| Thousands of different positions | **One deadline can be enough to give up, even if the sweep is the best route.** With stops at -1, 2, -3, 4 and so on, and only the one at 2 due, at time 2, it takes two seconds to answer 8,000 stops, and it gives up on 9,000. |
| Any list of up to a million stops | The hardest that were tried ended within 10 s and 800 MB, and most within 4 s. |

`GaveUp` says nothing about whether the deadlines can be met, and the call never returns a worse route
in its place. If you get it, you can:
- Raise the limit, if you have the time and the memory.
- Round the positions so that there are fewer different ones, or split the list, but only
  [by the rules below](#rounding-or-splitting-a-list).
- Call `meet_deadlines`, which finds an on-time route if there is one, though it may wait more. If
  that's `Impossible`, `least_waiting` still gives a route, and its `late()` says who is late.

### Rounding or splitting a list
A plan is exact only for the list that was passed. If that was rounded, or is only a part, the plan
needn't be best for your real list, and **its `late()` can be empty while real deadlines are missed.**
Keep to these rules, and no stop that a plan shows as on time is really late.

- **To round,** round each position away from the start, and never to the nearest. Leave a stop that's
  at the start where it is, and keep the deadlines. Follow the plan's `turns`, and then go on to its last
  position, serving each real stop when it's first passed. Then no stop is reached later than planned,
  though one that's listed as late may be on time.

  From 0, stops at 140 and -40 round to 200 and -100. If the plan turns at 200, it reaches them at
  times 200 and 500, and the real stops are passed at 140 and 440.
- **To split,** start each part where the one before ended, and take the distance already traveled, in
  all the earlier parts, off its deadlines. That's because each plan's clock starts at 0.

  If the first part ends at 100 after a `distance` of 100, plan the second from 100. A stop at -100
  that's due at 250 is then due at 150, and is rightly listed as late.

To do both, round each part away from its own start, and go by the end and the `distance` of its plan.

## What's proved
These hold for every input, given that Stet's standard library does what it says and memory doesn't run out.

Of every route that a call returns, including a Plan's `sweep`:
- It serves each stop exactly once. Stops that share a position are served in the order of your list.
- Each arrival is the one before it plus the distance between the two stops, and `distance` and
  `waiting` follow exactly from the arrivals.
- A crane that goes from the start to each of `turns`, and then to the last stop, reverses at every
  turn and covers exactly `distance`. It first gets to each stop at that stop's arrival time, so it
  passes none without serving it.

Of each call:
- `sweep` serves the stops at the start, then those that lie the way it was told, and then the rest,
  nearest first on each side. It turns at most once. If it isn't told, it goes toward the nearer end,
  or down if they're equally far, and then no order is shorter.
- A Plan's `sweep` is just what `sweep(stops, start, usual)` returns, or `sweep(stops, start)` if no
  direction is given. Below, "the sweep" is that one, and each rule holds with a direction or without.
- No order of the stops has a lower weighted total than `least_waiting`'s route, and no order that
  waits as little is shorter. That route is the sweep unless it waits less, or as little and is shorter.
- `meet_deadlines` serves no stop late, and no order that's on time finishes sooner. Its route is the
  sweep if the sweep is on time and finishes as soon. With no direction, being on time is enough.
- `meet_deadlines` fails with `Impossible` only when no order meets all the deadlines.
- No order beats `fewest_late`'s route: none has fewer late stops, none with as few waits less, and
  none that ties in both is shorter. If any order meets every deadline, so does that route. It's the
  sweep unless it beats the sweep.
- `fewest_late` doesn't give up in these two cases. In any other it may, even if every deadline can be met.
  - The stops are at 20 different positions or fewer, and the limit is 30,000,000 or more, as the default is.
  - `least_waiting`, given the same direction or none, is on time for every stop that the traveler
    could reach in time by going straight to it. Then any limit will do.
- The four calls always end, and never panic unless you pass a negative `effort_limit`. They fail with
  `TooLarge` just when the weights, or the round trips to the stops, add up to more than an Int holds.

Of the helpers:
- `order()` gives each visit's index. `is_late()` is true just when a visit comes after its deadline,
  and `late()` lists just those visits, in order.
- `waiting_saved()` is the sweep's waiting less the route's, and `extra_distance()` is the route's
  distance less the sweep's. On a Plan that a call returned, neither overflows. If the call was given
  no direction, `extra_distance()` is never negative.

The claims are in linestops.stet and route.stet, the terms that they use are in rules.stet, and the
reasoning is in proofs/. The proofs stop at the values that the calls return. Nothing says that a
Route or a Plan which you build or change yourself keeps these rules.

### Relying on the calls not to panic
Write `claim never panics` on your function that makes them. Your program's `stet prove` and
`stet release` then prove it, which takes up to a minute the first time.

    pub fn compare(stops: [Stop], start: Int) -> (i128, Int)? {
      claim never panics

      plan = linestops.fewest_late(stops, start) catch _ { return none }
      (plan.waiting_saved(), plan.extra_distance())
    }

That works for each of the four calls, with a direction or without, and for both comparisons on a Plan
that the call returned. If you take a limit as a parameter, make it a `linestops.Effort`.
test/caller.sh builds such a program. There are two things that don't work:
- A release refuses these calls under `must not panic`.
- If you mark a published copy as `trusted` in your package.stet, `claim never panics` isn't proved, so
  leave that word out if you need it. With it, your program takes the claims about what the calls
  return on the author's word, without proving them again. slow/publish.sh proves such a program.

## What's checked at run time
- Making a Stop with a negative weight panics, and so does passing a negative `effort_limit`. Check
  one from outside with `linestops.Effort.of(n)`.
- `waiting_saved()` and `extra_distance()` panic if they overflow, which takes a Plan of your own making.

## What's only tested
- Whether a `TooLarge` blames the distances or the weights, and the words of each failure's message.
- That `fewest_late` does give up at its limit, and that raising the limit changes nothing but giving up.
- How many stops reach the default limit, whether they're evenly spread or cluster near the start.
- That `fewest_late` never gives up with a direction where its search would have finished without one.
- That the rules for rounding and splitting hide no late stop.
- The time and memory above, which were measured with test/large.stet and, for `fewest_late`, on
  other lists too. That script runs a million stops and prints the times, but sets no limit on them.

The tests also replay routes one unit of distance at a time, and compare the three searches with trying
every order, and with slow methods that grow the visited stretch in every possible way.
