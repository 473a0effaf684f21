# linestops

Orders stops along one line, such as a crane's rail or a long aisle, and says exactly where to turn
around. It can sweep, make the weighted total of waiting least, or meet deadlines.

Add it to a Stet program with `stet add PATH_TO_THIS_FOLDER me/linestops`, and then:

    import me/linestops { Stop }

    fn main() {
      stops = [
        Stop { position: -20 },
        Stop { position: -2, weight: 10 },
        Stop { position: 3, weight: 10 },
        Stop { position: 40, deadline: 50 },
      ]

      plan = linestops.least_waiting(stops, 0)
      Console.print("{plan.route.order()}, turning at {plan.route.turns}")  // [1, 2, 0, 3], turning at [-2, 3, -20]
      Console.print("{plan.route.waiting} against {plan.sweep.waiting}")  // 210 against 550

      on_time = linestops.meet_deadlines(stops, 0) catch linestops.Impossible(_) {
        Console.print("no order meets the deadlines")
        return
      }

      Console.print("{on_time.route.visits.map(visit => visit.arrival)}")  // [3, 40, 82, 100]
    }

demo/main.stet is a longer example.

## The calls
| Call | Returns |
|-|-|
| `sweep(stops, start)` | The Route that goes to the nearer end and then to the other. A third argument, `:down` or `:up`, chooses the way to set out. |
| `least_waiting(stops, start)` | A Plan with the lowest sum of weight times arrival. It ignores deadlines. |
| `meet_deadlines(stops, start)` | A Plan that meets every deadline and finishes soonest. It ignores weights, and fails with `Impossible` if no order meets them. |

- A **Stop** has a `position`, a `weight` (1 unless given, and never negative) and an optional
  `deadline`. Stops may come in any order, and may share a position.
- A **Route** has `visits` (each with the stop's `index` in your list, the `stop` and its `arrival`),
  `turns` (positions), `distance` and `waiting`. `order()` gives just the indexes, and `late()` the
  visits that miss their deadlines.
- A **Plan** has the `route` and the plain `sweep`. `waiting_saved()` and `extra_distance()` compare them.

All numbers are whole, so choose a unit that's small enough, such as millimeters. The traveler starts
at time 0, covers one unit of distance in one unit of time, and stays at the last stop. So give a
deadline as the distance that could be traveled by then. Arriving at the deadline is on time.

Each call fails with `TooLarge` if the weights, or the round trips from the start to each stop, add up
to more than an Int holds (about 9.2 × 10^18). Each takes O(n log n) time and O(n) memory: a million
stops take about a quarter of a second and 250 MB.

## What's tested
Both searches are compared with trying every order on small inputs, and with the textbook quadratic
method on larger ones. Routes are replayed one unit of distance at a time. A script runs a million
stops.
