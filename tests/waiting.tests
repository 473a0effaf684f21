import linestops { Direction, Route, Stop, least_waiting, sweep }
import random
import ./lists { Near, Sample, example, stop, stops_of }
import ./model { Score, expect_truthful }
import ./routes { arrivals, late_stops }

test "it turns back for heavy stops, and leaves light ones for later" {
  plan = least_waiting(example(none), 0)
  expect plan.route.order() == [1, 2, 0, 3]
  expect arrivals(plan.route) == [2, 7, 30, 90]
  expect plan.route.turns == [-2, 3, -20]
  expect plan.route.waiting == 210 and plan.sweep.waiting == 550
  expect plan.waiting_saved() == 340 and plan.extra_distance() == 10
}

test "with no stops, or all on one side, it's the sweep" {
  stops = each<List<Int>>([], [0, 0], [4, 1, 9], [-4, 0, -9]).map(position => stop(position))
  expect least_waiting(stops, 0).route == sweep(stops, 0)
}

test "it lists the deadlines that it misses" {
  stops = [stop(-1, due: 1), stop(2, 9)]
  expect late_stops(least_waiting(stops, 0).route) == [0]
}

test "stops that are in no hurry are served the shorter way round" {
  plan = least_waiting([stop(-1, 1), stop(5, 1), stop(6, 0), stop(-1000, 0)], 0)
  expect plan.route.order() == [0, 1, 2, 3]
  expect arrivals(plan.route) == [1, 7, 8, 1014] and plan.route.turns == [-1, 6]
  expect plan.route.distance == 1014 and plan.route.waiting == 8
  expect plan.waiting_saved() == 10 and plan.extra_distance() == 2
}

test "no saving in distance is worth more waiting" {
  route = least_waiting([stop(-1, 1), stop(5, 1), stop(6, 0), stop(-1000, 1)], 0).route
  expect route.order() == [0, 1, 3, 2]
  expect arrivals(route) == [1, 7, 1012, 2018] and route.turns == [-1, 5, -1000]
  expect route.distance == 2018 and route.waiting == 1020
}

test "a tie goes to the shorter order when no weight is 0" {
  plan = least_waiting([stop(-3, 2), stop(1, 3), stop(3, 1)], 0)
  expect plan.route.order() == [1, 2, 0]
  expect arrivals(plan.route) == [1, 3, 9] and plan.route.turns == [3]
  expect plan.route.distance == 9 and plan.route.waiting == 24
  expect plan.sweep.order() == [0, 1, 2] and plan.sweep.waiting == 36
}

test "a tie goes to the shorter order even if it turns more often" {
  route = least_waiting([stop(-20), stop(-10), stop(-2), stop(7)], 0).route
  expect route.order() == [2, 3, 1, 0]
  expect arrivals(route) == [2, 11, 28, 38] and route.turns == [-2, 7]
  expect route.distance == 38 and route.waiting == 79
}

test "a tie goes to the shorter order with stops at the start and at one position" {
  route =
    least_waiting([stop(86, 0), stop(117, 1), stop(100, 3), stop(120, 0), stop(117, 1)], 100).route
  expect route.order() == [2, 1, 4, 3, 0]
  expect arrivals(route) == [0, 17, 17, 20, 54] and route.turns == [120]
  expect route.distance == 54 and route.waiting == 34
}

test "a tie goes to the shorter order with huge distances and weights" {
  (far, heavy) = (10.pow(17), 10.pow(18))
  route =
    least_waiting([stop(-3 * far, 2 * heavy), stop(far, 3 * heavy), stop(3 * far, heavy)], 0).route
  expect route.order() == [1, 2, 0]
  expect route.distance == 9 * far and route.waiting == i128(24) * far * heavy
}

test "a deadline doesn't break a tie" {
  plan = least_waiting([stop(-1), stop(1, due: 1)], 0)
  expect plan.route == plan.sweep
  expect plan.route.order() == [0, 1] and arrivals(plan.route) == [1, 3]
  expect late_stops(plan.route) == [1]
}

fn expect_score(route: Route, score: Score) {
  expect route.waiting == score.0 and route.distance == score.1
}

test "no order waits less, or as little and is shorter" (samples: List<Sample>, start: Near) {
  stops = stops_of(samples.first_items(6))
  expect_score(least_waiting(stops, start).route, model.best_score_of_any_order(stops, start))
}

test "it's truthful, and only leaves the sweep for a gain" (samples: List<Sample>, start: Near) {
  stops = stops_of(samples)
  plan = least_waiting(stops, start)
  expect_truthful(plan.route, stops, start)
  expect plan.sweep == sweep(stops, start)
  expect plan.waiting_saved() > 0 or plan.route == plan.sweep
  expect plan.extra_distance() >= 0
}

// Turning often only pays if weights fall off steeply with distance.
test "it agrees with the textbook method on routes with many turns" {
  var rng = random.new(7), most_turns = 0
  for _ in 0..200 {
    stops = List.filled_by(40, _ => {
      scale = rng.below(10)
      Stop {
        position: (rng.below(2) * 2 - 1) * rng.below(2 << scale),
        weight: rng.below(6.pow(10 - scale)),
      }
    })

    route = least_waiting(stops, 0).route
    expect_score(route, model.best_score_by_stretches(stops, 0))
    expect_truthful(route, stops, 0)
    most_turns = max(most_turns, route.turns.size)
  }

  expect most_turns >= 6
}

// Ties are common if the weights are small, and many are 0.
test "it agrees with the textbook method on routes with many ties" {
  var rng = random.new(11)
  for _ in 0..5000 {
    stops = List.filled_by(2 + rng.below(10), _ => {
      scale = rng.below(4)
      Stop {
        position: (rng.below(2) * 2 - 1) * (1 + rng.below(3.pow(scale))),
        weight: rng.below(2 << (3 - scale)),
      }
    })

    expect_score(least_waiting(stops, 0).route, model.best_score_by_stretches(stops, 0))
  }
}

test "the largest distances and weights give an exact total" {
  far = Int.max_value() / 4
  heavy = Int.max_value() / 2
  stops = [stop(-far, heavy), stop(far, heavy + 1)]
  route = least_waiting(stops, 0).route
  expect route.order() == [1, 0]
  expect route.waiting == i128(heavy + 1) * far + i128(heavy) * 3 * far
  expect least_waiting(stops + [stop(0)], 0) fails :weights
}

test "it's measured against the usual sweep, and may set out the other way" {
  plan = least_waiting(example(50), 0, :up)
  expect plan.sweep.order() == [2, 3, 1, 0]
  expect plan.sweep.distance == 100 and plan.sweep.waiting == 990
  expect plan.route.order() == [1, 2, 0, 3]
  expect plan.waiting_saved() == 780 and plan.extra_distance() == -10
  expect least_waiting(example(50), 0, :down) == least_waiting(example(50), 0)
}

test "a tie goes to the usual sweep, even if that misses a deadline" {
  stops = [stop(-1, due: each<Int?>(none, 1)), stop(1)]
  plan = least_waiting(stops, 0, usual: :up)
  expect plan.route == plan.sweep and plan.route.order() == [1, 0]
  expect arrivals(plan.route) == [1, 3] and plan.route.turns == [1]
  expect late_stops(plan.route) == if stops[0].deadline is none { [] } else { [0] }
  expect least_waiting(stops, 0, each<Direction?>(none, :down)).route.order() == [0, 1]
}

test "a usual sweep that waits no more is given up for a shorter route" {
  plan = least_waiting([stop(-1, 1), stop(3, 3)], 0, :up)
  expect plan.route.order() == [0, 1]
  expect plan.waiting_saved() == 0 and plan.extra_distance() == -2
}

test "the usual sweep goes straight the other way if no stop lies its way" {
  plan = least_waiting([stop(-7, 1), stop(-3, 2), stop(0, 1)], 0, :up)
  expect plan.route == plan.sweep and plan.route.order() == [2, 1, 0]
  expect arrivals(plan.route) == [0, 3, 7] and plan.route.turns == []
}

test "nothing is saved if the usual sweep is already the best order" {
  stops = [stop(-9, 10), stop(2, 1)]
  plan = least_waiting(stops, 0, :down)
  expect plan.route == plan.sweep and plan.route.order() == [0, 1]
  expect plan.route.distance == 20 and plan.route.waiting == 110
  expect plan.waiting_saved() == 0 and plan.extra_distance() == 0

  untold = least_waiting(stops, 0)
  expect untold.route == plan.route
  expect untold.waiting_saved() == 22 and untold.extra_distance() == 7
}

test "a direction only changes the route to a usual sweep that's as good" (
  samples: List<Sample>,
  start: Near,
  usual: Direction,
) {
  stops = stops_of(samples)
  (waiting, distance) = model.best_score_by_stretches(stops, start)
  swept = sweep(stops, start, usual)
  is_as_good = swept.waiting == waiting and swept.distance == distance
  plan = least_waiting(stops, start, usual)
  expect plan.sweep == swept
  expect plan.route == if is_as_good { swept } else { least_waiting(stops, start).route }
  expect plan.waiting_saved() == swept.waiting - waiting
  expect plan.extra_distance() == distance - swept.distance
}
