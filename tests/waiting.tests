import linestops { Stop, least_waiting, sweep }
import random
import ./model { Near, Sample, at, expect_truthful, stops_of }

test "it turns back for heavy stops, and leaves light ones for later" {
  stops = [
    Stop { position: -20 },
    Stop { position: -2, weight: 10 },
    Stop { position: 3, weight: 10 },
    Stop { position: 40 },
  ]

  plan = least_waiting(stops, 0)
  expect plan.route.order() == [1, 2, 0, 3]
  expect plan.route.visits.map(visit => visit.arrival) == [2, 7, 30, 90]
  expect plan.route.turns == [-2, 3, -20]
  expect plan.route.waiting == 210 and plan.sweep.waiting == 550
  expect plan.waiting_saved() == 340 and plan.extra_distance() == 10
}

test "with no stops, or all on one side, it's the sweep" {
  stops = at(each<List<Int>>([], [0, 0], [4, 1, 9], [-4, 0, -9]))
  expect least_waiting(stops, 0).route == sweep(stops, 0)
}

test "it lists the deadlines that it misses" {
  stops = [Stop { position: -1, deadline: 1 }, Stop { position: 2, weight: 9 }]
  expect least_waiting(stops, 0).route.late().map(visit => visit.index) == [0]
}

test "no order waits less" (samples: List<Sample>, start: Near) {
  stops = stops_of(samples.first_items(6))
  expect least_waiting(stops, start).route.waiting == model.least_waiting_of_any_order(stops, start)
}

test "it's truthful, and only leaves the sweep for a gain" (samples: List<Sample>, start: Near) {
  stops = stops_of(samples)
  plan = least_waiting(stops, start)
  expect_truthful(plan.route, stops, start)
  expect plan.sweep == sweep(stops, start)
  expect plan.waiting_saved() > 0 or plan.route == plan.sweep
  expect plan.extra_distance() >= 0
}

// Turning often only pays if weights fall off steeply with distance.
test "it agrees with the textbook method on routes with many turns" {
  var rng = random.new(7), most_turns = 0
  for _ in 0..200 {
    stops = List.filled_by(40, _ => {
      scale = rng.below(10)
      Stop {
        position: (rng.below(2) * 2 - 1) * rng.below(2 << scale),
        weight: rng.below(6.pow(10 - scale)),
      }
    })

    route = least_waiting(stops, 0).route
    expect route.waiting == model.least_waiting_by_stretches(stops, 0)
    expect_truthful(route, stops, 0)
    most_turns = max(most_turns, route.turns.size)
  }

  expect most_turns >= 6
}

test "the largest distances and weights give an exact total" {
  far = Int.max_value() / 4
  heavy = Int.max_value() / 2
  stops = [Stop { position: -far, weight: heavy }, Stop { position: far, weight: heavy + 1 }]
  route = least_waiting(stops, 0).route
  expect route.order() == [1, 0]
  expect route.waiting == i128(heavy + 1) * far + i128(heavy) * 3 * far
  expect least_waiting(stops + [Stop { position: 0 }], 0) fails :weights
}
