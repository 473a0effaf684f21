// Small cases are stretched until they only just fit, and their answers have to stretch with them.
import linestops { Impossible, Route, Stop, fewest_late, least_waiting, meet_deadlines }
import ./lists { Sample, scaled, stops_of }
import ./model

// The most that the distances, and then the weights, can be multiplied by and still fit.
fn largest_scale(stops: [Stop]) -> (Int, Int) {
  trips = stops.sum(stop => 2 * stop.position.abs())
  weight = stops.sum(stop => stop.weight)
  (Int.max_value() / max(trips, 1), Int.max_value() / max(weight, 1))
}

test "least waiting is exact with the largest distances and weights" (samples: List<Sample>) {
  stops = stops_of(samples)
  (far, heavy) = largest_scale(stops)
  route = least_waiting(scaled(stops, far, heavy), 0).route
  (waiting, distance) = model.best_score_by_stretches(stops, 0)
  expect route.waiting == i128(waiting) * far * heavy and route.distance == distance * far
}

test "a tie goes to the shorter order when the round trips only just fit" {
  way = each(-1, 1)
  far = Int.max_value() / 2 - 12
  stops = [
    Stop { position: -way },
    Stop { position: 5 * way },
    Stop { position: 6 * way, weight: 0 },
    Stop { position: -far * way, weight: 0 },
  ]

  route = least_waiting(stops, 0).route
  expect route.order() == [0, 1, 2, 3] and route.waiting == 8 and route.distance == far + 14
}

test "deadlines are exact with the largest distances" (samples: List<Sample>) {
  stops = stops_of(samples)
  (far, _) = largest_scale(stops)
  large = scaled(stops, far, 1)
  if model.soonest_finish_by_stretches(stops, 0) is some(finish) {
    expect meet_deadlines(large, 0).route.distance == finish * far
  } else {
    expect meet_deadlines(large, 0) fails Impossible {}
  }
}

test "fewest late is exact with the largest distances and weights" (samples: List<Sample>) {
  stops = stops_of(samples)
  (far, heavy) = largest_scale(stops)
  route = fewest_late(scaled(stops, far, heavy), 0).route
  (late, waiting, distance) = model.best_full_score_by_times(stops, 0)
  expect route.late().size == late
  expect route.waiting == i128(waiting) * far * heavy and route.distance == distance * far
}

fn expect_moved(moved: Route, route: Route, shift: Int) {
  expect moved.visits.map(visit => (visit.index, visit.arrival))
    == route.visits.map(visit => (visit.index, visit.arrival))
  expect moved.turns == route.turns.map(turn => turn + shift)
}

test "moving the line to either end of the Ints only moves the turns" (samples: List<Sample>) {
  stops = stops_of(samples)
  start = each(Int.min_value() + 6, Int.max_value() - 6)
  moved = stops.map(stop => Stop { ..stop, position: stop.position + start })
  expect_moved(least_waiting(moved, start).route, least_waiting(stops, 0).route, start)
  expect_moved(fewest_late(moved, start).route, fewest_late(stops, 0).route, start)
  if model.soonest_finish_by_stretches(stops, 0) is none {
    expect meet_deadlines(moved, start) fails Impossible {}
  } else {
    expect_moved(meet_deadlines(moved, start).route, meet_deadlines(stops, 0).route, start)
  }
}
