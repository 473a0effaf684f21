// Small cases are stretched until they only just fit, and their answers have to stretch with them.
import linestops { Impossible, Route, Stop, fewest_late, least_waiting, meet_deadlines }
import ./lists { Sample, stops_of }
import ./model

fn largest_stretch(stops: [Stop]) -> Int {
  Int.max_value() / max(stops.sum(stop => 2 * stop.position.abs()), 1)
}

test "least waiting is exact with the largest distances and weights" (samples: List<Sample>) {
  stops = stops_of(samples)
  stretch = largest_stretch(stops)
  load = Int.max_value() / max(stops.sum(stop => stop.weight), 1)
  large = stops.map(stop => Stop { position: stop.position * stretch, weight: stop.weight * load })
  route = least_waiting(large, 0).route
  (waiting, distance) = model.best_score_by_stretches(stops, 0)
  expect route.waiting == i128(waiting) * stretch * load and route.distance == distance * stretch
}

test "a tie goes to the shorter order when the round trips only just fit" {
  way = each(-1, 1)
  far = Int.max_value() / 2 - 12
  stops = [
    Stop { position: -way },
    Stop { position: 5 * way },
    Stop { position: 6 * way, weight: 0 },
    Stop { position: -far * way, weight: 0 },
  ]

  route = least_waiting(stops, 0).route
  expect route.order() == [0, 1, 2, 3] and route.waiting == 8 and route.distance == far + 14
}

test "deadlines are exact with the largest distances" (samples: List<Sample>) {
  stops = stops_of(samples)
  stretch = largest_stretch(stops)

  // No route is as long as the largest Int, so that stands for any later deadline.
  large = stops.map(stop => Stop {
    position: stop.position * stretch,
    deadline: stop.deadline.map(deadline => deadline.checked_mul(stretch) else Int.max_value()),
  })

  if model.soonest_finish_by_stretches(stops, 0) is some(finish) {
    expect meet_deadlines(large, 0).route.distance == finish * stretch
  } else {
    expect meet_deadlines(large, 0) fails Impossible {}
  }
}

test "fewest late is exact with the largest distances and weights" (samples: List<Sample>) {
  stops = stops_of(samples)
  stretch = largest_stretch(stops)
  load = Int.max_value() / max(stops.sum(stop => stop.weight), 1)
  large = stops.map(stop => Stop {
    position: stop.position * stretch,
    weight: stop.weight * load,
    deadline: stop.deadline.map(deadline => deadline.checked_mul(stretch) else Int.max_value()),
  })

  route = fewest_late(large, 0).route
  (late, waiting, distance) = model.best_full_score_by_times(stops, 0)
  expect route.late().size == late
  expect route.waiting == i128(waiting) * stretch * load and route.distance == distance * stretch
}

fn expect_moved(moved: Route, route: Route, shift: Int) {
  expect moved.visits.map(visit => (visit.index, visit.arrival))
    == route.visits.map(visit => (visit.index, visit.arrival))
  expect moved.turns == route.turns.map(turn => turn + shift)
}

test "moving the line to either end of the Ints only moves the turns" (samples: List<Sample>) {
  stops = stops_of(samples)
  start = each(Int.min_value() + 6, Int.max_value() - 6)
  moved = stops.map(stop => Stop { ..stop, position: stop.position + start })
  expect_moved(least_waiting(moved, start).route, least_waiting(stops, 0).route, start)
  expect_moved(fewest_late(moved, start).route, fewest_late(stops, 0).route, start)
  if model.soonest_finish_by_stretches(stops, 0) is none {
    expect meet_deadlines(moved, start) fails Impossible {}
  } else {
    expect_moved(meet_deadlines(moved, start).route, meet_deadlines(stops, 0).route, start)
  }
}
