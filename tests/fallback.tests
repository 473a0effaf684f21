// Follows README.md's advice on rounding and splitting a list, and then serves the real stops.
import linestops { Route, Stop, fewest_late }
import ./lists { Near, Sample, busy_aisle, stops_of }

type Step = Int where 1 <= it <= 8

// Rounds each position away from the start, and keeps the deadlines.
fn rounded(stops: [Stop], start: Int, step: Int) -> List<Stop> {
  stops.map(stop => {
    if stop.position < start {
      Stop { ..stop, position: stop.position.floor_div(step) * step }
    } else if stop.position > start {
      Stop { ..stop, position: stop.position.ceil_div(step) * step }
    } else {
      stop
    }
  })
}

// Plans a part from where the one before ended, with the distance so far taken off its deadlines.
fn plan_part(stops: [Stop], position: Int, traveled: Int) -> Route {
  due_sooner =
    stops.map(stop => Stop { ..stop, deadline: stop.deadline.map(due => due - traveled) })
  fewest_late(due_sooner, position).route
}

// When each real stop is first passed, by a traveler who follows the route's turns to its end.
fn real_arrivals(route: Route, stops: [Stop], start: Int) -> List<Int> {
  goals = route.turns + [route.visits.last()?.stop.position else start]
  stops.map(stop => {
    var from = start, time = 0
    for to in goals {
      if min(from, to) <= stop.position <= max(from, to) {
        return time + (stop.position - from).abs()
      }

      time += (to - from).abs()
      from = to
    }

    panic("the route never passes {stop.position}")
  })
}

// The stops that the route shows as on time, but that are late at these arrivals.
fn hidden_late(route: Route, stops: [Stop], arrivals: [Int]) -> List<Size> {
  route.visits.filter(visit => not visit.is_late()).map(visit => visit.index).filter(index => {
    stops[index].deadline is some(deadline) and arrivals[index] > deadline
  })
}

test "rounding two stops doesn't hide that one is late" {
  stops = [Stop { position: 140, deadline: 200 }, Stop { position: -40, weight: 10 }]
  route = fewest_late(rounded(stops, 0, 100), 0).route
  expect hidden_late(route, stops, real_arrivals(route, stops, 0)) == []
  expect route.visits.map(visit => (visit.index, visit.stop.position, visit.arrival))
    == [(0, 200, 200), (1, -100, 500)]
  expect route.turns == [200] and route.late().is_empty()
  expect real_arrivals(route, stops, 0) == [140, 440]
}

// Served in this order at their real positions, stop 0 would be reached at 220.
test "rounding to the nearest would hide it" {
  route =
    fewest_late([Stop { position: 100, deadline: 200 }, Stop { position: 0, weight: 10 }], 0).route
  expect route.order() == [1, 0] and route.late().is_empty()
}

test "rounding the busy aisle hides no late stop" {
  stops = busy_aisle()
  route = fewest_late(rounded(stops, 0, each(100, 1000)), 0).route
  expect hidden_late(route, stops, real_arrivals(route, stops, 0)) == []
}

test "the busy aisle's rounded plan lists three stops as late, though none really is" {
  stops = busy_aisle()
  route = fewest_late(rounded(stops, 0, 100), 0).route
  expect route.late().size == 3 and route.waiting == 273_051_000 and route.distance == 282_300
  arrivals = real_arrivals(route, stops, 0)
  for visit in route.visits {
    expect arrivals[visit.index] <= min(visit.arrival, visit.stop.deadline else visit.arrival)
  }
}

test "splitting two stops doesn't hide that the second is late" {
  first = plan_part([Stop { position: 100, deadline: 100 }], 0, 0)
  expect first.distance == 100 and first.late().is_empty()
  second = plan_part([Stop { position: -100, deadline: 250 }], 100, first.distance)
  expect first.distance + second.visits[0].arrival == 300 and second.late().size == 1
  expect second.visits[0].stop.deadline == 150

  // With its deadline unchanged, it would seem to be on time.
  expect fewest_late([Stop { position: -100, deadline: 250 }], 100).route.late().is_empty()
}

test "no stop is reached later than a rounded plan says" (
  samples: List<Sample>,
  start: Near,
  step: Step,
) {
  stops = stops_of(samples)
  route = fewest_late(rounded(stops, start, step), start).route
  arrivals = real_arrivals(route, stops, start)
  expect route.visits.all(visit => arrivals[visit.index] <= visit.arrival)
}

// With a step of 1, the parts aren't rounded.
test "however a list is split and rounded, no stop that's shown as on time is late" (
  parts: List<List<Sample>>,
  start: Near,
  step: Step,
) {
  var position = Int(start), traveled = 0
  for samples in parts {
    stops = stops_of(samples)
    route = plan_part(rounded(stops, position, step), position, traveled)
    arrivals = real_arrivals(route, stops, position).map(arrival => traveled + arrival)
    expect hidden_late(route, stops, arrivals) == []
    if route.visits.last() is some(last) { position = last.stop.position }
    traveled += route.distance
  }
}
