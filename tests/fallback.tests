// Follows README.md's advice on rounding and splitting a list, and then serves the real stops.
import linestops { Route, Stop, fewest_late }
import ./model { Near, Sample, busy_aisle, stops_of }

type Step = Int where 1 <= it <= 8

// README.md's way to round. A half goes away from 0.
fn rounded(stops: [Stop], _start: Int, step: Int) -> List<Stop> {
  stops.map(stop => Stop {
    ..stop,
    position: stop.position.sign() * ((stop.position.abs() + step / 2) / step * step),
  })
}

// README.md's way to plan a part of a list, after the traveler has gone some distance.
fn plan_part(stops: [Stop], position: Int, _traveled: Int) -> Route {
  fewest_late(stops, position).route
}

// When each real stop is served, by a traveler who takes them in the route's order.
fn real_arrivals(route: Route, stops: [Stop], start: Int) -> List<Int> {
  var arrivals = List.filled(stops.size, 0), position = start, time = 0
  for index in route.order() {
    time += (stops[index].position - position).abs()
    position = stops[index].position
    arrivals[index] = time
  }

  arrivals
}

// The stops that the route shows as on time, but that are late at these arrivals.
fn hidden_late(route: Route, stops: [Stop], arrivals: [Int]) -> List<Size> {
  route.visits.filter(visit => not visit.is_late()).map(visit => visit.index).filter(index => {
    stops[index].deadline is some(deadline) and arrivals[index] > deadline
  })
}

test "rounding two stops doesn't hide that one is late" {
  stops = [Stop { position: 140, deadline: 200 }, Stop { position: -40, weight: 10 }]
  route = fewest_late(rounded(stops, 0, 100), 0).route
  expect hidden_late(route, stops, real_arrivals(route, stops, 0)) == []
}

test "rounding the busy aisle hides no late stop" {
  stops = busy_aisle()
  route = fewest_late(rounded(stops, 0, each(100, 1000)), 0).route
  expect hidden_late(route, stops, real_arrivals(route, stops, 0)) == []
}

test "splitting two stops doesn't hide that the second is late" {
  first = plan_part([Stop { position: 100, deadline: 100 }], 0, 0)
  expect first.distance == 100 and first.late().is_empty()
  second = plan_part([Stop { position: -100, deadline: 250 }], 100, first.distance)
  expect first.distance + second.visits[0].arrival == 300 and second.late().size == 1
}

test "no stop is reached later than a rounded plan says" (
  samples: List<Sample>,
  start: Near,
  step: Step,
) {
  stops = stops_of(samples)
  route = fewest_late(rounded(stops, start, step), start).route
  arrivals = real_arrivals(route, stops, start)
  expect route.visits.all(visit => arrivals[visit.index] <= visit.arrival)
}

// With a step of 1, the parts aren't rounded.
test "however a list is split and rounded, no stop that's shown as on time is late" (
  parts: List<List<Sample>>,
  start: Near,
  step: Step,
) {
  var position = Int(start), traveled = 0
  for samples in parts {
    stops = stops_of(samples)
    route = plan_part(rounded(stops, position, step), position, traveled)
    arrivals = real_arrivals(route, stops, position).map(arrival => traveled + arrival)
    expect hidden_late(route, stops, arrivals) == []
    if route.visits.last() is some(last) { position = last.stop.position }
    traveled += route.distance
  }
}
