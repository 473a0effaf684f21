// Slow, plain checks that are written from the spec, and call none of the package's logic.
import linestops { Route, Stop }

// With few values, stops often share a position, sit at the start, or tie.
pub type Near = Int where -6 <= it <= 6
pub type Light = Int where 0 <= it <= 20
pub type Soon = Int where -1 <= it <= 40
pub data Sample { position: Near, weight: Light, deadline: Soon? }

pub fn stops_of(samples: [Sample]) -> List<Stop> {
  samples.map(each_one => Stop {
    position: each_one.position,
    weight: each_one.weight,
    deadline: each_one.deadline,
  })
}

pub fn at(positions: [Int]) -> List<Stop> { positions.map(position => Stop { position }) }

// Moves one unit at a time, turning where the route says and serving whatever it passes, and
// expects the route to describe just that.
pub fn expect_truthful(route: Route, stops: [Stop], start: Int) {
  expect route.order().sorted() == List.filled_by(stops.size, index => Size(index))

  var goals = copy route.turns
  if route.visits.last() is some(last) { goals.push(last.stop.position) }

  var position = start, time = 0, heading = 0, first_reached = Map.of_pairs([(start, 0)])
  for goal in goals {
    step = (goal - position).sign()
    expect heading == 0 or step == -heading
    heading = step
    while position != goal {
      position += step
      time += 1
      _ = first_reached.get_or_insert(position, time)
    }
  }

  expect route.distance == time
  expect route.visits.map(visit => (visit.arrival, visit.index)).is_sorted()
  expect route.waiting == route.visits.sum(visit => visit.stop.weight * visit.arrival)
  for visit in route.visits {
    expect visit.stop == stops[visit.index]
    expect first_reached.get(visit.stop.position) == visit.arrival
  }
}
