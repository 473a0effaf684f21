// Works out what happens when stops are served in a given order.
part terms/route

import ./proofs/turns { corners_are_exact, is_first_reached_when_served }
import ./rules {
  corners, duration, first_time_at, gap, has_exact_times, has_exact_turns, is_met, is_reversal,
  late_count, late_visits, numbers_fit, position_after, round_trips, serves_in_passing,
  total_waiting, total_weight,
}
import ./stop { Direction, Entry, Stop, direction_between, distance_between }

pub data Visit {
  // Where the stop is in the list that the caller passed.
  index: Size,
  stop: Stop,
  arrival: Int,
}

pub fn Visit.is_late(self) -> Bool {
  claim never panics
  claim result == not is_met(@stop, @arrival)

  @stop.deadline is some(deadline) and @arrival > deadline
}

pub data Route {
  // The stops in the order that they're served.
  visits: List<Visit>,
  // The positions where the traveler turns around, in order. The start and the end aren't turns.
  turns: List<Int>,
  // The whole distance traveled, which is also when the last stop is served.
  distance: Int,
  // The sum of each stop's weight times its arrival.
  waiting: i128,
}

// Returns the stops' indexes in the order that they're served.
pub fn Route.order(self) -> List<Size> {
  claim never panics
  claim result.size == @visits.size and every at, visit in @visits { result[at] == visit.index }

  @visits.map(visit => visit.index)
}

// Returns the visits that miss their deadlines.
pub fn Route.late(self) -> List<Visit> {
  claim never panics
  claim result == @visits.filter(visit => not is_met(visit.stop, visit.arrival))

  @visits.filter(visit => visit.is_late())
}

// Goes straight from each stop to the next.
pub fn travel(start: Int, order: [Entry]) -> Route {
  proved require numbers_fit(stops_in(order), start)
  claim result.visits.size == order.size
  claim every at, visit in result.visits {
    visit.index == order[at].index and visit.stop == order[at].stop
  }

  claim has_exact_times(result, start) and has_exact_turns(result, start)
  claim corners(result, start) == corners_of(start, stops_in(order))
  claim if grows_outward(start, stops_in(order)) { serves_in_passing(result, start) }
  claim result.waiting >= 0 and result.distance >= 0
  claim result.waiting == total_waiting(start, stops_in(order))
  claim result.distance == duration(start, stops_in(order))
  claim late_visits(result.visits) == late_count(start, stops_in(order))
  claim every at, visit in result.visits {
    visit.arrival == duration(start, stops_in(order)[..at + 1])
  }

  var visits = List<Visit>(), position = start, time = 0, waiting = i128(0)
  visits.reserve(order.size)
  for done, entry in order {
    invariant visits.size == done
    invariant every at, visit in visits {
      visit.index == order[at].index and visit.stop == order[at].stop
    }

    spec so_far = stops_in(order)[..done]

    invariant position == position_after(start, so_far) and time == duration(start, so_far)
    invariant waiting == total_waiting(start, so_far)
    invariant late_visits(visits) == late_count(start, so_far)

    invariant has_exact_times(Route { visits, turns: [], distance: time, waiting }, start)
    invariant 0 <= time and time + gap(start, position) <= round_trips(start, so_far)
    invariant 0 <= waiting <= total_weight(so_far) * Int.max_value()

    prove numbers_fit(stops_in(order)[..done + 1], start)
    time += distance_between(position, entry.stop.position)
    position = entry.stop.position
    waiting += i128(entry.stop.weight) * time
    visits.push(Visit { index: entry.index, stop: entry.stop, arrival: time })
  }

  route = Route { visits, turns: turning_points(start, order), distance: time, waiting }
  prove corners(route, start) == corners_of(start, stops_in(order))
  proof corners_are_exact(start, stops_in(order))
  prove every at, visit in route.visits {
    if grows_outward(start, stops_in(order)) {
      first_time_at(corners(route, start), visit.stop.position) == visit.arrival
    }
  } by {
    is_first_reached_when_served(start, stops_in(order), at + 1)
  }

  route
}

fn turning_points(start: Int, order: [Entry]) -> List<Int> {
  claim [start] + result + [position_after(start, stops_in(order))]
    == corners_of(start, stops_in(order))

  var turns = List<Int>(), position = start, heading: Direction? = none
  for done, entry in order {
    invariant [start] + turns + [position] == corners_of(start, stops_in(order)[..done])
    invariant heading == direction_between(turns.last() else start, position)

    direction = direction_between(position, entry.stop.position) else continue
    if heading == direction.opposite { turns.push(position) }
    heading = direction
    position = entry.stop.position
  }

  turns
}
