// How few stops an order can serve late.
import ../route { Route }
import ../rules {
  gap, has_exact_times, is_exact, is_hopeless, is_met, is_on_time, late_count, late_visits,
  serves_each_once,
}
import ../stop { Stop }
import ./orders

pub spec fn hopeless_count(start: Int, stops: [Stop]) -> Int {
  stops.count(stop => is_hopeless(stop, start))
}

pub proof fn on_time_has_none_late(start: Int, order: [Stop]) {
  require is_on_time(start, order)
  claim late_count(start, order) == 0

  if order.size == 0 { return }
  earlier = order[..order.size - 1]
  prove every at in 0..earlier.size { earlier[..at + 1] == order[..at + 1] }
  on_time_has_none_late(start, earlier)
}

pub proof fn hopeless_stops_are_late(start: Int, order: [Stop]) {
  claim late_count(start, order) >= hopeless_count(start, order)

  if order.size == 0 { return }
  hopeless_stops_are_late(start, order[..order.size - 1])
  orders.no_shortcut(start, order, 0, order.size - 1)
}

proof fn each_once_is_a_permutation(indexes: [Int], size: Int) {
  require size >= 0, every index in indexes { 0 <= index < size }
  require every index in 0..size { indexes.count_of(index) == 1 }
  claim is_permutation(indexes, range_list(0, size))

  prove every index in 0..size { range_list(0, size).count_of(index) == 1 } by {
    range_has_each_once(size, index)
  }
}

proof fn range_has_each_once(size: Int, index: Int) {
  require size >= 0
  decreases size
  claim range_list(0, size).count_of(index) == Int(0 <= index < size)

  if size == 0 { return }
  range_has_each_once(size - 1, index)
  prove range_list(0, size) == range_list(0, size - 1) + [size - 1]
}

proof fn visits_reorder_stops(route: Route, stops: [Stop]) {
  require serves_each_once(route, stops)
  claim is_permutation(route.visits.map(visit => visit.stop), stops)

  (indexes, all) = (route.visits.map(visit => Int(visit.index)), range_list(0, stops.size))
  prove every index in 0..stops.size { indexes.count_of(index) == 1 } by {
    prove indexes.count_of(index) == route.visits.count(visit => visit.index == index)
  }

  prove every index in indexes { 0 <= index < stops.size }
  each_once_is_a_permutation(indexes, stops.size)
  permutation_map(indexes, all, index => stops.get(index) else Stop { position: 0 })
  prove all.map(index => stops.get(index) else Stop { position: 0 }) == stops
  prove indexes.map(index => stops.get(index) else Stop { position: 0 })
    == route.visits.map(visit => visit.stop)
}

proof fn arrival_is_no_sooner_than_direct(route: Route, start: Int, at: Int) {
  require has_exact_times(route, start), 0 <= at < route.visits.size
  decreases at
  claim route.visits[at].arrival >= gap(start, route.visits[at].stop.position)

  if at > 0 { arrival_is_no_sooner_than_direct(route, start, at - 1) }
}

// A route serves the hopeless stops late. If it serves no others late, no route does better.
pub proof fn route_is_late_for_hopeless(route: Route, stops: [Stop], start: Int) {
  require is_exact(route, stops, start)

  spec late = late_visits(route.visits)
  claim late >= hopeless_count(start, stops)
  claim if every visit in route.visits {
    is_met(visit.stop, visit.arrival) or is_hopeless(visit.stop, start)
  } {
    late == hopeless_count(start, stops)
  }

  visits_reorder_stops(route, stops)
  prove hopeless_count(start, stops) == hopeless_count(start, route.visits.map(visit => visit.stop))
  prove hopeless_count(start, stops) == route.visits.count(visit => is_hopeless(visit.stop, start))
  prove every at, visit in route.visits { visit.arrival >= gap(start, visit.stop.position) } by {
    arrival_is_no_sooner_than_direct(route, start, at)
  }
}
