// How few stops an order can serve late.
part of shortcut

spec fn hopeless_count(start: Int, stops: [Stop]) -> Int {
  stops.count(stop => is_hopeless(stop, start))
}

proof fn hopeless_stops_are_late(start: Int, order: [Stop]) {
  claim late_count(start, order) >= hopeless_count(start, order)

  if order.size == 0 { return }
  hopeless_stops_are_late(start, order[..order.size - 1])
  orders.no_shortcut(start, order, 0, order.size - 1)
}

proof fn each_once_is_a_permutation(indexes: [Int], size: Int) {
  require size >= 0, every index in indexes { 0 <= index < size }
  require every index in 0..size { indexes.count_of(index) == 1 }
  claim is_permutation(indexes, range_list(0, size))

  prove every index in 0..size { range_list(0, size).count_of(index) == 1 }
}

proof fn visits_reorder_stops(route: Route, stops: [Stop]) {
  require serves_each_once(route, stops)
  claim is_permutation(route.visits.map(visit => visit.stop), stops)

  (indexes, all) = (route.visits.map(visit => Int(visit.index)), range_list(0, stops.size))

  each_once_is_a_permutation(indexes, stops.size)
  permutation_map(indexes, all, index => stops.get(index) else Stop { position: 0 })
  prove all.map(index => stops.get(index) else Stop { position: 0 }) == stops
  prove indexes.map(index => stops.get(index) else Stop { position: 0 })
    == route.visits.map(visit => visit.stop)
}

proof fn arrival_is_no_sooner_than_direct(route: Route, start: Int, at: Int) {
  require has_exact_times(route, start), 0 <= at < route.visits.size
  decreases at
  claim route.visits[at].arrival >= gap(start, route.visits[at].stop.position)

  if at > 0 { arrival_is_no_sooner_than_direct(route, start, at - 1) }
}

// A route serves the hopeless stops late, and has no more late stops just if it serves no others
// late.
proof fn route_is_late_for_hopeless(route: Route, stops: [Stop], start: Int) {
  require is_exact(route, stops, start)

  spec late = late_visits(route.visits)
  claim late >= hopeless_count(start, stops)
  claim (late == hopeless_count(start, stops)) == is_late_only_if_hopeless(route, start)

  visits_reorder_stops(route, stops)
  prove hopeless_count(start, stops) == hopeless_count(start, route.visits.map(visit => visit.stop))
  prove every at, visit in route.visits { visit.arrival >= gap(start, visit.stop.position) } by {
    arrival_is_no_sooner_than_direct(route, start, at)
  }
}
