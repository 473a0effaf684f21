part of track

proof fn numbering_lists_each_once(entries: [Entry], stops: [Stop]) {
  require entries.size == stops.size
  require every at, entry in entries { entry.index == at and entry.stop == stops[at] }
  claim lists_each_once(entries, stops)
}

pub proof fn reordering_lists_each_once(order: [Entry], entries: [Entry], stops: [Stop]) {
  require lists_each_once(entries, stops), is_permutation(order, entries)
  claim lists_each_once(order, stops)
}

proof fn visits_serve_each_once(route: Route, order: [Entry], stops: [Stop]) {
  require lists_each_once(order, stops)
  require route.visits.size == order.size
  require every at, visit in route.visits {
    visit.index == order[at].index and visit.stop == order[at].stop
  }

  claim serves_each_once(route, stops)
}

pub proof fn Track.lengths_are_reaches(self, order: [Stop]) {
  require is_permutation(order, @stops)
  claim @down.length() == reach(@start, :down, order) and @up.length() == reach(@start, :up, order)

  orders.any_order_has_these_sides(self, order)
  orders.length_is_reach(@down, order)
  orders.length_is_reach(@up, order)
}

proof fn Track.sweep_is_swept(self, first: Direction) {
  spec near = @side(first)
  spec far = @side(first.opposite)
  spec order = stops_in(@swept(first))
  claim is_swept(@start, first, order) and corners_of(@start, order).size <= 3

  orders.entries_go_outward(near)
  orders.entries_go_outward(far)
  prove is_swept(@start, first, stops_in(@at_start + near.entries))
  prove is_swept(@start, first, order)
  turns.sweep_turns_at_most_once(@start, first, order)
}

proof fn Track.nearer_sweep_is_shortest(self, first: Direction) {
  spec near = @side(first)
  spec far = @side(first.opposite)
  claim if first == nearer_way(@start, @stops) {
    duration(@start, stops_in(@swept(first))) == shortest_distance(@start, @stops)
  }

  @lengths_are_reaches(@stops)
  runs.staying_costs_nothing(@start, 0, stops_in(@at_start))
  if near.places.size > 1 {
    runs.after_run(stops_in(@at_start), near, 0, near.places.size - 1, 0)
  }

  if far.places.size > 1 {
    runs.after_run(stops_in(@at_start + near.entries), far, 0, far.places.size - 1, 0)
  }
}

proof fn Track.sweep_grows_outward(self, first: Direction) {
  spec near = @side(first)
  spec far = @side(first.opposite)
  claim grows_outward(@start, stops_in(@swept(first)))

  runs.staying_grows_outward(@start, stops_in(@at_start))
  runs.run_grows_outward(stops_in(@at_start), near, 0, near.places.size - 1)
  runs.run_grows_outward(stops_in(@at_start + near.entries), far, 0, far.places.size - 1)
}

proof fn Track.sweep_has_ties_in_order(self, first: Direction) {
  spec near = @side(first)
  spec far = @side(first.opposite)
  claim has_ties_in_order(@swept(first))

  // A sweep is one run along each side.
  run_has_ties_in_order(@at_start, near, 0, near.places.size - 1)
  run_has_ties_in_order(@at_start + near.entries, far, 0, far.places.size - 1)
}

pub proof fn Track.trips_fit(self) {
  claim round_trips(@start, stops_in(@down.entries)) + round_trips(@start, stops_in(@up.entries))
    <= Int.max_value()

  permutation_sum(stops_in(@entries()), @stops, stop => 2 * gap(@start, stop.position))
}
