part of track

proof fn numbering_lists_each_once(entries: [Entry], stops: [Stop]) {
  require entries.size == stops.size
  require every at, entry in entries { entry.index == at and entry.stop == stops[at] }
  claim lists_each_once(entries, stops)
}

proof fn reordering_lists_each_once(order: [Entry], entries: [Entry], stops: [Stop]) {
  require lists_each_once(entries, stops), is_permutation(order, entries)
  claim lists_each_once(order, stops)
}

proof fn visits_serve_each_once(route: Route, order: [Entry], stops: [Stop]) {
  require lists_each_once(order, stops)
  require route.visits.size == order.size
  require every at, visit in route.visits {
    visit.index == order[at].index and visit.stop == order[at].stop
  }

  claim serves_each_once(route, stops)
}

proof fn path_serves_its_stretch(near: Trail, far: Trail, place: Int) {
  require go_together(near, far) and 0 <= place < near.previous.size
  decreases place + near.previous[place]
  claim is_permutation(
    path(near, far, place),
    near.side.run(0, place) + far.side.run(0, near.previous[place]),
  )

  if place > 0 {
    turn = near.previous[place]
    path_serves_its_stretch(far, near, turn)
  }
}

pub proof fn Track.zigzag_reorders_stops(self, near: Trail, far: Trail) {
  require go_together(near, far) and near.previous.size == near.side.places.size
  require @has_sides(near.side, far.side)
  claim is_permutation(stops_in(@at_start + whole_path(near, far)), @stops)

  end = near.previous.size - 1
  path_serves_its_stretch(near, far, end)
  reordering_lists_each_once(@at_start + whole_path(near, far), @entries(), @stops)
}

pub proof fn Track.lengths_are_reaches(self, order: [Stop]) {
  require is_permutation(order, @stops)
  claim @down.length() == reach(@start, :down, order) and @up.length() == reach(@start, :up, order)

  orders.any_order_has_these_sides(self, order)
  orders.length_is_reach(@down, order)
  orders.length_is_reach(@up, order)
}

proof fn Track.sweep_is_swept(self, first: Direction) {
  spec near = @side(first)
  spec far = @side(first.opposite)
  spec order = stops_in(@swept(first))
  claim is_swept(@start, first, order) and corners_of(@start, order).size <= 3

  orders.entries_go_outward(near)
  orders.entries_go_outward(far)
  prove is_swept(@start, first, stops_in(@at_start + near.entries))
  prove is_swept(@start, first, order)
  turns.sweep_turns_at_most_once(@start, first, order)
}

proof fn Track.nearer_sweep_is_shortest(self, first: Direction) {
  spec near = @side(first)
  spec far = @side(first.opposite)
  claim if first == nearer_way(@start, @stops) {
    duration(@start, stops_in(@swept(first))) == shortest_distance(@start, @stops)
  }

  @lengths_are_reaches(@stops)
  runs.staying_costs_nothing(@start, 0, stops_in(@at_start))
  if near.places.size > 1 {
    runs.after_run(stops_in(@at_start), near, 0, near.places.size - 1, 0)
  }

  if far.places.size > 1 {
    runs.after_run(stops_in(@at_start + near.entries), far, 0, far.places.size - 1, 0)
  }
}

proof fn Track.sweep_grows_outward(self, first: Direction) {
  spec near = @side(first)
  spec far = @side(first.opposite)
  claim grows_outward(@start, stops_in(@swept(first)))

  runs.staying_grows_outward(@start, stops_in(@at_start))
  runs.run_grows_outward(stops_in(@at_start), near, 0, near.places.size - 1)
  runs.run_grows_outward(stops_in(@at_start + near.entries), far, 0, far.places.size - 1)
}

proof fn Track.path_grows_outward(self, near: Trail, far: Trail, place: Int) {
  require go_together(near, far) and 0 <= place < near.previous.size
  require @has_sides(near.side, far.side)

  spec order = stops_in(@at_start + path(near, far, place))
  spec turn = near.previous[place]

  decreases place + turn

  claim grows_outward(@start, order)
  claim stays_within(order, near.side, place) and stays_within(order, far.side, turn)

  if place == 0 {
    runs.staying_grows_outward(@start, order)
    return
  }

  before = stops_in(@at_start + path(far, near, turn))
  prove order == before + stops_in(near.side.run(far.previous[turn], place))
  @path_grows_outward(far, near, turn)
  runs.run_grows_outward(before, near.side, far.previous[turn], place)
}

proof fn Track.zigzag_grows_outward(self, near: Trail, far: Trail) {
  require go_together(near, far) and near.previous.size == near.side.places.size
  require @has_sides(near.side, far.side)
  claim grows_outward(@start, stops_in(@at_start + whole_path(near, far)))

  end = near.previous.size - 1
  before = stops_in(@at_start + path(near, far, end))
  @path_grows_outward(near, far, end)
  runs.run_grows_outward(before, far.side, near.previous[end], far.side.places.size - 1)
}

proof fn Track.sweep_has_ties_in_order(self, first: Direction) {
  spec near = @side(first)
  spec far = @side(first.opposite)
  claim has_ties_in_order(@swept(first))

  // A sweep is one run along each side.
  run_has_ties_in_order(@at_start, near, 0, near.places.size - 1)
  run_has_ties_in_order(@at_start + near.entries, far, 0, far.places.size - 1)
}

proof fn Track.path_has_ties_in_order(self, near: Trail, far: Trail, place: Int) {
  require go_together(near, far) and 0 <= place < near.previous.size
  require @has_sides(near.side, far.side)
  decreases place + near.previous[place]
  claim has_ties_in_order(@at_start + path(near, far, place))

  if place == 0 { return }
  turn = near.previous[place]
  @path_has_ties_in_order(far, near, turn)
  @path_grows_outward(far, near, turn)
  run_has_ties_in_order(@at_start + path(far, near, turn), near.side, far.previous[turn], place)
}

proof fn Track.zigzag_has_ties_in_order(self, near: Trail, far: Trail) {
  require go_together(near, far) and near.previous.size == near.side.places.size
  require @has_sides(near.side, far.side)
  claim has_ties_in_order(@at_start + whole_path(near, far))

  end = near.previous.size - 1
  @path_has_ties_in_order(near, far, end)
  @path_grows_outward(near, far, end)
  run_has_ties_in_order(
    @at_start + path(near, far, end),
    far.side,
    near.previous[end],
    far.side.places.size - 1,
  )
}

pub proof fn Track.trips_fit(self) {
  claim round_trips(@start, stops_in(@down.entries)) + round_trips(@start, stops_in(@up.entries))
    <= Int.max_value()

  permutation_sum(stops_in(@entries()), @stops, stop => 2 * gap(@start, stop.position))
}
