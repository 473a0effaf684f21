part of linestops

proof fn on_time_orders_have_none_late(start: Int) {
  claim every order: List<Stop> {
    if is_on_time(start, order) { late_count(start, order) == 0 }
  }
}

proof fn few_positions_make_few_places(track: Track) {
  claim every positions: List<Int> {
    if are_all_at(track.stops, positions) { track.down.end() + track.up.end() <= positions.size }
  } by {
    places_are_no_more_than_positions(track, positions)
  }
}

// The next two lemmas make calls, so they each require arguments that a program could hold. Without
// that, a program that trusts the published package couldn't assume any of its claims.

// A direction changes `least_waiting`'s route only to a sweep that ties with it.
proof fn direction_only_settles_ties(stops: [Stop], start: Int, usual: Direction?) {
  require stops.size <= 1 << 48, Int.min_value() <= start <= Int.max_value()
  claim if least_waiting(stops, start, usual) returns plan
      and Track.new(stops, start) returns line
      and line.follow(least_waiting_order(line)) returns found {
    plan.route == found
      or (usual is not none
        and plan.route == plan.sweep
        and waiting_score(plan.sweep) <= waiting_score(found))
  }
}

// Whether `least_waiting` is given the same direction or none, the shortcut tries its route.
proof fn least_waiting_route_needs_no_search(stops: [Stop], start: Int, usual: Direction?) {
  require stops.size <= 1 << 48, Int.min_value() <= start <= Int.max_value()
  claim if least_waiting(stops, start, usual) returns plan
      and is_late_only_if_hopeless(plan.route, start)
      and Track.new(stops, start) returns line
      and plan_without_search(line, usual else line.nearer_end()) returns found {
    found is not none
  }

  claim if least_waiting(stops, start) returns plan
      and is_late_only_if_hopeless(plan.route, start)
      and Track.new(stops, start) returns line
      and plan_without_search(line, usual else line.nearer_end()) returns found {
    found is not none
  }

  // With this direction, it returns the search's route or this sweep, and the shortcut tries both.
  direction_only_settles_ties(stops, start, usual)

  // With no direction, it returns the search's route.
  direction_only_settles_ties(stops, start, none)
}
