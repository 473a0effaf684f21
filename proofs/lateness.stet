part of lateness

proof fn history_keeps_routes(
  routes: [Partial],
  track: Track,
  before: History,
  after: History,
  spot: Spot,
) {
  require before.routes.is_prefix_of(after.routes), are_best_at(routes, track, before, spot)
  claim are_best_at(routes, track, after, spot)
}

proof fn history_keeps_stretches(
  stretches: [Stretch],
  track: Track,
  before: History,
  after: History,
  moves: Int,
  fewest_down: Int,
) {
  require before.routes.is_prefix_of(after.routes)
  require are_best(stretches, track, before, moves, fewest_down)
  claim are_best(stretches, track, after, moves, fewest_down)
}

// No route stands at a side that it has never gone to. One that hasn't moved counts as down.
proof fn none_lead_to(track: Track, history: History, spot: Spot) {
  require spot.place == 0, spot.turn > 0 or spot.heading == :up
  claim are_best_at([], track, history, spot)
}

// One move to a place, from one end of the stretch before it.
spec data Hop { from: Spot, to: Spot, distance: Int, weight: Int, deadlines: List<Int> }

proof fn late_are_those_past(deadlines: [Int], stops: [Stop], time: Int) {
  require are_deadlines_of(deadlines, stops)
  claim deadlines.count(deadline => deadline < time) == late_among(stops, time)
  claim deadlines.size <= stops.size

  count_past_deadlines(stops, time)
}

proof fn count_past_deadlines(stops: [Stop], time: Int) {
  claim stops.filter_map(stop => stop.deadline).count(deadline => deadline < time)
    == late_among(stops, time)

  if stops.size > 0 { count_past_deadlines(stops[..stops.size - 1], time) }
}

spec fn Hop.is_on(self, track: Track) -> Bool {
  (near, far) = (track.side(@to.heading), track.side(@to.heading.opposite))
  0 < @to.place < near.places.size
    and 0 <= @to.turn < far.places.size
    and @weight == near.weight_beyond(@to.place - 1) + far.weight_beyond(@to.turn)
    and are_deadlines_of(@deadlines, stops_at(near, @to.place))
    and if @from.heading == @to.heading {
      @from.place == @to.place - 1
        and @from.turn == @to.turn
        and @distance == near.places[@to.place].distance - near.places[@from.place].distance
    } else {
      @from.place == @to.turn
        and @from.turn == @to.place - 1
        and @distance == near.places[@to.place].distance + far.places[@to.turn].distance
    }
}

spec fn Hop.after(self, before: Tally) -> Tally {
  time = before.time + @distance
  Tally {
    time,
    late: before.late + @deadlines.count(deadline => deadline < time),
    waiting: before.waiting + @weight * @distance,
  }
}

proof fn hop_is_a_move(track: Track, hop: Hop, earlier: [Direction]) {
  require hop.is_on(track), leads_to(earlier, hop.from)

  spec moves = earlier + [hop.to.heading]
  claim can_make(track, earlier) and can_make(track, moves) and leads_to(moves, hop.to)
  claim tally(track, moves) == hop.after(tally(track, earlier))

  prove moves[..moves.size - 1] == earlier
  prove gap(standing(track, earlier), standing(track, moves)) == hop.distance
  here = stops_at(track.side(hop.to.heading), hop.to.place)
  late_are_those_past(hop.deadlines, here, tally(track, moves).time)
}

proof fn real_routes_can_hop(routes: [Partial], track: Track, history: History, hop: Hop) {
  require hop.is_on(track), are_best_at(routes, track, history, hop.from)
  claim every route in routes { route.can_move(hop.distance, hop.weight, hop.deadlines.size) }

  late_are_those_past(hop.deadlines, stops_at(track.side(hop.to.heading), hop.to.place), 0)
  prove every route in routes { route.can_move(hop.distance, hop.weight, hop.deadlines.size) } by {
    earlier = history.routes[route.id]
    hop_is_a_move(track, hop, earlier)
    tally_fits(track, earlier)
    tally_fits(track, earlier + [hop.to.heading])
  }
}

spec fn have_hopped(after: [Partial], before: [Partial], hop: Hop) -> Bool {
  after.size == before.size and every at, route in before {
    after[at].id == route.id and tally_of(after[at]) == hop.after(tally_of(route))
  }
}

// The routes have moved, but the History hasn't yet been told.
spec fn are_real_after_move(routes: [Partial], track: Track, history: History, to: Spot) -> Bool {
  every route in routes {
    route.id < history.routes.size
      and is_real(route, track, history.routes[route.id] + [to.heading], to)
  }
}

proof fn hopping_keeps_real(
  after: [Partial],
  before: [Partial],
  track: Track,
  history: History,
  hop: Hop,
) {
  require hop.is_on(track),
    are_best_at(before, track, history, hop.from),
    have_hopped(after, before, hop)
  claim are_real_after_move(after, track, history, hop.to)

  prove every at, route in after {
    route.id < history.routes.size
      and is_real(route, track, history.routes[route.id] + [hop.to.heading], hop.to)
  } by {
    hop_is_a_move(track, hop, history.routes[before[at].id])
  }
}

// A route that's as good as a rival still is after both make the same move. Being quicker, it
// misses no more deadlines there.
proof fn hopping_keeps_match(after: [Partial], before: [Partial], hop: Hop, rival: Tally) {
  require have_hopped(after, before, hop), has_match(before, rival)
  claim has_match(after, hop.after(rival))
}

// Any moves that lead to the place by this hop are matched by a route that's kept.
proof fn hop_is_matched(
  kept: [Partial],
  after: [Partial],
  before: [Partial],
  track: Track,
  history: History,
  hop: Hop,
  earlier: [Direction],
) {
  require hop.is_on(track),
    are_best_at(before, track, history, hop.from),
    leads_to(earlier, hop.from)
  require have_hopped(after, before, hop), stands_in_for(kept, after)

  spec moves = earlier + [hop.to.heading]
  claim can_make(track, moves) and has_match(kept, tally(track, moves))

  hop_is_a_move(track, hop, earlier)
  hopping_keeps_match(after, before, hop, tally(track, earlier))
}

// The routes of a stretch's two ends have each hopped to one place, and the best have been kept.
proof fn merging_misses_nothing(
  kept: [Partial],
  track: Track,
  history: History,
  here: [Partial],
  straight: Hop,
  gone_on: [Partial],
  there: [Partial],
  turning: Hop,
  turned: [Partial],
) {
  spec to = straight.to

  require straight.is_on(track), turning.is_on(track), turning.to == to
  require straight.from.heading == to.heading, turning.from.heading != to.heading
  require are_best_at(here, track, history, straight.from), have_hopped(gone_on, here, straight)
  require are_best_at(there, track, history, turning.from), have_hopped(turned, there, turning)
  require stands_in_for(kept, gone_on), stands_in_for(kept, turned)

  claim miss_nothing(kept, track, to)

  prove every moves: Moves {
    if can_make(track, moves.list) and leads_to(moves.list, to) {
      has_match(kept, tally(track, moves.list))
    }
  } by {
    earlier = moves.list[..moves.list.size - 1]
    if heading(earlier) == to.heading {
      hop_is_matched(kept, gone_on, here, track, history, straight, earlier)
    } else {
      hop_is_matched(kept, turned, there, track, history, turning, earlier)
    }
  }
}

proof fn renumbering_misses_nothing(after: [Partial], before: [Partial], track: Track, spot: Spot) {
  require miss_nothing(before, track, spot), after.size == before.size
  require every at, route in before { tally_of(after[at]) == tally_of(route) }
  claim miss_nothing(after, track, spot)
}

spec fn score_of(route: Partial, track: Track) -> (Int, Int, Int) {
  (late_among(stops_in(track.at_start), 0) + route.late, route.waiting, route.time)
}

// Every complete list of moves ends at one end of the whole line, where some route is as good.
proof fn whole_has_a_match(whole: Stretch, track: Track, history: History, moves: [Direction]) {
  require whole.is_best(track, history, track.down.end(), track.up.end()), is_complete(track, moves)
  claim has_match(whole.at_down + whole.at_up, tally(track, moves))
}

proof fn some_route_finishes(whole: Stretch, track: Track, history: History) {
  require whole.is_best(track, history, track.down.end(), track.up.end())
  claim whole.at_down.size + whole.at_up.size > 0

  whole_has_a_match(whole, track, history, moves_to(track.down.end(), track.up.end()))
}

spec fn moves_to(low: Int, high: Int) -> [Direction] {
  require low >= 0, high >= 0
  decreases low + high
  claim reached(result, :down) == low and reached(result, :up) == high

  if high > 0 { return moves_to(low, high - 1) + [:up] }
  if low > 0 { moves_to(low - 1, 0) + [:down] } else { [] }
}

proof fn best_is_unbeaten(whole: Stretch, track: Track, history: History, best: Partial) {
  spec finished = whole.at_down + whole.at_up

  require whole.is_best(track, history, track.down.end(), track.up.end()), finished.has(best)
  require every route in finished { score_of(best, track) <= score_of(route, track) }

  claim best.id < history.routes.size and is_complete(track, history.routes[best.id])
  claim no_moves_beat(track, score_of_moves(track, history.routes[best.id]))

  prove whole.at_down.has(best) or whole.at_up.has(best)
  prove score_of_moves(track, history.routes[best.id]) == score_of(best, track)
  prove every moves: Moves {
    if is_complete(track, moves.list) { score_of(best, track) <= score_of_moves(track, moves.list) }
  } by {
    whole_has_a_match(whole, track, history, moves.list)
  }
}
