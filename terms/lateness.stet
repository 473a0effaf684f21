// The terms in lateness.stet's claims. They're kept out of proofs/, since a type's claim or a
// `proved require` that uses a term from there can't be published.
part of lateness

// Where a route stands: at `place` on the side that it's heading for, having been to `turn` on the
// other.
spec data Spot { heading: Direction, place: Int, turn: Int }

spec fn leads_to(moves: [Direction], spot: Spot) -> Bool {
  heading(moves) == spot.heading
    and reached(moves, spot.heading) == spot.place
    and reached(moves, spot.heading.opposite) == spot.turn
}

// The route has just the numbers that its moves come to, and they lead to the spot.
spec fn is_real(route: Partial, track: Track, moves: [Direction], spot: Spot) -> Bool {
  can_make(track, moves) and leads_to(moves, spot) and tally(track, moves) == tally_of(route)
}

spec fn are_real(routes: [Partial], track: Track, history: History, spot: Spot) -> Bool {
  every route in routes {
    route.id < history.routes.size and is_real(route, track, history.routes[route.id], spot)
  }
}

spec fn matches(route: Partial, rival: Tally) -> Bool {
  route.time <= rival.time and (route.late, route.waiting) <= (rival.late, rival.waiting)
}

spec fn has_match(routes: [Partial], rival: Tally) -> Bool {
  any route in routes { matches(route, rival) }
}

// Whatever moves lead to the spot, one of the routes is as good.
spec fn miss_nothing(routes: [Partial], track: Track, spot: Spot) -> Bool {
  every moves: Moves {
    if can_make(track, moves.list) and leads_to(moves.list, spot) {
      has_match(routes, tally(track, moves.list))
    }
  }
}

spec fn are_best_at(routes: [Partial], track: Track, history: History, spot: Spot) -> Bool {
  opaque

  are_real(routes, track, history, spot) and miss_nothing(routes, track, spot)
}

spec fn Stretch.is_best(self, track: Track, history: History, low: Int, high: Int) -> Bool {
  are_best_at(@at_down, track, history, Spot { heading: :down, place: low, turn: high })
    and are_best_at(@at_up, track, history, Spot { heading: :up, place: high, turn: low })
}

// The first of a round's stretches, as many as there are, have the best routes.
spec fn are_best(
  stretches: [Stretch],
  track: Track,
  history: History,
  moves: Int,
  fewest_down: Int,
) -> Bool {
  every at, stretch in stretches {
    stretch.is_best(track, history, fewest_down + at, moves - fewest_down - at)
  }
}

// The round has every stretch that its number of moves can serve, and the best routes of each.
spec fn Round.is_best(self, track: Track, history: History) -> Bool {
  @fewest_down == max(@moves - track.up.end(), 0)
    and @fewest_down + @stretches.size == min(@moves, track.down.end()) + 1
    and are_best(@stretches, track, history, @moves, @fewest_down)
}

spec fn are_deadlines_of(deadlines: [Int], stops: [Stop]) -> Bool {
  is_ascending(deadlines) and is_permutation(deadlines, stops.filter_map(stop => stop.deadline))
}

spec fn tally_of(route: Partial) -> Tally {
  Tally { time: route.time, late: route.late, waiting: route.waiting }
}

spec fn route_count(stretches: [Stretch]) -> Int {
  stretches.sum(stretch => stretch.at_down.size + stretch.at_up.size)
}

// The route is an earlier one under a new number, which has one more move in the History.
spec fn follows(
  route: Partial,
  history: History,
  earlier: Partial,
  before: History,
  move: Direction,
) -> Bool {
  tally_of(route) == tally_of(earlier)
    and route.id < history.routes.size
    and earlier.id < before.routes.size
    and history.routes[route.id] == before.routes[earlier.id] + [move]
}
