// Finds the order with the fewest late stops, then the least waiting, and then the least distance.
//
// A move goes to the nearest unserved place on one side. The search makes every route one move
// longer in each round, and groups them by the stretch that they've served and the end that they
// stand at. The other two searches keep one route of such a group. This one has to keep each that
// no other beats in both time and score, and there can be exponentially many.
part terms/lateness, proofs/lateness

import ./history { History }
import ./moves {
  Moves, Tally, can_make, complete_moves_make_an_order, heading, is_complete, late_among, order_of,
  reached, score_of_moves, standing, stops_at, tally, tally_fits, weight_left_fits,
}
import ./partial { Partial, best_of, is_ascending, stands_in_for }
import ./proofs/passing { no_moves_beat, no_order_beats_the_moves }
import ./route { grows_outward, stops_in }
import ./rules { full_score, gap }
import ./side { Side, distances_fit, has_ties_in_order }
import ./stop { Direction, Entry, Stop }
import ./track { Track }

// Effort is counted in routes, and stands for memory as well as time. Each route of an earlier
// round counts as 1, for its place in the History. One of the current round takes about this many
// times the memory, along with those that are made from it.
const effort_of_current_route = 25

// A side, with what the search looks up about each of its places.
type Arm {
  side: read Side,
  // The weight of the stops that are farther out.
  beyond: List<Int>,
  // The deadlines of the stops there, soonest first.
  deadlines: List<List<Int>>,
}
  claim @beyond.size == @side.places.size and @deadlines.size == @side.places.size
  claim every place, weight in @beyond { weight == @side.weight_beyond(place) }
  claim every place in 1..@deadlines.size {
    are_deadlines_of(@deadlines[place], stops_at(@side, place))
  }

// The routes that have served just one stretch, by the end that they stand at, in order of time.
data Stretch { at_down: List<Partial>, at_up: List<Partial> }

// The routes that have made the same number of moves.
data Round {
  moves: Size,
  // How many of those go down in the first stretch. Each later stretch has one more.
  fewest_down: Size,
  stretches: List<Stretch>,
}

// Returns none if that would take more effort than the limit.
pub fn fewest_late_order(track: Track, effort_limit: Int) -> List<Entry>? {
  claim if result is some(order) { is_permutation(order, track.entries()) }
  claim if result is some(order) {
    grows_outward(track.start, stops_in(order)) and has_ties_in_order(order)
  }

  claim every other: List<Stop> {
    if result is some(order) and is_permutation(other, track.stops) {
      full_score(track.start, stops_in(order)) <= full_score(track.start, other)
    }
  }

  // A round has at most twice the routes of the one before, and the last of 20 isn't counted.
  spec is_small =
    track.down.end() + track.up.end() <= 20 and effort_limit >= (1 + effort_of_current_route) << 19
  claim if is_small { result is not none }

  (down, up) = (Arm.new(track.down), Arm.new(track.up))

  // The stops at the start are the same for every route, so they're left out.
  unmoved = Partial { id: 0, time: 0, late: 0, waiting: 0 }
  var round = Round {
    moves: 0,
    fewest_down: 0,
    stretches: [Stretch { at_down: [unmoved], at_up: [] }],
  }

  var history = History(), effort_left = effort_limit
  for moves in 0..track.down.end() + track.up.end() {
    invariant round.moves == moves and round.is_best(track, history)
    invariant route_count(round.stretches) <= 1 << 62
    invariant if is_small {
      route_count(round.stretches) <= 1 << moves and effort_limit - effort_left < 1 << moves
    }

    routes = round.stretches.sum(stretch => stretch.at_down.size + stretch.at_up.size)
    if routes > effort_left / effort_of_current_route { return none }
    effort_left -= routes
    round = round.next(proof_only(track), down, up, edit history)
  }

  whole = round.stretches[0]
  proof some_route_finishes(whole, track, history)
  finished = whole.at_down + whole.at_up
  best = finished.min_by(route => (route.late, route.waiting, route.time))
    else panic("some route always gets to the end")
  proof best_is_unbeaten(whole, track, history, best)
  best_moves = history.moves_of(best.id)
  proof complete_moves_make_an_order(track, best_moves)
  prove every other: List<Stop> {
    if is_permutation(other, track.stops) {
      score_of_moves(track, best_moves) <= full_score(track.start, other)
    }
  } by {
    no_order_beats_the_moves(track, other, score_of_moves(track, best_moves))
  }

  order_of(track, best_moves)
}

fn Arm.new(side: Side) -> Arm {
  claim result.side == side

  var deadlines: List<List<Int>> = [[]]
  for place in 1..side.places.size { deadlines.push(deadlines_of(side.between(place - 1, place))) }

  Arm { side, beyond: side.weights_beyond(), deadlines }
}

fn deadlines_of(entries: [Entry]) -> List<Int> {
  claim are_deadlines_of(result, stops_in(entries))

  var deadlines = entries.filter_map(entry => entry.stop.deadline)
  prove deadlines == stops_in(entries).filter_map(stop => stop.deadline)
  deadlines.sort()
  deadlines
}

fn Round.next(self, track: ProofOnly<Track>, down: Arm, up: Arm, edit history: History) -> Round {
  proved require down.side == track.down and up.side == track.up
  proved require @is_best(track, history) and @moves < track.down.end() + track.up.end()
  claim result.moves == @moves + 1 and result.is_best(track, history)
  claim route_count(result.stretches) <= 2 * route_count(@stretches)

  moves = @moves + 1
  fewest_down = max(moves - up.side.end(), 0)
  var stretches = List<Stretch>()
  for low in fewest_down..min(moves, down.side.end()) + 1 {
    invariant stretches.size == low - fewest_down

    // The old round's stretches and the new one's all have the best routes, as the History grows.
    invariant are_best(@stretches, track, history, @moves, @fewest_down)
    invariant are_best(stretches, track, history, moves, fewest_down)

    // Each route is taken down once, and up once.
    invariant route_count(stretches)
      <= route_count(@stretches[..max(low - 1 - @fewest_down, 0)])
        + route_count(@stretches[..min(low - @fewest_down, @stretches.size)])

    high = moves - low
    var stretch = Stretch { at_down: [], at_up: [] }
    spec before = history
    spec down_end = Spot { heading: :down, place: low, turn: high }
    spec up_end = Spot { heading: :up, place: high, turn: low }
    if low > 0 {
      from = @stretches[low - 1 - @fewest_down]
      stretch.at_down = down.go_on(track, low - 1, from.at_down, up, high, from.at_up, edit history)
    } else {
      proof none_lead_to(track, history, down_end)
    }

    spec between = history
    proof history_keeps_stretches(@stretches, track, before, history, @moves, @fewest_down)
    if high > 0 {
      from = @stretches[low - @fewest_down]
      prove from.is_best(track, history, low, high - 1)
      stretch.at_up = up.go_on(track, high - 1, from.at_up, down, low, from.at_down, edit history)
    } else {
      proof none_lead_to(track, history, up_end)
    }

    proof history_keeps_routes(stretch.at_down, track, between, history, down_end)
    proof history_keeps_stretches(@stretches, track, before, history, @moves, @fewest_down)
    proof history_keeps_stretches(stretches, track, before, history, moves, fewest_down)
    stretches.push(stretch)
  }

  Round { moves, fewest_down, stretches }
}

// Takes the routes of one stretch to the next place on this side. Those `here` stand at `place` and
// go straight on. Those `there` stand at `turn` on the other side, and turn around.
fn Arm.go_on(
  self,
  track: ProofOnly<Track>,
  place: Size,
  here: [Partial],
  other: Arm,
  turn: Size,
  there: [Partial],
  edit history: History,
) -> List<Partial> {
  spec this_end = Spot { heading: @side.direction, place, turn }
  spec that_end = Spot { heading: other.side.direction, place: turn, turn: place }
  spec to = Spot { heading: @side.direction, place: place + 1, turn }

  proved require track.has_sides(@side, other.side)
  proved require place < @side.end() and turn <= other.side.end()
  proved require are_best_at(here, track, history, this_end)
  proved require are_best_at(there, track, history, that_end)
  claim are_best_at(result, track, history, to) and result.size <= here.size + there.size
  claim (old history).routes.is_prefix_of(history.routes)

  proof distances_fit(@side)
  proof distances_fit(other.side)
  proof weight_left_fits(track, @side, place, other.side, turn)
  weight = @beyond[place] + other.beyond[turn]
  deadlines = @deadlines[place + 1]
  onward = @side.places[place + 1].distance - @side.places[place].distance
  across = @side.places[place + 1].distance + other.side.places[turn].distance

  spec straight = Hop { from: this_end, to, distance: onward, weight, deadlines }
  spec turning = Hop { from: that_end, to, distance: across, weight, deadlines }
  prove straight.is_on(track) and turning.is_on(track)
  proof real_routes_can_hop(here, track, history, straight)
  proof real_routes_can_hop(there, track, history, turning)
  gone_on = here.map(route => route.moved(onward, weight, deadlines))
  turned = there.map(route => route.moved(across, weight, deadlines))
  prove have_hopped(gone_on, here, straight) and have_hopped(turned, there, turning)
  var routes = best_of(gone_on, turned)
  proof hopping_keeps_real(gone_on, here, track, history, straight)
  proof hopping_keeps_real(turned, there, track, history, turning)
  proof merging_misses_nothing(
    routes, track, history, here, straight, gone_on, there, turning, turned,
  )

  spec kept = routes
  prove are_real_after_move(kept, track, history, to)
  record_move(edit routes, @side.direction, edit history)
  proof renumbering_misses_nothing(routes, kept, track, to)
  prove are_real(routes, track, history, to)
  routes
}

// Gives each route a new number, for the move that it has just made.
fn record_move(edit routes: List<Partial>, move: Direction, edit history: History) {
  proved require every route in routes { route.id < history.routes.size }
  claim (old history).routes.is_prefix_of(history.routes) and routes.size == old routes.size
  claim every at, route in routes { follows(route, history, (old routes)[at], old history, move) }

  for at in 0..routes.size { routes[at].id = history.add(routes[at].id, move) }
}
