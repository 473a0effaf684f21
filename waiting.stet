// Finds the turns that make the weighted total of arrivals least, and of those the shortest.
//
// No stop can be served sooner than its distance from the start. A turn at distance d delays every
// stop that's still waiting by a further 2d, so it costs 2d times their weight. That weight depends
// only on this turn and the one before it, on the other side. So the best route is a shortest path
// that hops between the two sides' places. Costs here leave out the factor of 2.
//
// There are far too many hops to try each. But for a given earlier turn, the cost is a straight
// line in d, so an Envelope finds the best one. It takes O(n log n) time in all.
//
// Of the earlier turns that cost the same, the Envelope gives the nearest. That's also the shortest
// way, since moving a turn outward never moves the best turn before it inward. So distances
// only have to be compared at the end, to choose the side of the last turn.
part terms/waiting, proofs/waiting

import ./envelope { Envelope, Line, height }
import ./proofs/orders {
  added_waiting, are_sides_of, detour, direct_waiting, place_of, stays_within,
}
import ./proofs/runs
import ./route { grows_outward, stops_in }
import ./rules { duration, gap, nearer_way, position_after, total_waiting, total_weight }
import ./side { Side, distances_fit, has_ties_in_order, weight_splits }
import ./stop { Entry, Stop }
import ./track { Track, reordering_lists_each_once }
import ./trail { Trail, are_linked, go_together, path, whole_path, zigzag, zigzag_reorders_stops }

// The search on one side. It settles the places in order, going outward.
type Search {
  side: read Side,
  // For each place, the weight of the stops that are farther out.
  beyond: List<Int>,
  // For each settled place, the least cost of the turns up to and including one there.
  costs: List<i128>,
  // For each settled place, where the turn before that one is. 0 means that there isn't any.
  previous: List<Size>,
  // A line for each settled place: the cost of turning there, plus what this side's stops lose by a
  // next turn at distance x.
  lines: Envelope,
}
  claim @beyond.size == @side.places.size
  claim every place, weight in @beyond { weight == @side.weight_beyond(place) }
  claim 1 <= @costs.size <= @beyond.size and @costs[0] == 0
  claim @previous.size == @costs.size and @lines.added.size == @costs.size
  claim every place, line in @lines.added {
    line.id == place and line.intercept == @costs[place] and line.slope == @beyond[place]
  }

// A way to reach the next place. Its cost leaves out what that side's own stops lose by the turn.
data Offer { previous: Size, cost: i128 }

pub fn least_waiting_order(track: Track) -> List<Entry> {
  claim is_permutation(result, track.entries()) and grows_outward(track.start, stops_in(result))
  claim has_ties_in_order(result)
  claim every order: List<Stop> {
    if is_permutation(order, track.stops) {
      (total_waiting(track.start, stops_in(result)), duration(track.start, stops_in(result)))
        <= (total_waiting(track.start, order), duration(track.start, order))
    }
  }

  // A tie goes to the plain sweep. That's how the shortcut covers `least_waiting`'s route for no
  // direction, even when it's given one.
  spec plain = track.swept(nearer_way(track.start, track.stops))
  claim if total_waiting(track.start, stops_in(plain))
      <= total_waiting(track.start, stops_in(result)) {
    result == plain
  }

  var down = Search.new(track.down), up = Search.new(track.up)
  loop {
    invariant down.is_in_step_with(up) and up.is_in_step_with(down)
    decreases track.down.places.size + track.up.places.size - down.costs.size - up.costs.size

    // As in Dijkstra's algorithm, the cheaper offer is final, since later turns only add to a cost.
    down_offer = down.next_offer(up)
    up_offer = up.next_offer(down)
    if down_offer is some(offer) and not (up_offer is some(rival) and rival.cost < offer.cost) {
      // The same reasoning holds on both sides.
      spec before = down
      down.settle(offer)
      proof settling_keeps_in_step(before, down, up, offer)
    } else if up_offer is some(offer) {
      spec before = up
      up.settle(offer)
      proof settling_keeps_in_step(before, up, down, offer)
    } else {
      break
    }
  }

  prove every order: List<Stop> {
    if is_permutation(order, track.stops) {
      spec added = total_waiting(track.start, order) - direct_waiting(track.start, track.stops)
      (added, duration(track.start, order)) >= least_finish_cost(down, up)
    }
  } by {
    no_order_costs_less(track, down, up, order)
  }

  proof plain_sweep_wins_a_tie(track, down, up)

  // After a turn at one end, all that's left is the run to the other, which delays nobody.
  down_last = (down.costs[track.down.end()], zigzag_length(down.trail(), up.trail()))
  up_last = (up.costs[track.up.end()], zigzag_length(up.trail(), down.trail()))
  if down_last <= up_last {
    proof zigzag_costs_its_last_turn(track, down, up)
    zigzag(track, down.trail(), up.trail())
  } else {
    proof zigzag_costs_its_last_turn(track, up, down)
    zigzag(track, up.trail(), down.trail())
  }
}

// The distance out to each turn and back, and then out to the end of the finishing side. That can
// be too far for an Int, if the trails have been to that end already.
fn zigzag_length(last_turn: Trail, finish: Trail) -> i128 {
  proved require go_together(last_turn, finish)
    and last_turn.previous.size == last_turn.side.places.size
  claim result == back_at(last_turn, finish, last_turn.side.end()) + finish.side.length()

  var near = last_turn, far = finish, place = near.side.end(), length = i128(far.side.length())
  while place > 0 {
    invariant go_together(near, far) and 0 <= place < near.previous.size

    // What's been added up, and the trail that's left, make the whole length.
    invariant length + back_at(near, far, place)
      == back_at(last_turn, finish, last_turn.side.end()) + finish.side.length()

    // Each turn adds less than 1 << 64, and there are fewer than 1 << 58 of them.
    invariant 0 <= length <= ((1 << 58) - place - near.previous[place]) * (1 << 64)
    decreases place + near.previous[place]

    length += 2 * i128(near.side.places[place].distance)
    (near, far, place) = (far, near, near.previous[place])
  }

  length
}

// Setting out from the start counts as a turn at place 0, which costs nothing.
fn Search.new(side: Side) -> Search {
  claim result.side == side and result.costs == [0] and result.previous == [0]

  beyond = side.weights_beyond()
  var lines = Envelope()
  lines.add(Line { id: 0, intercept: 0, slope: beyond[0] })
  Search { side, beyond, costs: [0], previous: [0], lines }
}

// Returns the best way to the first unsettled place from those that the other side has settled.
fn Search.next_offer(self, other: Search) -> Offer? {
  claim if result is some(offer) {
    @has_best_offer(other, offer) and 0 <= offer.cost <= 1 << 125
  } else {
    @is_done()
  }

  place = try @side.places.get(@costs.size)
  line = other.lines.lowest_at(place.distance)
  prove every turn in 0..other.costs.size {
    @via(other, turn, @costs.size) == height(other.lines.added[turn], place.distance)
  }

  proof distances_fit(@side)
  prove @via(other, 0, @costs.size) <= 1 << 125
  Offer { previous: line.id, cost: line.at(place.distance) }
}

fn Search.settle(edit self, offer: Offer) {
  proved require not @is_done() and 0 <= offer.cost <= 1 << 125
  claim @follows_from(old self, offer)

  place = @costs.size
  prove every earlier in 0..place { @beyond[earlier] >= @beyond[place] }

  proof distances_fit(@side)
  cost = offer.cost + i128(@side.places[place].distance) * @beyond[place]
  @costs.push(cost)
  @previous.push(offer.previous)
  @lines.add(Line { id: place, intercept: cost, slope: @beyond[place] })
}

fn Search.trail(self) -> Trail { Trail { side: @side, previous: @previous } }
