// The stops as the traveler sees them from the start: two sides, each sorted going outward.
//
// Stops are served in passing, so the visited part of the line is one stretch around the start. A
// route is then just a series of turns, on one side and the other.
part proofs/track

import ./proofs/moves { order_after }
import ./proofs/orders { shortest_distance, stays_within }
import ./proofs/runs
import ./proofs/turns { corners_of }
import ./route { Route, travel }
import ./rules {
  corners, duration, gap, grows_outward, is_exact, is_met, is_on_time, is_sweep, is_swept,
  late_count, late_visits, nearer_way, numbers_fit, reach, round_trips, serves_each_once, stops_in,
  total_waiting,
}
import ./series { can_make, is_complete, reached }
import ./side { Side, has_ties_in_order, run_has_ties_in_order }
import ./stop { Direction, Entry, Stop }
import ./too_large { TooLarge, check_numbers }

pub type Track {
  pub readonly stops: ProofOnly<List<Stop>>,
  pub readonly start: Int,
  pub readonly at_start: List<Entry>,
  pub readonly down: Side,
  pub readonly up: Side,
}
  claim every entry in @at_start { entry.stop.position == @start }
  claim has_ties_in_order(@at_start)
  claim @down.start == @start and @down.direction == :down
  claim @up.start == @start and @up.direction == :up
  claim lists_each_once(@entries(), @stops) and numbers_fit(@stops, @start)

// What a search found on one side. For a turn at each place that it reached, `previous` says at
// which of the other side's places the turn before it is, or 0 if there isn't any.
pub data Trail { side: read Side, previous: [Size] }

pub fn Track.new(stops: [Stop], start: Int) -> Track fails TooLarge {
  claim succeeds == numbers_fit(stops, start)
  claim if succeeds { result.stops == stops and result.start == start }

  check_numbers(stops, start)

  // A program that adds the package can't prove that an index in `List.filled_by` is in range.
  var entries = List<Entry>()
  entries.reserve(stops.size)
  for index, stop in stops { entries.push(Entry { index, stop }) }
  prove stops_in(entries) == stops
  at_start = entries.filter(entry => entry.stop.position == start)
  down = Side.new(entries, start, :down)
  up = Side.new(entries, start, :up)

  proof numbering_lists_each_once(entries, stops)
  proof reordering_lists_each_once(at_start + down.entries + up.entries, entries, stops)
  Track { stops: proof_only(stops), start, at_start, down, up }
}

pub fn Track.side(self, direction: Direction) -> read Side {
  match direction {
    :down => @down
    :up => @up
  }
}

// The first end is traveled twice, so going to the nearer one first makes the shorter sweep.
pub fn Track.nearer_end(self) -> Direction {
  claim result == nearer_way(@start, @stops)

  proof @lengths_are_reaches(@stops)
  if @down.length() <= @up.length() { :down } else { :up }
}

pub fn Track.sweep(self, first: Direction) -> Route {
  claim is_exact(result, @stops, @start)
  claim result.waiting >= 0 and result.distance >= 0
  claim is_sweep(result, @start, first)
  claim result == @follow(@swept(first))
  claim result.waiting == total_waiting(@start, stops_in(@swept(first)))
  claim if result.late().is_empty() { is_on_time(@start, stops_in(@swept(first))) }
  claim if first == nearer_way(@start, @stops) {
    result.distance == shortest_distance(@start, @stops)
  }

  proof @sweep_is_swept(first)
  proof @nearer_sweep_is_shortest(first)
  proof @sweep_grows_outward(first)
  proof @sweep_has_ties_in_order(first)
  @follow(@at_start + @side(first).entries + @side(first.opposite).entries)
}

pub fn Track.follow(self, order: [Entry]) -> Route {
  proved require is_permutation(order, @entries()) and grows_outward(@start, stops_in(order))
  proved require has_ties_in_order(order)
  claim is_exact(result, @stops, @start)
  claim result.waiting >= 0 and result.distance >= 0
  claim result.visits.map(visit => visit.stop) == stops_in(order)
  claim corners(result, @start) == corners_of(@start, stops_in(order))
  claim result.distance >= shortest_distance(@start, @stops)
  claim result.waiting == total_waiting(@start, stops_in(order))
  claim result.distance == duration(@start, stops_in(order))
  claim late_visits(result.visits) == late_count(@start, stops_in(order))
  claim is_on_time(@start, stops_in(order))
    == every visit in result.visits { is_met(visit.stop, visit.arrival) }

  proof reordering_lists_each_once(order, @entries(), @stops)
  proof orders.no_order_is_shorter(@start, stops_in(order), @stops)
  route = travel(@start, order)
  proof visits_serve_each_once(route, order, @stops)
  route
}

// Returns the order that follows the trails to a last turn at the end of one side, and then runs to
// the end of the other.
pub fn Track.zigzag(self, last_turn: Trail, finish: Trail) -> List<Entry> {
  proved require go_together(last_turn, finish)
    and last_turn.previous.size == last_turn.side.places.size
  proved require @has_sides(last_turn.side, finish.side)
  claim result == @at_start + whole_path(last_turn, finish)
  claim grows_outward(@start, stops_in(result)) and has_ties_in_order(result)
  claim is_permutation(result, @at_start + last_turn.side.entries + finish.side.entries)

  var near = last_turn, far = finish, place = near.side.end()
  var backward = List<Entry>()
  backward.reserve(@at_start.size + @down.entries.size + @up.entries.size)
  push_reversed(edit backward, far.side.between(near.previous[place], far.side.end()))
  while place > 0 {
    invariant go_together(near, far) and place < near.previous.size
    invariant path(near, far, place) + backward.reversed() == whole_path(last_turn, finish)
    decreases place + near.previous[place]

    turn = near.previous[place]
    push_reversed(edit backward, near.side.between(far.previous[turn], place))
    (near, far, place) = (far, near, turn)
  }

  proof path_serves_its_stretch(last_turn, finish, last_turn.side.end())
  proof @zigzag_grows_outward(last_turn, finish)
  proof @zigzag_has_ties_in_order(last_turn, finish)
  push_reversed(edit backward, @at_start)
  backward.reverse()
  backward
}

fn push_reversed(edit list: List<Entry>, run: [Entry]) {
  claim list == old list + run.reversed()

  for entry in reverse run { list.push(entry) }
}

// Returns the order that makes these moves, each to the nearest unserved place in its direction.
pub fn Track.order_of(self, moves: [Direction]) -> List<Entry> {
  proved require is_complete(self, moves)
  claim result == order_after(self, moves)

  var order = copy @at_start, low = 0, high = 0
  for done, move in moves {
    invariant low == reached(moves[..done], :down) and high == reached(moves[..done], :up)
    invariant can_make(self, moves[..done]) and order == order_after(self, moves[..done])

    prove can_make(self, moves[..done + 1])
    if move == :down {
      order.extend(@down.between(low, low + 1))
      low += 1
    } else {
      order.extend(@up.between(high, high + 1))
      high += 1
    }
  }

  order
}

// The claims above are written in terms of these definitions.

pub spec fn Track.entries(self) -> [Entry] { @at_start + @down.entries + @up.entries }

pub spec fn Track.swept(self, first: Direction) -> [Entry] {
  @at_start + @side(first).entries + @side(first.opposite).entries
}

pub spec fn Track.has_sides(self, near: Side, far: Side) -> Bool {
  (near == @down and far == @up) or (near == @up and far == @down)
}

pub spec fn lists_each_once(entries: [Entry], stops: [Stop]) -> Bool {
  is_permutation(stops_in(entries), stops)
    and (every index in 0..stops.size { entries.count(entry => entry.index == index) == 1 })
    and every entry in entries { stops.get(entry.index) == entry.stop }
}

// Each turn follows one that the other side has reached, and is farther out than the one before
// that.
pub spec fn are_linked(near: [Size], far: [Size]) -> Bool {
  near.size > 0
    and near[0] == 0
    and (every turn in near { turn < far.size })
    and every place in 1..near.size { far[near[place]] < place }
}

pub spec fn go_together(near: Trail, far: Trail) -> Bool {
  near.previous.size <= near.side.places.size
    and far.previous.size <= far.side.places.size
    and are_linked(near.previous, far.previous)
    and are_linked(far.previous, near.previous)
}

// The stops that are served by the time of a turn at this place, apart from those at the start.
pub spec fn path(near: Trail, far: Trail, place: Int) -> [Entry] {
  require go_together(near, far) and 0 <= place < near.previous.size
  decreases place + near.previous[place]

  if place == 0 { return [] }
  turn = near.previous[place]
  path(far, near, turn) + near.side.run(far.previous[turn], place)
}

pub spec fn whole_path(near: Trail, far: Trail) -> [Entry] {
  require go_together(near, far) and near.previous.size == near.side.places.size

  end = near.previous.size - 1
  path(near, far, end) + far.side.run(near.previous[end], far.side.places.size - 1)
}
