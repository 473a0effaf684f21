// The stops as the traveler sees them from the start: two sides, each sorted going outward.
//
// Stops are served in passing, so the visited part of the line is one stretch around the start, and
// a search only decides how that grows. trail.stet says so in turns, and moves.stet in moves.
// Either makes an order, which `follow` turns into a Route.
part terms/track, proofs/track

import ./proofs/orders
import ./proofs/runs
import ./proofs/turns
import ./route { Route, corners_of, grows_outward, stops_in, travel }
import ./rules {
  corners, duration, gap, is_exact, is_met, is_on_time, is_sweep, is_swept, late_count, late_visits,
  nearer_way, numbers_fit, reach, round_trips, serves_each_once, total_waiting,
}
import ./side { Side, has_ties_in_order, run_has_ties_in_order }
import ./stop { Direction, Entry, Stop }
import ./too_large { TooLarge, check_numbers }

pub type Track {
  pub readonly stops: ProofOnly<List<Stop>>,
  pub readonly start: Int,
  pub readonly at_start: List<Entry>,
  pub readonly down: Side,
  pub readonly up: Side,
}
  claim every entry in @at_start { entry.stop.position == @start }
  claim has_ties_in_order(@at_start)
  claim @down.start == @start and @down.direction == :down
  claim @up.start == @start and @up.direction == :up
  claim lists_each_once(@entries(), @stops) and numbers_fit(@stops, @start)

pub fn Track.new(stops: [Stop], start: Int) -> Track fails TooLarge {
  claim succeeds == numbers_fit(stops, start)
  claim if succeeds { result.stops == stops and result.start == start }

  check_numbers(stops, start)

  // This has to stay a loop. If it were written with `List.filled_by`, a program that adds the
  // package couldn't prove that `stops[index]` is in range, and test/caller.sh would fail.
  var entries = List<Entry>()
  entries.reserve(stops.size)
  for index, stop in stops { entries.push(Entry { index, stop }) }
  prove stops_in(entries) == stops
  at_start = entries.filter(entry => entry.stop.position == start)
  down = Side.new(entries, start, :down)
  up = Side.new(entries, start, :up)

  proof numbering_lists_each_once(entries, stops)
  proof reordering_lists_each_once(at_start + down.entries + up.entries, entries, stops)
  Track { stops: proof_only(stops), start, at_start, down, up }
}

pub fn Track.side(self, direction: Direction) -> read Side {
  match direction {
    :down => @down
    :up => @up
  }
}

// The first end is traveled twice, so going to the nearer one first makes the shorter sweep.
pub fn Track.nearer_end(self) -> Direction {
  claim result == nearer_way(@start, @stops)

  proof @lengths_are_reaches(@stops)
  if @down.length() <= @up.length() { :down } else { :up }
}

pub fn Track.sweep(self, first: Direction) -> Route {
  claim is_exact(result, @stops, @start)
  claim result.waiting >= 0 and result.distance >= 0
  claim is_sweep(result, @start, first)
  claim result == @follow(@swept(first))
  claim result.waiting == total_waiting(@start, stops_in(@swept(first)))
  claim if result.late().is_empty() { is_on_time(@start, stops_in(@swept(first))) }
  claim if first == nearer_way(@start, @stops) {
    result.distance == shortest_distance(@start, @stops)
  }

  proof @sweep_is_swept(first)
  proof @nearer_sweep_is_shortest(first)
  proof @sweep_grows_outward(first)
  proof @sweep_has_ties_in_order(first)
  @follow(@at_start + @side(first).entries + @side(first.opposite).entries)
}

pub fn Track.follow(self, order: [Entry]) -> Route {
  proved require is_permutation(order, @entries()) and grows_outward(@start, stops_in(order))
  proved require has_ties_in_order(order)
  claim is_exact(result, @stops, @start)
  claim result.waiting >= 0 and result.distance >= 0
  claim result.visits.map(visit => visit.stop) == stops_in(order)
  claim corners(result, @start) == corners_of(@start, stops_in(order))
  claim result.distance >= shortest_distance(@start, @stops)
  claim result.waiting == total_waiting(@start, stops_in(order))
  claim result.distance == duration(@start, stops_in(order))
  claim late_visits(result.visits) == late_count(@start, stops_in(order))
  claim is_on_time(@start, stops_in(order))
    == every visit in result.visits { is_met(visit.stop, visit.arrival) }

  proof reordering_lists_each_once(order, @entries(), @stops)
  proof orders.no_order_is_shorter(@start, stops_in(order), @stops)
  route = travel(@start, order)
  proof visits_serve_each_once(route, order, @stops)
  route
}
