// Facts about any order of a track's stops, whether or not the package would choose it.
import ../route { stops_in }
import ../rules {
  are_all_at, duration, gap, is_met, is_on_time, position_after, reach, total_waiting, total_weight,
}
import ../side { Place, Side }
import ../stop { Stop }
import ../track { Track, shortest_distance }

// The side has just those of the stops that lie in its direction.
pub spec fn is_side_of(side: Side, stops: [Stop]) -> Bool {
  is_permutation(stops_in(side.entries), stops.filter(stop => side.out(stop.position) > 0))
}

pub spec fn are_sides_of(near: Side, far: Side, stops: [Stop]) -> Bool {
  near.start == far.start
    and near.direction != far.direction
    and is_side_of(near, stops)
    and is_side_of(far, stops)
}

pub proof fn any_order_has_these_sides(track: Track, order: [Stop]) {
  require is_permutation(order, track.stops)
  claim are_sides_of(track.down, track.up, order)

  (at_start, down, up) =
    (stops_in(track.at_start), stops_in(track.down.entries), stops_in(track.up.entries))
  prove stops_in(track.entries()) == at_start + down + up
  prove is_permutation(at_start + down + up, order)
  prove is_permutation(at_start + up + down, order)
  prove every stop in at_start + down { track.up.out(stop.position) <= 0 }
  prove every stop in at_start + up { track.down.out(stop.position) <= 0 }
  side_is_what_lies_its_way(track.up, at_start + down, order)
  side_is_what_lies_its_way(track.down, at_start + up, order)
}

proof fn side_is_what_lies_its_way(side: Side, others: [Stop], order: [Stop]) {
  require is_permutation(others + stops_in(side.entries), order)
  require every stop in others { side.out(stop.position) <= 0 }
  claim is_side_of(side, order)

  own = stops_in(side.entries)
  prove others.filter(stop => side.out(stop.position) > 0) == []
  permutation_filter(others + own, order, stop => side.out(stop.position) > 0)
}

// The first place that's been served along with an entry.
pub spec fn place_of_entry(side: Side, at: Int) -> Int {
  require 0 <= at < side.entries.size
  claim 1 <= result < side.places.size
  claim side.places[result - 1].served <= at < side.places[result].served
  claim side.places[result].distance == side.out(side.entries[at].stop.position)

  side.places.find_where(place => place.served > at) else 0
}

pub proof fn served_means_within(side: Side, place: Int) {
  require 0 <= place < side.places.size
  claim every at, entry in side.entries {
    (at < side.places[place].served)
      == (side.out(entry.stop.position) <= side.places[place].distance)
  }

  prove every at in 0..side.entries.size {
    (at < side.places[place].served) == (place_of_entry(side, at) <= place)
  }
}

// The place that a stop is at, if it's on this side.
pub spec fn place_of(side: Side, stop: Stop) -> Int {
  side.places.find_where(place => place.distance == side.out(stop.position)) else 0
}

pub proof fn has_a_place(side: Side, order: [Stop], stop: Stop) {
  require is_side_of(side, order), order.has(stop), side.out(stop.position) > 0
  claim 0 < place_of(side, stop) < side.places.size
  claim side.places[place_of(side, stop)].distance == side.out(stop.position)

  if stops_in(side.entries).find(stop) is some(at) {
    prove side.places[place_of_entry(side, at)].distance == side.out(stop.position)
  }
}

// None of these stops is farther out than the place.
pub spec fn stays_within(stops: [Stop], side: Side, place: Int) -> Bool {
  0 <= place < side.places.size
    and every stop in stops { side.out(stop.position) <= side.places[place].distance }
}

spec fn weight_past(stops: [Stop], side: Side, distance: Int) -> Int {
  stops.sum(stop => if side.out(stop.position) > distance { stop.weight } else { 0 })
}

proof fn weight_beyond_is_by_distance(side: Side, order: [Stop], place: Int) {
  require is_side_of(side, order), 0 <= place < side.places.size
  claim side.weight_beyond(place) == weight_past(order, side, side.places[place].distance)

  Place { distance, served } = side.places[place]
  own = stops_in(side.entries)
  served_means_within(side, place)
  prove weight_past(own[..served], side, distance) == 0
  prove weight_past(own[served..], side, distance) == side.weight_beyond(place)
}

// The stops outside the visited stretch are all still waiting.
pub proof fn outside_is_waiting(
  order: [Stop],
  done: Int,
  near: Side,
  place: Int,
  far: Side,
  turn: Int,
) {
  require are_sides_of(near, far, order), 0 <= done <= order.size
  require stays_within(order[..done], near, place), stays_within(order[..done], far, turn)
  claim total_weight(order) - total_weight(order[..done])
    >= near.weight_beyond(place) + far.weight_beyond(turn)

  (near_end, far_end) = (near.places[place].distance, far.places[turn].distance)
  weight_beyond_is_by_distance(near, order, place)
  weight_beyond_is_by_distance(far, order, turn)
  prove weight_past(order[done..], near, near_end) + weight_past(order[done..], far, far_end)
    <= total_weight(order[done..])
}

// What the waiting would be if each stop had a traveler of its own.
pub spec fn direct_waiting(start: Int, stops: [Stop]) -> Int {
  stops.sum(stop => stop.weight * gap(start, stop.position))
}

// How much a move adds to the delay of every stop that's still waiting. It's 0 going outward.
pub spec fn detour(start: Int, from: Int, to: Int) -> Int {
  gap(start, from) + gap(from, to) - gap(start, to)
}

// The waiting that the detours so far have added, if all the stops together weigh `total`.
pub spec fn added_waiting(start: Int, total: Int, order: [Stop]) -> Int {
  last = order.last() else return 0
  earlier = order[..order.size - 1]
  added_waiting(start, total, earlier)
    + detour(start, position_after(start, earlier), last.position) * (total - total_weight(earlier))
}

pub proof fn waiting_is_direct_plus_added(start: Int, total: Int, order: [Stop]) {
  spec delay = duration(start, order) - gap(start, position_after(start, order))
  claim total_waiting(start, order) + delay * (total - total_weight(order))
    == direct_waiting(start, order) + added_waiting(start, total, order)

  if order.size > 0 {
    waiting_is_direct_plus_added(start, total, order[..order.size - 1])
  }
}

// Going by way of other stops is never quicker than going straight.
pub proof fn no_shortcut(start: Int, order: [Stop], done: Int, at: Int) {
  require 0 <= done <= at < order.size
  decreases at
  claim duration(start, order[..at + 1])
    >= duration(start, order[..done])
      + gap(position_after(start, order[..done]), order[at].position)

  if done < at { no_shortcut(start, order, done, at - 1) }
}

// In an order that's on time, there's always time to go straight to any stop that's still waiting.
pub proof fn has_time_for(start: Int, order: [Stop], done: Int, stop: Stop) {
  require is_on_time(start, order),
    0 <= done <= order.size,
    order.has(stop),
    not order[..done].has(stop)
  claim is_met(
    stop,
    duration(start, order[..done]) + gap(position_after(start, order[..done]), stop.position),
  )

  if order.find(stop) is some(at) { no_shortcut(start, order, done, at) }
}

pub proof fn entry_is_in_order(side: Side, order: [Stop], at: Int) {
  require is_side_of(side, order), 0 <= at < side.entries.size
  claim order.has(side.entries[at].stop)

  prove stops_in(side.entries)[at] == side.entries[at].stop
}

// An order that has every stop has reached the end of each side.
pub proof fn reaches_the_end(side: Side, order: [Stop], place: Int) {
  require is_side_of(side, order), stays_within(order, side, place)
  claim place == side.places.size - 1

  served_means_within(side, place)
}

pub proof fn length_is_reach(side: Side, order: [Stop]) {
  require is_side_of(side, order)

  spec end = side.places.size - 1
  claim side.places[end].distance == reach(side.start, side.direction, order)

  if end > 0 { entry_is_in_order(side, order, side.entries.size - 1) }
  prove every stop in order {
    if side.out(stop.position) > 0 { side.out(stop.position) <= side.places[end].distance }
  } by {
    has_a_place(side, order, stop)
  }
}

pub proof fn entries_go_outward(side: Side) {
  claim every later in 0..side.entries.size {
    every earlier in 0..later {
      side.out(side.entries[earlier].stop.position) <= side.out(side.entries[later].stop.position)
    }
  }

  prove every later in 0..side.entries.size {
    every earlier in 0..later { place_of_entry(side, earlier) <= place_of_entry(side, later) }
  }
}

// Going on back to the start would make a round trip to each end.
proof fn covers_both_ends(start: Int, order: [Stop]) {
  claim duration(start, order) + gap(start, position_after(start, order))
    >= 2 * reach(start, :down, order) + 2 * reach(start, :up, order)

  if order.size > 0 { covers_both_ends(start, order[..order.size - 1]) }
}

pub proof fn no_order_is_shorter(start: Int, order: [Stop], stops: [Stop]) {
  require is_permutation(order, stops)
  claim duration(start, order) >= shortest_distance(start, stops)

  covers_both_ends(start, order)
}

// Each of a side's places, up to this one, is at a position of its own.
proof fn places_have_positions(side: Side, order: [Stop], positions: [Int], place: Int) {
  require is_side_of(side, order), are_all_at(order, positions), 0 <= place < side.places.size
  decreases place

  spec distance = side.places[place].distance
  claim place <= positions.count(position => 0 < side.out(position) <= distance)

  if place == 0 { return }
  places_have_positions(side, order, positions, place - 1)
  entry_is_in_order(side, order, side.places[place - 1].served)
}

pub proof fn places_are_no_more_than_positions(track: Track, positions: [Int]) {
  require are_all_at(track.stops, positions)
  claim track.down.end() + track.up.end() <= positions.size

  any_order_has_these_sides(track, track.stops)
  places_have_positions(track.down, track.stops, positions, track.down.end())
  places_have_positions(track.up, track.stops, positions, track.up.end())
}
