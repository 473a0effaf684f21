part of deadlines

// Neither search can reach any more places.
spec fn are_finished(near: Search, far: Search) -> Bool {
  near.side.start == far.side.start
    and near.side.direction != far.side.direction
    and near.is_soonest_after(far)
    and far.is_soonest_after(near)
    and near.is_stuck(far)
    and far.is_stuck(near)
}

spec fn Search.has_reached_end(self) -> Bool { @back_at.size == @side.places.size }

// When a route finishes if its last turn is at the end of the near side.
spec fn finish_time(near: Search, far: Search) -> Int {
  near.back_at[near.back_at.size - 1] + far.side.places[far.side.places.size - 1].distance
}

// The search didn't miss a way to a place, or a sooner one.
proof fn is_reached_by(near: Search, place: Int, far: Search, turn: Int) {
  require are_finished(near, far), 0 <= place < near.side.places.size, 0 <= turn < far.back_at.size
  require near.can_follow(far, turn, place)
  claim place < near.back_at.size and near.back_at[place] <= near.via(far, turn, place)
}

// An order that's on time could head back to the start in time for the far side's waiting stops.
proof fn leaves_in_time(order: [Stop], done: Int, far: Search, turn: Int, time: Int) {
  spec start = far.side.start

  require is_on_time(start, order), orders.is_side_of(far.side, order), 0 <= done <= order.size
  require stays_within(order[..done], far.side, turn)
  require time
    <= duration(start, order[..done]) - far.side.out(position_after(start, order[..done]))

  claim allows(far.leave_by[turn], time)

  side = far.side
  orders.served_means_within(side, turn)
  prove every at in side.places[turn].served..side.entries.size {
    is_met(side.entries[at].stop, time + side.out(side.entries[at].stop.position))
  } by {
    orders.has_time_for(start, order, done, side.entries[at].stop)
  }
}

// Follows any order that's on time, from `done` stops on. So far it has reached `turn` on the far
// side, and since then `place` on the near one, and it hasn't done that sooner than the search.
proof fn rest_is_no_sooner(
  order: [Stop],
  done: Int,
  near: Search,
  place: Int,
  far: Search,
  turn: Int,
) {
  spec start = near.side.start

  require are_finished(near, far),
    are_sides_of(near.side, far.side, order),
    is_on_time(start, order)
  require 0 <= done <= order.size, turn < far.back_at.size
  require stays_within(order[..done], near.side, place), stays_within(order[..done], far.side, turn)

  spec position = position_after(start, order[..done])

  require duration(start, order[..done]) + near.side.out(position) >= near.via(far, turn, place)
  decreases order.size - done

  claim near.has_reached_end() and far.has_reached_end()
  claim duration(start, order) >= min(finish_time(near, far), finish_time(far, near))

  leaves_in_time(order, done, far, turn, near.via(far, turn, place))
  is_reached_by(near, place, far, turn)
  if done == order.size {
    orders.reaches_the_end(near.side, order, place)
    orders.reaches_the_end(far.side, order, turn)
    return
  }

  stop = order[done]
  if near.side.out(stop.position) > near.side.places[place].distance {
    orders.has_a_place(near.side, order, stop)
    rest_is_no_sooner(order, done + 1, near, place_of(near.side, stop), far, turn)
  } else if far.side.out(stop.position) > far.side.places[turn].distance {
    orders.has_a_place(far.side, order, stop)
    rest_is_no_sooner(order, done + 1, far, place_of(far.side, stop), near, place)
  } else {
    rest_is_no_sooner(order, done + 1, near, place, far, turn)
  }
}

proof fn no_order_is_sooner(track: Track, down: Search, up: Search, order: [Stop]) {
  require down.side == track.down and up.side == track.up and are_finished(down, up)
  require is_permutation(order, track.stops), is_on_time(track.start, order)
  claim down.has_reached_end() and up.has_reached_end()
  claim duration(track.start, order) >= min(finish_time(down, up), finish_time(up, down))

  orders.any_order_has_these_sides(track, order)
  rest_is_no_sooner(order, 0, down, 0, up, 0)
}

proof fn no_stop_is_hopeless(track: Track, order: [Stop]) {
  require is_permutation(order, track.stops), is_on_time(track.start, order)
  claim every entry in track.entries() { not is_hopeless(entry.stop, track.start) }

  prove every entry in track.entries() { not is_hopeless(entry.stop, track.start) } by {
    orders.has_time_for(track.start, order, 0, entry.stop)
  }
}

// A run that leaves the start within its side's limit is on time.
proof fn run_within_limit(before: [Stop], search: Search, from: Int, to: Int) {
  spec side = search.side

  require 0 <= from <= to < side.places.size, side.out(position_after(side.start, before)) <= 0
  require is_on_time(side.start, before),
    allows(search.leave_by[from], runs.back_after(side.start, before))

  claim is_on_time(side.start, before + stops_in(side.run(from, to)))

  runs.run_is_on_time(before, side, from, to)
}

// The order that leads to a turn is on time, and gets back when the search says.
proof fn path_is_on_time(first: [Entry], near: Search, far: Search, place: Int) {
  spec start = near.side.start

  require are_finished(near, far), 0 <= place < near.back_at.size
  require every entry in first { entry.stop.position == start and is_met(entry.stop, 0) }

  spec order = stops_in(first + path(near.trail(), far.trail(), place))
  spec turn = near.previous[place]

  decreases place + turn

  claim near.side.out(position_after(start, order)) == near.side.places[place].distance
  claim is_on_time(start, order) and runs.back_after(start, order) == near.back_at[place]

  if place == 0 {
    runs.staying_costs_nothing(start, 0, order)
    runs.staying_is_on_time(start, order)
    return
  }

  before = stops_in(first + path(far.trail(), near.trail(), turn))
  prove order == before + stops_in(near.side.run(far.previous[turn], place))
  path_is_on_time(first, far, near, turn)
  run_within_limit(before, near, far.previous[turn], place)
  runs.after_run(before, near.side, far.previous[turn], place, 0)
}

proof fn zigzag_is_on_time(first: [Entry], near: Search, far: Search) {
  spec start = near.side.start

  require are_finished(near, far), near.has_reached_end()
  require every entry in first { entry.stop.position == start and is_met(entry.stop, 0) }

  spec order = stops_in(first + whole_path(near.trail(), far.trail()))
  claim is_on_time(start, order) and duration(start, order) <= finish_time(near, far)

  (end, far_end) = (near.back_at.size - 1, far.side.places.size - 1)
  turn = near.previous[end]
  before = stops_in(first + path(near.trail(), far.trail(), end))
  path_is_on_time(first, near, far, end)
  run_within_limit(before, far, turn, far_end)
  if turn < far_end { runs.after_run(before, far.side, turn, far_end, 0) }
}

// A trail takes no longer than a round trip to each stop that it serves.
proof fn back_within_trips(near: Search, far: Search, place: Int) {
  require near.is_soonest_after(far), far.is_soonest_after(near), 0 <= place < near.back_at.size

  spec turn = near.previous[place]

  decreases place + turn

  claim 0 <= near.back_at[place] <= near.side.trips_within(place) + far.side.trips_within(turn)

  if place > 0 {
    back_within_trips(far, near, turn)
    trips_grow(near.side, far.previous[turn], place)
  }
}

proof fn next_time_fits(near: Search, far: Search) {
  require near.is_soonest_after(far), far.is_soonest_after(near), not near.is_stuck(far)
  require trips_fit(near.side, far.side)
  claim 0 <= far.back_at[near.candidate]
    and near.via(far, near.candidate, near.back_at.size) <= Int.max_value()

  back_within_trips(far, near, near.candidate)
  trips_grow(near.side, far.previous[near.candidate], near.back_at.size)
  prove near.side.trips_within(near.back_at.size)
    <= round_trips(near.side.start, stops_in(near.side.entries))
  prove far.side.trips_within(near.candidate)
    <= round_trips(far.side.start, stops_in(far.side.entries))
}
