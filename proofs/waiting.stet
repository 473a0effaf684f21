part of waiting

proof fn settling_keeps_in_step(before: Search, after: Search, other: Search, offer: Offer) {
  require before.is_in_step_with(other) and other.is_in_step_with(before)
  require before.has_best_offer(other, offer) and after.follows_from(before, offer)
  require other.is_done() or every turn in 0..before.costs.size {
    offer.cost <= other.via(before, turn, other.costs.size)
  }

  claim after.is_in_step_with(other) and other.is_in_step_with(after)

  next = before.costs.size
  prove every place in 0..next { after.accepted(place) == before.accepted(place) }
  prove every place in 0..next { before.accepted(place) <= offer.cost } by {
    farther_costs_more(before, other, offer.previous, place, next)
  }

  prove every place in 0..other.side.places.size { offer.cost <= other.via(after, next, place) }
  prove every place in 0..other.costs.size { other.accepted(place) <= offer.cost }
  if not after.is_done() {
    prove every turn in 0..other.costs.size { offer.cost <= after.via(other, turn, next + 1) } by {
      farther_costs_more(before, other, turn, next, next + 1)
    }
  }
}

proof fn farther_costs_more(search: Search, other: Search, turn: Int, near: Int, far: Int) {
  require 0 <= turn < other.costs.size and 0 <= near <= far < search.side.places.size
  claim search.via(other, turn, near) <= search.via(other, turn, far)
}

// Both searches have settled all their places.
spec fn are_finished(near: Search, far: Search) -> Bool {
  near.is_done() and far.is_done() and near.is_least_after(far) and far.is_least_after(near)
}

spec fn Search.back_from(self, other: Search, place: Int) -> Int {
  require are_finished(self, other) and 0 <= place < @costs.size

  back_at(@trail(), other.trail(), place)
}

// The waiting that a route's turns add, and then its distance, if the last turn is at the end of
// the near side.
spec fn finish_cost(near: Search, far: Search) -> (Int, Int) {
  require are_finished(near, far)

  end = near.costs.size - 1
  (2 * near.costs[end], near.back_from(far, end) + far.side.length())
}

spec fn least_finish_cost(near: Search, far: Search) -> (Int, Int) {
  require are_finished(near, far)

  if finish_cost(near, far) <= finish_cost(far, near) {
    finish_cost(near, far)
  } else {
    finish_cost(far, near)
  }
}

// A turn farther out never follows a nearer turn. That one leaves more weight waiting, so it only
// loses by a longer way out.
proof fn previous_moves_outward(near: Search, far: Search, inner: Int, outer: Int) {
  require are_finished(near, far), 0 <= inner <= outer < near.costs.size
  claim near.previous[inner] <= near.previous[outer]

  (first, second) = (near.previous[inner], near.previous[outer])
  if second < first {
    weight_splits(far.side, second, first)
    prove near.via(far, first, inner) < near.via(far, second, inner)
    prove near.via(far, second, outer) <= near.via(far, first, outer)
    prove near.side.places[inner].distance <= near.side.places[outer].distance
  }
}

// So a trail to a turn farther out is never shorter.
proof fn farther_is_back_later(near: Search, far: Search, inner: Int, outer: Int) {
  require are_finished(near, far), 0 <= inner <= outer < near.costs.size
  decreases outer + near.previous[outer]
  claim near.back_from(far, inner) <= near.back_from(far, outer)

  if outer == 0 { return }
  previous_moves_outward(near, far, inner, outer)
  farther_is_back_later(far, near, near.previous[inner], near.previous[outer])
}

// A turn costs no more than the one before it, plus its distance times the weight that's waiting.
// If it costs just that, its trail is no longer than the way by that turn.
proof fn cost_is_at_most(near: Search, place: Int, far: Search, turn: Int) {
  require are_finished(near, far), 0 <= place < near.costs.size, 0 <= turn < far.costs.size

  spec distance = near.side.places[place].distance
  spec cost = far.costs[turn] + distance * (near.beyond[place] + far.beyond[turn])
  claim (near.costs[place], near.back_from(far, place))
    <= (cost, far.back_from(near, turn) + 2 * distance)

  prove near.accepted(place) <= near.via(far, turn, place)
  if turn >= near.previous[place] { farther_is_back_later(far, near, near.previous[place], turn) }
}

// Follows any order from `done` stops on. So far it has reached `turn` on the far side, and since
// then `place` on the near one. It has paid at least for that turn, and for any way that it has
// come back from that place. If it has paid no more, it hasn't got there sooner than the trails.
proof fn rest_costs_enough(
  order: [Stop],
  done: Int,
  near: Search,
  place: Int,
  far: Search,
  turn: Int,
) {
  require are_finished(near, far), are_sides_of(near.side, far.side, order), 0 <= done <= order.size
  require stays_within(order[..done], near.side, place), stays_within(order[..done], far.side, turn)

  spec start = near.side.start
  spec total = total_weight(order)
  spec position = position_after(start, order[..done])
  spec distance = near.side.places[place].distance
  spec outside = near.beyond[place] + far.beyond[turn]
  spec come_back = 2 * (distance - max(near.side.out(position), 0))

  spec back = duration(start, order[..done]) + near.side.out(position)

  require (added_waiting(start, total, order[..done]), back)
    >= (2 * far.costs[turn] + come_back * outside, far.back_from(near, turn) + 2 * distance)
  decreases order.size - done

  claim (added_waiting(start, total, order), duration(start, order)) >= least_finish_cost(near, far)

  orders.outside_is_waiting(order, done, near.side, place, far.side, turn)
  if done == order.size {
    orders.reaches_the_end(near.side, order, place)
    orders.reaches_the_end(far.side, order, turn)
    return
  }

  stop = order[done]
  step = detour(start, position, stop.position)
  paid = added_waiting(start, total, order[..done + 1])
  prove position_after(start, order[..done + 1]) == stop.position
  prove paid
    == added_waiting(start, total, order[..done]) + step * (total - total_weight(order[..done]))
  prove step >= 0
  prove paid >= 2 * far.costs[turn] + (come_back + step) * outside
  if near.side.out(stop.position) > distance {
    orders.has_a_place(near.side, order, stop)
    rest_costs_enough(order, done + 1, near, place_of(near.side, stop), far, turn)
  } else if far.side.out(stop.position) > far.side.places[turn].distance {
    orders.has_a_place(far.side, order, stop)
    cost_is_at_most(near, place, far, turn)
    prove come_back + step == 2 * distance

    // Crossing to the far side has paid for a whole turn at `place`.
    prove paid >= 2 * near.costs[place]
    rest_costs_enough(order, done + 1, far, place_of(far.side, stop), near, place)
  } else {
    prove come_back + step >= 2 * (distance - max(near.side.out(stop.position), 0))
    rest_costs_enough(order, done + 1, near, place, far, turn)
  }
}

proof fn no_order_costs_less(track: Track, down: Search, up: Search, order: [Stop]) {
  require down.side == track.down and up.side == track.up and are_finished(down, up)
  require is_permutation(order, track.stops)

  spec added = total_waiting(track.start, order) - direct_waiting(track.start, track.stops)
  claim (added, duration(track.start, order)) >= least_finish_cost(down, up)

  orders.any_order_has_these_sides(track, order)
  rest_costs_enough(order, 0, down, 0, up, 0)
  orders.waiting_is_direct_plus_added(track.start, total_weight(order), order)
}

// The order that leads to a turn has paid for just the turns before it.
proof fn path_costs_its_turns(first: [Entry], near: Search, far: Search, place: Int) {
  spec start = near.side.start

  require are_finished(near, far), 0 <= place < near.costs.size
  require far.side.start == start and far.side.direction != near.side.direction
  require every entry in first { entry.stop.position == start }

  spec total = total_weight(stops_in(first)) + near.beyond[0] + far.beyond[0]
  spec order = stops_in(first + path(near.trail(), far.trail(), place))
  spec turn = near.previous[place]

  decreases place + turn

  claim near.side.out(position_after(start, order)) == near.side.places[place].distance
  claim total - total_weight(order) == near.beyond[place] + far.beyond[turn]
  claim added_waiting(start, total, order) + runs.added_by_turning(start, total, order)
    == 2 * near.costs[place]
  claim runs.back_after(start, order) == near.back_from(far, place)

  if place == 0 {
    runs.staying_costs_nothing(start, total, order)
    return
  }

  before = stops_in(first + path(far.trail(), near.trail(), turn))
  prove order == before + stops_in(near.side.run(far.previous[turn], place))
  path_costs_its_turns(first, far, near, turn)
  runs.after_run(before, near.side, far.previous[turn], place, total)
  prove near.accepted(place) == near.via(far, turn, place)
  prove gap(start, position_after(start, order)) == near.side.places[place].distance
}

proof fn zigzag_costs_its_last_turn(track: Track, near: Search, far: Search) {
  require are_finished(near, far)
  require track.has_sides(near.side, far.side)

  spec order = stops_in(track.at_start + whole_path(near.trail(), far.trail()))
  spec end = near.costs.size - 1
  claim total_waiting(track.start, order)
    <= direct_waiting(track.start, track.stops) + 2 * near.costs[end]
  claim duration(track.start, order) <= near.back_from(far, end) + far.side.length()

  start = track.start
  total = total_weight(stops_in(track.at_start)) + near.beyond[0] + far.beyond[0]
  before = stops_in(track.at_start + path(near.trail(), far.trail(), end))
  (turn, far_end) = (near.previous[end], far.costs.size - 1)
  prove order == before + stops_in(far.side.run(turn, far_end))
  prove near.beyond[end] == 0 and far.beyond[far_end] == 0
  path_costs_its_turns(track.at_start, near, far, end)
  if turn < far_end { runs.after_run(before, far.side, turn, far_end, total) }

  prove total_weight(order) == total and added_waiting(start, total, order) <= 2 * near.costs[end]
  orders.waiting_is_direct_plus_added(start, total, order)
  zigzag_reorders_stops(track, near.trail(), far.trail())
}

// A sweep pays for one turn, at the end of its first side.
proof fn sweep_costs_one_turn(track: Track, near: Search, far: Search) {
  require track.has_sides(near.side, far.side)

  spec start = track.start
  spec order = stops_in(track.swept(near.side.direction))
  claim is_permutation(order, track.stops)
  claim total_waiting(start, order)
    == direct_waiting(start, track.stops) + 2 * near.side.length() * far.beyond[0]
  claim duration(start, order) <= 2 * near.side.length() + far.side.length()

  // Without this, it takes a long search to see that the sweep has every stop.
  reordering_lists_each_once(track.swept(near.side.direction), track.entries(), track.stops)

  total = total_weight(stops_in(track.at_start)) + near.beyond[0] + far.beyond[0]
  before = stops_in(track.at_start + near.side.entries)
  (end, far_end) = (near.side.end(), far.side.end())
  prove before == stops_in(track.at_start) + stops_in(near.side.run(0, end))
  prove order == before + stops_in(far.side.run(0, far_end))
  prove near.beyond[end] == 0 and far.beyond[far_end] == 0
  runs.staying_costs_nothing(start, total, stops_in(track.at_start))
  if end > 0 {
    runs.after_run(stops_in(track.at_start), near.side, 0, end, total)
  }

  prove added_waiting(start, total, before) == 0 and total - total_weight(before) == far.beyond[0]
  prove gap(start, position_after(start, before)) == near.side.length()
  if far_end > 0 { runs.after_run(before, far.side, 0, far_end, total) }
  prove total_weight(order) == total
  prove added_waiting(start, total, order) == 2 * near.side.length() * far.beyond[0]
  orders.waiting_is_direct_plus_added(start, total, order)
}

// A trail is longer than the way straight out and back, unless it has no earlier turn.
proof fn direct_trail_is_a_sweep(track: Track, near: Search, far: Search) {
  require are_finished(near, far), track.has_sides(near.side, far.side)

  spec back = near.back_from(far, near.side.end())
  claim back >= 2 * near.side.length()
  claim if back == 2 * near.side.length() {
    track.at_start + whole_path(near.trail(), far.trail()) == track.swept(near.side.direction)
  }

  turn = near.previous[near.side.end()]
  farther_is_back_later(near, far, 0, far.previous[turn])
  prove far.back_from(near, turn) >= 2 * far.side.places[turn].distance
  if back == 2 * near.side.length() { prove turn == 0 }
}

// If no route waits less than the plain sweep, the best trail is that sweep, since any other is
// longer. When both ends are equally far, a tie goes down for both.
proof fn plain_sweep_wins_a_tie(track: Track, down: Search, up: Search) {
  require down.side == track.down and up.side == track.up and are_finished(down, up)

  spec plain = track.swept(nearer_way(track.start, track.stops))
  spec added =
    total_waiting(track.start, stops_in(plain)) - direct_waiting(track.start, track.stops)
  claim if added <= least_finish_cost(down, up).0 {
    if finish_cost(down, up) <= finish_cost(up, down) {
      track.at_start + whole_path(down.trail(), up.trail()) == plain
    } else {
      track.at_start + whole_path(up.trail(), down.trail()) == plain
    }
  }

  track.lengths_are_reaches(track.stops)
  direct_trail_is_a_sweep(track, down, up)
  direct_trail_is_a_sweep(track, up, down)
  if nearer_way(track.start, track.stops) == :down {
    sweep_costs_one_turn(track, down, up)
    cost_is_at_most(down, down.side.end(), up, 0)
    prove finish_cost(down, up) <= (added, 2 * down.side.length() + up.side.length())
  } else {
    sweep_costs_one_turn(track, up, down)
    cost_is_at_most(up, up.side.end(), down, 0)
    prove finish_cost(up, down) <= (added, 2 * up.side.length() + down.side.length())
  }
}
