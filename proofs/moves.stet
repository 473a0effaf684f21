// A list of moves makes an order, whose times, late stops and waiting are what its tally says.
part of moves

// The moves' count of late stops, their waiting and their distance.
pub spec fn score_of_moves(track: Track, moves: [Direction]) -> (Int, Int, Int) {
  require can_make(track, moves)

  whole = tally(track, moves)
  (late_among(stops_in(track.at_start), 0) + whole.late, whole.waiting, whole.time)
}

// Stops that share a position are all served at one time.
proof fn after_one_position(start: Int, before: [Stop], here: [Stop], position: Int) {
  require here.size > 0, every stop in here { stop.position == position }

  spec time = duration(start, before) + gap(position_after(start, before), position)
  claim position_after(start, before + here) == position and duration(start, before + here) == time
  claim late_count(start, before + here) == late_count(start, before) + late_among(here, time)
  claim total_waiting(start, before + here)
    == total_waiting(start, before) + total_weight(here) * time

  earlier = here[..here.size - 1]
  if here.size > 1 { after_one_position(start, before, earlier, position) }
}

// What the last move serves.
pub proof fn last_move_serves_a_place(track: Track, moves: [Direction]) {
  require can_make(track, moves), moves.size > 0

  spec earlier = moves[..moves.size - 1]
  spec move = moves[moves.size - 1]
  claim can_make(track, earlier) and reached(moves, move) == reached(earlier, move) + 1
  claim reached(moves, move.opposite) == reached(earlier, move.opposite)

  spec here = stops_at(track.side(move), reached(moves, move))
  claim here.size > 0 and every stop in here { stop.position == standing(track, moves) }
  claim weight_left(track, earlier) == total_weight(here) + weight_left(track, moves)
}

pub proof fn tally_is_true(track: Track, moves: [Direction]) {
  require can_make(track, moves)

  spec order = stops_in(order_after(track, moves))
  spec so_far = tally(track, moves)
  claim position_after(track.start, order) == standing(track, moves)
  claim duration(track.start, order) == so_far.time
  claim late_count(track.start, order) == late_among(stops_in(track.at_start), 0) + so_far.late
  claim total_waiting(track.start, order) + weight_left(track, moves) * so_far.time
    == so_far.waiting

  if moves.size == 0 {
    if order.size > 0 { after_one_position(track.start, [], order, track.start) }
    return
  }

  (earlier, move) = (moves[..moves.size - 1], moves[moves.size - 1])
  last_move_serves_a_place(track, moves)
  tally_is_true(track, earlier)
  before = stops_in(order_after(track, earlier))
  here = stops_at(track.side(move), reached(moves, move))
  prove order == before + here
  after_one_position(track.start, before, here, standing(track, moves))
}

pub proof fn moves_serve_their_stretch(track: Track, moves: [Direction]) {
  require can_make(track, moves)

  claim is_permutation(
    order_after(track, moves),
    track.at_start
      + track.down.run(0, reached(moves, :down))
      + track.up.run(0, reached(moves, :up)),
  )

  if moves.size == 0 { return }
  (earlier, move) = (moves[..moves.size - 1], moves[moves.size - 1])
  last_move_serves_a_place(track, moves)
  moves_serve_their_stretch(track, earlier)
  (side, place) = (track.side(move), reached(moves, move))
  prove side.run(0, place) == side.run(0, place - 1) + side.run(place - 1, place)
}

pub proof fn moves_grow_outward(track: Track, moves: [Direction]) {
  require can_make(track, moves)

  spec order = stops_in(order_after(track, moves))
  claim grows_outward(track.start, order) and has_ties_in_order(order_after(track, moves))
  claim stays_within(order, track.down, reached(moves, :down))
  claim stays_within(order, track.up, reached(moves, :up))

  if moves.size == 0 {
    runs.staying_grows_outward(track.start, order)
    return
  }

  (earlier, move) = (moves[..moves.size - 1], moves[moves.size - 1])
  last_move_serves_a_place(track, moves)
  moves_grow_outward(track, earlier)
  (side, place) = (track.side(move), reached(moves, move))
  before = order_after(track, earlier)
  prove order == stops_in(before) + stops_at(side, place)
  runs.run_grows_outward(stops_in(before), side, place - 1, place)
  run_has_ties_in_order(before, side, place - 1, place)
}

pub proof fn complete_moves_make_an_order(track: Track, moves: [Direction]) {
  require is_complete(track, moves)

  spec order = order_after(track, moves)
  claim is_permutation(order, track.entries())
  claim grows_outward(track.start, stops_in(order)) and has_ties_in_order(order)
  claim full_score(track.start, stops_in(order)) == score_of_moves(track, moves)

  moves_serve_their_stretch(track, moves)
  moves_grow_outward(track, moves)
  tally_is_true(track, moves)
}

proof fn weights_fit(track: Track) {
  claim track.down.weight_beyond(0) + track.up.weight_beyond(0) <= Int.max_value()

  permutation_sum(stops_in(track.entries()), track.stops, stop => stop.weight)
}

pub proof fn weight_left_fits(track: Track, near: Side, place: Int, far: Side, turn: Int) {
  require track.has_sides(near, far), 0 <= place < near.places.size, 0 <= turn < far.places.size
  claim near.weight_beyond(place) + far.weight_beyond(turn) <= Int.max_value()

  weights_fit(track)
  weight_splits(near, 0, place)
  weight_splits(far, 0, turn)
}

// The moves take no longer than a round trip to each stop that they serve.
proof fn tally_is_bounded(track: Track, moves: [Direction]) {
  require can_make(track, moves)

  spec so_far = tally(track, moves)
  spec low = reached(moves, :down)
  spec high = reached(moves, :up)
  claim 0 <= so_far.time
    and so_far.time + gap(track.start, standing(track, moves))
      <= track.down.trips_within(low) + track.up.trips_within(high)
  claim 0 <= so_far.late <= track.down.places[low].served + track.up.places[high].served
  claim 0 <= so_far.waiting <= so_far.time * Int.max_value()

  if moves.size == 0 { return }
  (earlier, move) = (moves[..moves.size - 1], moves[moves.size - 1])
  tally_is_bounded(track, earlier)
  trips_grow(track.side(move), reached(earlier, move), reached(moves, move))
  weight_left_fits(track, track.down, reached(earlier, :down), track.up, reached(earlier, :up))
  distance = gap(standing(track, earlier), standing(track, moves))
  prove 0 <= weight_left(track, earlier) * distance <= Int.max_value() * distance
}

pub proof fn tally_fits(track: Track, moves: [Direction]) {
  require can_make(track, moves)

  spec so_far = tally(track, moves)
  claim 0 <= so_far.time <= Int.max_value() and 0 <= so_far.waiting <= 1 << 126
  claim 0 <= so_far.late <= track.down.entries.size + track.up.entries.size

  tally_is_bounded(track, moves)
  track.trips_fit()
  trips_are_within_side(track.down, reached(moves, :down))
  trips_are_within_side(track.up, reached(moves, :up))
}

proof fn trips_are_within_side(side: Side, place: Int) {
  require 0 <= place < side.places.size
  claim side.trips_within(place) <= round_trips(side.start, stops_in(side.entries))
}
