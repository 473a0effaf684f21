// What a series of moves comes to. Each move goes to the nearest unserved place in its direction.
import ../rules {
  duration, gap, is_met, late_count, outward, position_after, round_trips, stops_in, total_waiting,
  total_weight,
}
import ../stop { Direction, Entry, Stop }
import ../track { Side, Track, has_ties_in_order, run_has_ties_in_order }
import ./orders { stays_within }
import ./runs
import ./turns { grows_outward }

// This lets a claim be about every series of moves, however long.
pub spec data Moves { list: List<Direction> }

// The farthest place that the moves have reached in one direction.
pub spec fn reached(moves: [Direction], direction: Direction) -> Int {
  moves.count(move => move == direction)
}

// The end of the served stretch that the traveler stands at.
pub spec fn heading(moves: [Direction]) -> Direction { moves.last() else :down }

pub spec fn can_make(track: Track, moves: [Direction]) -> Bool {
  reached(moves, :down) < track.down.places.size and reached(moves, :up) < track.up.places.size
}

pub spec fn is_complete(track: Track, moves: [Direction]) -> Bool {
  reached(moves, :down) == track.down.places.size - 1
    and reached(moves, :up) == track.up.places.size - 1
}

pub spec fn order_after(track: Track, moves: [Direction]) -> [Entry] {
  require can_make(track, moves)

  move = moves.last() else return track.at_start
  place = reached(moves, move)
  order_after(track, moves[..moves.size - 1]) + track.side(move).run(place - 1, place)
}

// Where the traveler stands after the moves.
pub spec fn standing(track: Track, moves: [Direction]) -> Int {
  require can_make(track, moves)

  if heading(moves) == :down {
    track.start - track.down.places[reached(moves, :down)].distance
  } else {
    track.start + track.up.places[reached(moves, :up)].distance
  }
}

// The weight of the stops that are still waiting after the moves.
pub spec fn weight_left(track: Track, moves: [Direction]) -> Int {
  require can_make(track, moves)

  track.down.weight_beyond(reached(moves, :down)) + track.up.weight_beyond(reached(moves, :up))
}

// How many of these stops are late if they're all served at one time.
pub spec fn late_among(stops: [Stop], time: Int) -> Int {
  stops.count(stop => not is_met(stop, time))
}

pub spec fn stops_at(side: Side, place: Int) -> [Stop] {
  require 0 < place < side.places.size

  stops_in(side.run(place - 1, place))
}

// What the search keeps of a route, with no limits on the numbers.
pub spec data Tally { time: Int, late: Int, waiting: Int }

pub spec fn tally(track: Track, moves: [Direction]) -> Tally {
  require can_make(track, moves)

  move = moves.last() else return Tally { time: 0, late: 0, waiting: 0 }
  earlier = moves[..moves.size - 1]
  before = tally(track, earlier)
  distance = gap(standing(track, earlier), standing(track, moves))
  time = before.time + distance
  Tally {
    time,
    late: before.late + late_among(stops_at(track.side(move), reached(moves, move)), time),
    waiting: before.waiting + weight_left(track, earlier) * distance,
  }
}

// The moves' count of late stops, their waiting and their distance.
pub spec fn score_of_moves(track: Track, moves: [Direction]) -> (Int, Int, Int) {
  require can_make(track, moves)

  whole = tally(track, moves)
  (late_among(stops_in(track.at_start), 0) + whole.late, whole.waiting, whole.time)
}

// Stops that share a position are all served at one time.
proof fn after_one_position(start: Int, before: [Stop], here: [Stop], position: Int) {
  require here.size > 0, every stop in here { stop.position == position }

  spec time = duration(start, before) + gap(position_after(start, before), position)
  claim position_after(start, before + here) == position and duration(start, before + here) == time
  claim late_count(start, before + here) == late_count(start, before) + late_among(here, time)
  claim total_waiting(start, before + here)
    == total_waiting(start, before) + total_weight(here) * time

  earlier = here[..here.size - 1]
  prove (before + here)[..before.size + here.size - 1] == before + earlier
  if here.size > 1 { after_one_position(start, before, earlier, position) }
}

// What the last move serves.
pub proof fn last_move_serves_a_place(track: Track, moves: [Direction]) {
  require can_make(track, moves), moves.size > 0

  spec earlier = moves[..moves.size - 1]
  spec move = moves[moves.size - 1]
  claim can_make(track, earlier) and reached(moves, move) == reached(earlier, move) + 1
  claim reached(moves, move.opposite) == reached(earlier, move.opposite)

  spec here = stops_at(track.side(move), reached(moves, move))
  claim here.size > 0 and every stop in here { stop.position == standing(track, moves) }
  claim weight_left(track, earlier) == total_weight(here) + weight_left(track, moves)
}

pub proof fn tally_is_true(track: Track, moves: [Direction]) {
  require can_make(track, moves)

  spec order = stops_in(order_after(track, moves))
  spec so_far = tally(track, moves)
  claim position_after(track.start, order) == standing(track, moves)
  claim duration(track.start, order) == so_far.time
  claim late_count(track.start, order) == late_among(stops_in(track.at_start), 0) + so_far.late
  claim total_waiting(track.start, order) + weight_left(track, moves) * so_far.time
    == so_far.waiting

  if moves.size == 0 {
    if order.size > 0 { after_one_position(track.start, [], order, track.start) }
    return
  }

  (earlier, move) = (moves[..moves.size - 1], moves[moves.size - 1])
  last_move_serves_a_place(track, moves)
  tally_is_true(track, earlier)
  before = stops_in(order_after(track, earlier))
  here = stops_at(track.side(move), reached(moves, move))
  prove order == before + here
  after_one_position(track.start, before, here, standing(track, moves))
}

pub proof fn moves_serve_their_stretch(track: Track, moves: [Direction]) {
  require can_make(track, moves)

  claim is_permutation(
    order_after(track, moves),
    track.at_start
      + track.down.run(0, reached(moves, :down))
      + track.up.run(0, reached(moves, :up)),
  )

  if moves.size == 0 { return }
  (earlier, move) = (moves[..moves.size - 1], moves[moves.size - 1])
  last_move_serves_a_place(track, moves)
  moves_serve_their_stretch(track, earlier)
  (side, place) = (track.side(move), reached(moves, move))
  prove side.run(0, place) == side.run(0, place - 1) + side.run(place - 1, place)
}

pub proof fn moves_grow_outward(track: Track, moves: [Direction]) {
  require can_make(track, moves)

  spec order = stops_in(order_after(track, moves))
  claim grows_outward(track.start, order) and has_ties_in_order(order_after(track, moves))
  claim stays_within(order, track.down, reached(moves, :down))
  claim stays_within(order, track.up, reached(moves, :up))

  if moves.size == 0 {
    runs.staying_grows_outward(track.start, order)
    return
  }

  (earlier, move) = (moves[..moves.size - 1], moves[moves.size - 1])
  last_move_serves_a_place(track, moves)
  moves_grow_outward(track, earlier)
  (side, place) = (track.side(move), reached(moves, move))
  before = order_after(track, earlier)
  prove order == stops_in(before) + stops_at(side, place)
  runs.run_grows_outward(stops_in(before), side, place - 1, place)
  run_has_ties_in_order(before, side, place - 1, place)
}
