// The terms in moves.stet's claims. They're kept out of proofs/, since a type's claim or a
// `proved require` that uses a term from there can't be published.
part of moves

// This lets a claim be about every list of moves, however long.
pub spec data Moves { list: List<Direction> }

// The farthest place that the moves have reached in one direction.
pub spec fn reached(moves: [Direction], direction: Direction) -> Int {
  moves.count(move => move == direction)
}

// The end of the served stretch that the traveler stands at.
pub spec fn heading(moves: [Direction]) -> Direction { moves.last() else :down }

pub spec fn can_make(track: Track, moves: [Direction]) -> Bool {
  reached(moves, :down) < track.down.places.size and reached(moves, :up) < track.up.places.size
}

pub spec fn is_complete(track: Track, moves: [Direction]) -> Bool {
  reached(moves, :down) == track.down.places.size - 1
    and reached(moves, :up) == track.up.places.size - 1
}

// Where the traveler stands after the moves.
pub spec fn standing(track: Track, moves: [Direction]) -> Int {
  require can_make(track, moves)

  if heading(moves) == :down {
    track.start - track.down.places[reached(moves, :down)].distance
  } else {
    track.start + track.up.places[reached(moves, :up)].distance
  }
}

// The weight of the stops that are still waiting after the moves.
pub spec fn weight_left(track: Track, moves: [Direction]) -> Int {
  require can_make(track, moves)

  track.down.weight_beyond(reached(moves, :down)) + track.up.weight_beyond(reached(moves, :up))
}

// How many of these stops are late if they're all served at one time.
pub spec fn late_among(stops: [Stop], time: Int) -> Int {
  stops.count(stop => not is_met(stop, time))
}

pub spec fn stops_at(side: Side, place: Int) -> [Stop] {
  require 0 < place < side.places.size

  stops_in(side.run(place - 1, place))
}

// What the search keeps of a route, with no limits on the numbers.
pub spec data Tally { time: Int, late: Int, waiting: Int }

pub spec fn tally(track: Track, moves: [Direction]) -> Tally {
  require can_make(track, moves)

  move = moves.last() else return Tally { time: 0, late: 0, waiting: 0 }
  earlier = moves[..moves.size - 1]
  before = tally(track, earlier)
  distance = gap(standing(track, earlier), standing(track, moves))
  time = before.time + distance
  Tally {
    time,
    late: before.late + late_among(stops_at(track.side(move), reached(moves, move)), time),
    waiting: before.waiting + weight_left(track, earlier) * distance,
  }
}

// The order in which the moves serve the stops.
pub spec fn order_after(track: Track, moves: [Direction]) -> [Entry] {
  require can_make(track, moves)

  move = moves.last() else return track.at_start
  place = reached(moves, move)
  order_after(track, moves[..moves.size - 1]) + track.side(move).run(place - 1, place)
}
