// A route as its turns, on one side and then the other. The searches in waiting.stet and
// deadlines.stet each leave a Trail on both sides, and `zigzag` makes an order of those.
part terms/trail, proofs/trail

import ./proofs/orders { stays_within }
import ./proofs/runs
import ./route { grows_outward, stops_in }
import ./side { Side, has_ties_in_order, run_has_ties_in_order }
import ./stop { Entry }
import ./track { Track, reordering_lists_each_once }

// What a search found on one side. For a turn at each place that it reached, `previous` says at
// which of the other side's places the turn before it is, or 0 if there isn't any.
pub data Trail { side: read Side, previous: [Size] }

// Returns the order that follows the trails to a last turn at the end of one side, and then runs to
// the end of the other.
pub fn zigzag(track: Track, last_turn: Trail, finish: Trail) -> List<Entry> {
  proved require go_together(last_turn, finish)
    and last_turn.previous.size == last_turn.side.places.size
  proved require track.has_sides(last_turn.side, finish.side)
  claim result == track.at_start + whole_path(last_turn, finish)
  claim grows_outward(track.start, stops_in(result)) and has_ties_in_order(result)
  claim is_permutation(result, track.at_start + last_turn.side.entries + finish.side.entries)

  var near = last_turn, far = finish, place = near.side.end()
  var backward = List<Entry>()
  backward.reserve(track.at_start.size + track.down.entries.size + track.up.entries.size)
  push_reversed(edit backward, far.side.between(near.previous[place], far.side.end()))
  while place > 0 {
    invariant go_together(near, far) and place < near.previous.size
    invariant path(near, far, place) + backward.reversed() == whole_path(last_turn, finish)
    decreases place + near.previous[place]

    turn = near.previous[place]
    push_reversed(edit backward, near.side.between(far.previous[turn], place))
    (near, far, place) = (far, near, turn)
  }

  proof path_serves_its_stretch(last_turn, finish, last_turn.side.end())
  proof zigzag_grows_outward(track, last_turn, finish)
  proof zigzag_has_ties_in_order(track, last_turn, finish)
  push_reversed(edit backward, track.at_start)
  backward.reverse()
  backward
}

fn push_reversed(edit list: List<Entry>, run: [Entry]) {
  claim list == old list + run.reversed()

  for entry in reverse run { list.push(entry) }
}
