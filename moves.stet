// A route as a list of moves, which is how the search in lateness.stet sees it. Each move goes to
// the nearest unserved place in its direction.
part terms/moves, proofs/moves

import ./proofs/orders { stays_within }
import ./proofs/runs
import ./route { grows_outward, stops_in }
import ./rules {
  duration, full_score, gap, is_met, late_count, position_after, round_trips, total_waiting,
  total_weight,
}
import ./side { Side, has_ties_in_order, run_has_ties_in_order, trips_grow, weight_splits }
import ./stop { Direction, Entry, Stop }
import ./track { Track }

// Returns the order that makes these moves.
pub fn order_of(track: Track, moves: [Direction]) -> List<Entry> {
  proved require is_complete(track, moves)
  claim result == order_after(track, moves)

  var order = copy track.at_start, low = 0, high = 0
  for done, move in moves {
    invariant low == reached(moves[..done], :down) and high == reached(moves[..done], :up)
    invariant can_make(track, moves[..done]) and order == order_after(track, moves[..done])

    prove can_make(track, moves[..done + 1])
    if move == :down {
      order.extend(track.down.between(low, low + 1))
      low += 1
    } else {
      order.extend(track.up.between(high, high + 1))
      high += 1
    }
  }

  order
}
