// Driving from turn to turn is the same journey as driving from stop to stop.
import ../rules { duration, is_reversal, length_through, position_after, reverses_at_each }
import ../stop { Stop }

// The start, the turns and the end of an order. Each stop either makes the last leg longer, or
// begins a new one.
pub spec fn corners_of(start: Int, order: [Stop]) -> [Int] {
  claim result.size >= 2 and result[0] == start
  claim result[result.size - 1] == position_after(start, order)

  last = order.last() else return [start, start]
  before = corners_of(start, order[..order.size - 1])
  if is_reversal(before[before.size - 2], before[before.size - 1], last.position) {
    before + [last.position]
  } else {
    before[..before.size - 1] + [last.position]
  }
}

pub proof fn corners_are_exact(start: Int, order: [Stop]) {
  claim reverses_at_each(corners_of(start, order))
  claim length_through(corners_of(start, order)) == duration(start, order)

  if order.size > 0 { corners_are_exact(start, order[..order.size - 1]) }
}
