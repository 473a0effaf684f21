// The terms in route.stet's claims. They're kept out of proofs/, since a type's claim or a
// `proved require` that uses a term from there can't be published.
part of route

pub spec fn stops_in(entries: [Entry]) -> [Stop] { entries.map(entry => entry.stop) }

// The position is outside the stretch that's visited by serving these stops.
pub spec fn is_new(start: Int, order: [Stop], position: Int) -> Bool {
  (position > start and every stop in order { position > stop.position })
    or (position < start and every stop in order { position < stop.position })
}

// Each stop is where the traveler already is, or else makes the visited stretch longer.
pub spec fn grows_outward(start: Int, order: [Stop]) -> Bool {
  last = order.last() else return true
  earlier = order[..order.size - 1]
  grows_outward(start, earlier)
    and (last.position == position_after(start, earlier) or is_new(start, earlier, last.position))
}

// The start, the turns and the end of an order. Each stop either makes the last leg longer, or
// begins a new one.
pub spec fn corners_of(start: Int, order: [Stop]) -> [Int] {
  claim result.size >= 2 and result[0] == start
  claim result[result.size - 1] == position_after(start, order)

  last = order.last() else return [start, start]
  before = corners_of(start, order[..order.size - 1])
  if is_reversal(before[before.size - 2], before[before.size - 1], last.position) {
    before + [last.position]
  } else {
    before[..before.size - 1] + [last.position]
  }
}
