part of side

pub proof fn weight_splits(side: Side, from: Int, to: Int) {
  require 0 <= from <= to < side.places.size
  claim side.weight_beyond(from)
    == side.run(from, to).sum(entry => entry.stop.weight) + side.weight_beyond(to)
  claim side.weight_beyond(from) >= side.weight_beyond(to)
}

// Stops that share a position are equally far, and the sort is stable.
proof fn sorting_keeps_ties_in_order(sorted: [Entry], unsorted: [Entry], start: Int) {
  require has_ties_in_order(unsorted)
  require keeps_ties(
    sorted,
    unsorted,
    (a, b) => gap(start, a.stop.position) < gap(start, b.stop.position),
  )
  claim has_ties_in_order(sorted)
}

// No stop of a run shares a position with one that was served before the run.
pub proof fn run_has_ties_in_order(before: [Entry], side: Side, from: Int, to: Int) {
  require 0 <= from <= to < side.places.size
  require has_ties_in_order(before), stays_within(stops_in(before), side, from)
  claim has_ties_in_order(before + side.run(from, to))

  orders.served_means_within(side, from)
}

pub proof fn trips_grow(side: Side, from: Int, to: Int) {
  require 0 <= from < to < side.places.size
  claim side.trips_within(from) + 2 * side.places[to].distance <= side.trips_within(to)

  run = stops_in(side.run(from, to))
  prove stops_in(side.run(0, to)) == stops_in(side.run(0, from)) + run
  prove gap(side.start, run[run.size - 1].position) == side.places[to].distance
}

pub proof fn distances_fit(side: Side) {
  claim every place in side.places { 0 <= 2 * place.distance <= Int.max_value() }

  prove every place in 1..side.places.size {
    2 * side.places[place].distance <= Int.max_value()
  } by {
    trips_grow(side, 0, place)
  }
}
