// The stops that lie one way from the start, sorted going outward and grouped by position.
part terms/side, proofs/side

import ./proofs/orders { stays_within }
import ./route { stops_in }
import ./rules { gap, numbers_fit, outward, round_trips }
import ./stop { Direction, Entry, direction_between, distance_between }

// Somewhere that the traveler could turn around: the start, or a position that has stops.
pub data Place {
  // How far it is from the start.
  distance: Int,
  // How many of its side's stops have been served once it's reached.
  served: Size,
}

pub type Side {
  pub readonly start: Int,
  pub readonly direction: Direction,
  // Nearest first. Stops that share a position stay in the caller's order.
  pub readonly entries: List<Entry>,
  // Nearest first, beginning with the start.
  pub readonly places: List<Place>,
}
  claim every entry in @entries { @out(entry.stop.position) > 0 }
  claim numbers_fit(stops_in(@entries), @start) and has_ties_in_order(@entries)
  claim are_places_of(@places, @entries, @start)
  claim @places[@places.size - 1].served == @entries.size

pub fn Side.new(all: [Entry], start: Int, direction: Direction) -> Side {
  proved require numbers_fit(stops_in(all), start) and has_ties_in_order(all)
  claim result.start == start and result.direction == direction
  claim is_permutation(
    result.entries,
    all.filter(entry => outward(start, direction, entry.stop.position) > 0),
  )

  prove every at, entry in all {
    2 * gap(start, stops_in(all)[at].position) <= Int.max_value()
      and stops_in(all)[at] == entry.stop
  }

  var entries = all.filter(entry => direction_between(start, entry.stop.position) == direction)
  prove numbers_fit(stops_in(entries), start)
  spec unsorted = entries
  entries.sort_by_int(entry => distance_between(start, entry.stop.position))
  proof sorting_keeps_ties_in_order(entries, unsorted, start)
  places = places_of(entries, start)
  Side { start, direction, entries, places }
}

fn places_of(entries: [Entry], start: Int) -> List<Place> {
  proved require every entry in entries { entry.stop.position != start }
  proved require entries.sorted((a, b) => gap(start, a.stop.position) < gap(start, b.stop.position))
  claim are_places_of(result, entries, start) and result[result.size - 1].served == entries.size

  var places: List<Place> = [Place { distance: 0, served: 0 }]
  for at, entry in entries {
    spec last = places[places.size - 1]

    invariant are_places_of(places, entries, start) and last.served <= at
    invariant if at == entries.size {
      last.served == at
    } else {
      every same in last.served..at + 1 {
        gap(start, entries[same].stop.position) == gap(start, entries[at].stop.position)
      }
    }

    invariant at == entries.size or last.distance < gap(start, entries[at].stop.position)

    distance = distance_between(start, entry.stop.position)
    if at + 1 == entries.size or distance_between(start, entries[at + 1].stop.position) > distance {
      places.push(Place { distance, served: at + 1 })
    }
  }

  places
}

// The index of the farthest place.
pub fn Side.end(self) -> Size { @places.size - 1 }

// The distance from the start to the farthest place.
pub fn Side.length(self) -> Int { @places[@end()].distance }

// Returns the stops that are beyond one place, up to and including another.
pub fn Side.between(self, from: Size, to: Size) -> [Entry] {
  @entries[@places[from].served..@places[to].served]
}

// For each place, the weight of the stops that are farther out.
pub fn Side.weights_beyond(self) -> List<Int> {
  claim result.size == @places.size
  claim every place, weight in result { weight == @weight_beyond(place) }

  var beyond = List.filled(@places.size, 0)
  for place in reverse 0..@end() {
    invariant beyond.size == @places.size
    invariant every done in place..beyond.size { beyond[done] == @weight_beyond(done) }

    proof weight_splits(self, place, place + 1)
    beyond[place] = beyond[place + 1] + @between(place, place + 1).sum(entry => entry.stop.weight)
  }

  beyond
}
