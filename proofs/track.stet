part of track

proof fn three_way_split(entries: [Entry], start: Int) {
  claim is_permutation(
    entries.filter(entry => entry.stop.position == start)
      + entries.filter(entry => outward(start, :down, entry.stop.position) > 0)
      + entries.filter(entry => outward(start, :up, entry.stop.position) > 0),
    entries,
  )
}

proof fn numbering_lists_each_once(entries: [Entry], stops: [Stop]) {
  require entries.size == stops.size
  require every at, entry in entries { entry.index == at and entry.stop == stops[at] }
  claim lists_each_once(entries, stops)

  prove stops_in(entries) == stops
  prove every size in 0..entries.size + 1 {
    every index in 0..stops.size {
      entries[..size].count(entry => entry.index == index) == if index < size { 1 } else { 0 }
    }
  }
}

proof fn reordering_lists_each_once(order: [Entry], entries: [Entry], stops: [Stop]) {
  require lists_each_once(entries, stops), is_permutation(order, entries)
  claim lists_each_once(order, stops)

  permutation_map(order, entries, entry => entry.stop)
}

proof fn visits_serve_each_once(route: Route, order: [Entry], stops: [Stop]) {
  require lists_each_once(order, stops)
  require route.visits.size == order.size
  require every at, visit in route.visits {
    visit.index == order[at].index and visit.stop == order[at].stop
  }

  claim serves_each_once(route, stops)

  prove route.visits.map(visit => visit.index) == order.map(entry => entry.index)
  prove every size in 0..order.size + 1 {
    every index in 0..stops.size {
      route.visits[..size].count(visit => visit.index == index)
        == order[..size].count(entry => entry.index == index)
    }
  }
}

pub proof fn weight_splits(side: Side, from: Int, to: Int) {
  require 0 <= from <= to < side.places.size
  claim side.weight_beyond(from)
    == side.run(from, to).sum(entry => entry.stop.weight) + side.weight_beyond(to)
  claim side.weight_beyond(from) >= side.weight_beyond(to)

  prove side.entries[side.places[from].served..]
    == side.run(from, to) + side.entries[side.places[to].served..]
}

proof fn path_serves_its_stretch(near: Trail, far: Trail, place: Int) {
  require go_together(near, far) and 0 <= place < near.previous.size
  decreases place + near.previous[place]
  claim is_permutation(
    path(near, far, place),
    near.side.run(0, place) + far.side.run(0, near.previous[place]),
  )

  if place > 0 {
    turn = near.previous[place]
    path_serves_its_stretch(far, near, turn)
    prove near.side.run(0, place)
      == near.side.run(0, far.previous[turn]) + near.side.run(far.previous[turn], place)
  }
}

pub proof fn Track.zigzag_reorders_stops(self, near: Trail, far: Trail) {
  require go_together(near, far) and near.previous.size == near.side.places.size
  require (near.side == @down and far.side == @up) or (near.side == @up and far.side == @down)
  claim is_permutation(stops_in(@at_start + whole_path(near, far)), @stops)

  end = near.previous.size - 1
  path_serves_its_stretch(near, far, end)
  prove near.side.run(0, end) == near.side.entries
  prove far.side.run(0, near.previous[end])
      + far.side.run(near.previous[end], far.side.places.size - 1)
    == far.side.entries
  prove is_permutation(whole_path(near, far), near.side.entries + far.side.entries)
  reordering_lists_each_once(@at_start + whole_path(near, far), @entries(), @stops)
}

pub proof fn trips_grow(side: Side, from: Int, to: Int) {
  require 0 <= from < to < side.places.size
  claim side.trips_within(from) + 2 * side.places[to].distance <= side.trips_within(to)

  run = stops_in(side.run(from, to))
  prove stops_in(side.run(0, to)) == stops_in(side.run(0, from)) + run
  prove run[run.size - 1] == side.entries[side.places[to].served - 1].stop
  prove gap(side.start, run[run.size - 1].position) == side.places[to].distance
}

pub proof fn distances_fit(side: Side) {
  claim every place in side.places { 0 <= 2 * place.distance <= Int.max_value() }

  prove every place in 1..side.places.size {
    2 * side.places[place].distance <= Int.max_value()
  } by {
    trips_grow(side, 0, place)
  }
}

pub proof fn Track.trips_fit(self) {
  claim round_trips(@start, stops_in(@down.entries)) + round_trips(@start, stops_in(@up.entries))
    <= Int.max_value()

  prove stops_in(@entries())
    == stops_in(@at_start) + stops_in(@down.entries) + stops_in(@up.entries)

  permutation_sum(stops_in(@entries()), @stops, stop => 2 * gap(@start, stop.position))
}
