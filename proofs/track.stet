part of track

proof fn three_way_split(entries: [Entry], start: Int) {
  claim is_permutation(
    entries.filter(entry => entry.stop.position == start)
      + entries.filter(entry => outward(start, :down, entry.stop.position) > 0)
      + entries.filter(entry => outward(start, :up, entry.stop.position) > 0),
    entries,
  )
}

proof fn numbering_lists_each_once(entries: [Entry], stops: [Stop]) {
  require entries.size == stops.size
  require every at, entry in entries { entry.index == at and entry.stop == stops[at] }
  claim lists_each_once(entries, stops)

  prove stops_in(entries) == stops
  prove every size in 0..entries.size + 1 {
    every index in 0..stops.size {
      entries[..size].count(entry => entry.index == index) == if index < size { 1 } else { 0 }
    }
  }
}

proof fn reordering_lists_each_once(order: [Entry], entries: [Entry], stops: [Stop]) {
  require lists_each_once(entries, stops), is_permutation(order, entries)
  claim lists_each_once(order, stops)

  permutation_map(order, entries, entry => entry.stop)
}

proof fn visits_serve_each_once(route: Route, order: [Entry], stops: [Stop]) {
  require lists_each_once(order, stops)
  require route.visits.size == order.size
  require every at, visit in route.visits {
    visit.index == order[at].index and visit.stop == order[at].stop
  }

  claim serves_each_once(route, stops)

  prove route.visits.map(visit => visit.index) == order.map(entry => entry.index)
  prove every size in 0..order.size + 1 {
    every index in 0..stops.size {
      route.visits[..size].count(visit => visit.index == index)
        == order[..size].count(entry => entry.index == index)
    }
  }
}
