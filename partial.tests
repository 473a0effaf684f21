type Small = Int where 0 <= it <= 5

// Gives the routes different times, in order, as a search does.
fn routes_of(samples: [(Small, Small, Small)]) -> List<Partial> {
  var time = 0
  samples.map(((pause, late, waiting)) => {
    time += 1 + pause
    Partial { id: 0, time, late, waiting }
  })
}

test "a move counts the deadlines that are past, and not one that's just met" {
  route = Partial { id: 7, time: 10, late: 1, waiting: 100 }
  expect route.moved(5, 3, [-1, 14, 14, 15, 16])
    == Partial { id: 7, time: 15, late: 4, waiting: 115 }
}

test "a slower route is kept only if it has fewer late stops, or as few and less waiting" {
  quick = Partial { id: 0, time: 1, late: 1, waiting: 5 }
  expect best_of([quick], [Partial { id: 1, time: 2, late: 0, waiting: 9 }]).size == 2
  expect best_of([quick], [Partial { id: 1, time: 2, late: 1, waiting: 4 }]).size == 2
  expect best_of([quick], [Partial { id: 1, time: 2, late: 1, waiting: 5 }]) == [quick]
  expect best_of([quick], [Partial { id: 1, time: 2, late: 2, waiting: 0 }]) == [quick]
}

test "it keeps just the routes that no other beats, once each" (
  first: List<(Small, Small, Small)>,
  second: List<(Small, Small, Small)>,
) {
  all = routes_of(first) + routes_of(second)
  var unbeaten =
    all.filter(route => all.all(other => other == route or not other.is_as_good_as(route)))
  unbeaten.sort_by(route => route.time)
  unbeaten.dedup()
  expect best_of(routes_of(first), routes_of(second)) == unbeaten
}
