import ./tests/routes { arrivals, late_stops }

fn through(start: Int, stops: [Stop]) -> Route {
  travel(start, List.filled_by(stops.size, index => Entry { index, stop: stops[index] }))
}

fn turns_through(start: Int, positions: [Int]) -> List<Int> {
  through(start, positions.map(position => Stop { position })).turns
}

test "arrivals add up the distances, and waiting weighs them" {
  route = through(10, [Stop { position: 13, weight: 2 }, Stop { position: 8, weight: 5 }])
  expect route.order() == [0, 1]
  expect arrivals(route) == [3, 8]
  expect route.distance == 8
  expect route.waiting == 2 * 3 + 5 * 8
}

test "with no stops, nothing happens" {
  expect through(4, []) == Route { visits: [], turns: [], distance: 0, waiting: 0 }
}

test "only a change of direction is a turn" {
  expect turns_through(0, [0, 1, 5]) == []
  expect turns_through(0, [0, -1, -5]) == []
  expect turns_through(0, [1, 2, -1, -3, 4]) == [2, -3]
  expect turns_through(0, [2, 2, 3, 3, -1, -1]) == [3]
}

test "a turn is found at either end of the Ints" {
  (least, most) = (Int.min_value(), Int.max_value())
  expect turns_through(most - 1, [most, most - 2]) == [most]
  expect turns_through(least + 1, [least, least + 2]) == [least]
}

test "arriving at the deadline is on time, and one unit later isn't" {
  route = through(0, [Stop { position: 3, deadline: 3 }, Stop { position: 5, deadline: 4 }])
  expect late_stops(route) == [1]
}
