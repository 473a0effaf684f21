import linestops { Direction, Weight, sweep }
import ./lists { Near, Sample, stop, stops_of }
import ./model { expect_truthful }
import ./routes { arrivals }

test "a sweep goes to the nearer end first" {
  route = sweep([stop(14), stop(3), stop(11), stop(8)], 10)
  expect route.order() == [2, 0, 3, 1]
  expect arrivals(route) == [1, 4, 10, 15]
  expect route.turns == [14]
}

test "a sweep goes down first if the ends are equally far" {
  expect sweep([stop(2), stop(-2)], 0).order() == [1, 0]
}

test "a sweep sets out the way that it's told" {
  expect sweep([stop(14), stop(3), stop(11), stop(8)], 10, :down).order() == [3, 1, 2, 0]
  expect sweep([stop(12), stop(11)], 10, :down).turns == []
}

test "stops at the start come first, and those that share a position keep their order" {
  expect sweep([stop(-1), stop(5), stop(0), stop(-1), stop(5), stop(0)], 0).order()
    == [2, 5, 0, 3, 1, 4]
}

test "a sweep is truthful, and turns at most once" (
  samples: List<Sample>,
  start: Near,
  first: Direction?,
) {
  stops = stops_of(samples)
  route = sweep(stops, start, first)
  expect_truthful(route, stops, start)
  expect route.turns.size <= 1
}

test "a sweep turns at the end that it's sent to, if there are stops on both sides" (
  samples: List<Sample>,
  start: Near,
) {
  stops = stops_of(samples)
  positions = stops.map(stop => stop.position) + [start]
  (low, high) = (positions.min() else start, positions.max() else start)
  if low < start < high {
    expect sweep(stops, start, :down).turns == [low]
    expect sweep(stops, start, :up).turns == [high]
    expect sweep(stops, start).turns == [if start - low <= high - start { low } else { high }]
  } else {
    expect sweep(stops, start, each<Direction?>(none, :down, :up)).turns == []
  }
}

test "no order is shorter than the plain sweep" (positions: List<Near>, start: Near) {
  stops = positions.first_items(6).map(position => stop(position))
  expect sweep(stops, start).distance == model.soonest_finish_of_any_order(stops, start)
}

test "numbers are accepted right up to what an Int holds" {
  most = Int.max_value()
  expect sweep([stop(most / 2, most)], 0).waiting == i128(most / 2) * most
  expect sweep([stop(most), stop(most - 3)], most - 1).distance == 4
  expect sweep([stop(Int.min_value())], Int.min_value() + 1).distance == 1

  expect sweep([stop(most / 2), stop(-1)], 0) fails :distances
  expect sweep([stop(Int.min_value())], most) fails :distances
  expect sweep([stop(1, most), stop(2)], 0) fails :weights
}

test "a weight from outside can be checked" { expect Weight.of(0) == 0 and Weight.of(-1) is none }
