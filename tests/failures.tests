import linestops {
  Direction, GaveUp, Impossible, TooLarge, fewest_late, least_waiting, meet_deadlines, sweep,
}
import ./lists { stop }

const most = Int.max_value()

test "every call says that the distances are too large" {
  stops = [stop(most / 2), stop(-1)]
  usual = each<Direction?>(none, :down, :up)
  expect sweep(stops, 0, usual) fails :distances
  expect least_waiting(stops, 0, usual) fails :distances
  expect meet_deadlines(stops, 0, usual) fails TooLarge.distances
  expect fewest_late(stops, 0, 0, usual) fails TooLarge.distances
}

test "every call says that the weights are too large" {
  stops = [stop(1, most), stop(2)]
  usual = each<Direction?>(none, :down, :up)
  expect sweep(stops, 0, usual) fails :weights
  expect least_waiting(stops, 0, usual) fails :weights
  expect meet_deadlines(stops, 0, usual) fails TooLarge.weights
  expect fewest_late(stops, 0, 0, usual) fails TooLarge.weights
}

test "every call blames the distances if the weights are too large as well" {
  stops = [stop(most / 2, most), stop(-1)]
  expect sweep(stops, 0) fails :distances
  expect least_waiting(stops, 0) fails :distances
  expect meet_deadlines(stops, 0) fails TooLarge.distances
  expect fewest_late(stops, 0) fails TooLarge.distances
}

test "a list that's too large is refused as that, even if a deadline can't be met" {
  stops = [stop(1, most, due: -1), stop(2)]
  expect meet_deadlines(stops, 0) fails TooLarge.weights
}

test "each failure's message names its cause" {
  expect "{Impossible {}}" == "no order meets all the deadlines"
  expect "{GaveUp { effort_limit: 500 }}" == "the search gave up at its effort limit of 500"
  expect "{TooLarge.weights}" == "the stops' weights add up to more than an Int holds"
  expect "{TooLarge.distances}"
    == "the round trips from the start to each stop add up to more than an Int holds"
}
