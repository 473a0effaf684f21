// Gives one list to all three planning calls, to show when each keeps the sweep.
import linestops { Direction, GaveUp, Impossible, fewest_late, least_waiting, meet_deadlines }
import ./lists { stop }
import ./routes { arrivals, late_stops }

test "every call gives up a usual sweep that's only longer, and that takes no effort" {
  stops = [stop(-42, 0), stop(-53, 0), stop(-50, 0)]
  plans = [
    least_waiting(stops, -50, :up),
    meet_deadlines(stops, -50, :up),
    fewest_late(stops, -50, 0, :up),
  ]

  for plan in plans {
    expect plan.sweep.order() == [2, 0, 1] and plan.sweep.distance == 19
    expect plan.route.order() == [2, 1, 0] and plan.route.turns == [-53]
    expect arrivals(plan.route) == [0, 3, 14]
    expect plan.waiting_saved() == 0 and plan.extra_distance() == -5
  }
}

test "stops that are all at the start are served at once, and one that's overdue is late" {
  stops = [stop(7, 3, due: 0), stop(7, 0, due: -1), stop(7, 2)]
  usual = each<Direction?>(none, :down, :up)
  expect meet_deadlines(stops, 7, usual) fails Impossible {}
  for route in [least_waiting(stops, 7, usual).route, fewest_late(stops, 7, 0, usual).route] {
    expect route.order() == [0, 1, 2] and route.turns == []
    expect arrivals(route) == [0, 0, 0]
    expect late_stops(route) == [1]
  }
}

test "a usual sweep that's on time but waits more is only kept by the calls that heed deadlines" {
  stops = [stop(-2), stop(5, due: 5)]
  for plan in [meet_deadlines(stops, 0, :up), fewest_late(stops, 0, usual: :up)] {
    expect plan.route == plan.sweep and plan.sweep.order() == [1, 0]
    expect arrivals(plan.route) == [5, 12]
  }

  least = least_waiting(stops, 0, :up)
  expect least.sweep.order() == [1, 0] and least.route.order() == [0, 1]
  expect late_stops(least.route) == [1]
  expect least.waiting_saved() == 6 and least.extra_distance() == -3

  // It takes the search to show that no order is on time and waits less.
  expect fewest_late(stops, 0, 0, :up) fails GaveUp { effort_limit: 0 }
}
