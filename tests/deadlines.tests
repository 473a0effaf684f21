import linestops { Direction, Impossible, Plan, Stop, meet_deadlines, sweep }
import random
import ./lists { Near, Sample, example, stop, stops_of }
import ./model { expect_truthful }
import ./routes { arrivals, late_stops }

// Expects a truthful route that's on time and finishes then, or else a refusal if there's no time.
// With a direction, it's the same route, unless that sweep is on time and finishes then too.
fn expect_finish(stops: [Stop], start: Int, finish: Int?) {
  if finish is none {
    expect meet_deadlines(stops, start) fails Impossible {}
    for usual in Direction.all {
      expect meet_deadlines(stops, start, usual) fails Impossible {}
    }

    return
  }

  plan = meet_deadlines(stops, start)
  expect plan.route.distance == finish
  expect plan.route.visits.all(visit => visit.arrival <= (visit.stop.deadline else visit.arrival))
  expect_truthful(plan.route, stops, start)
  expect plan.sweep == sweep(stops, start)
  expect plan.route == plan.sweep or not plan.sweep.late().is_empty()
  for usual in Direction.all {
    swept = sweep(stops, start, usual)
    is_as_good = swept.late().is_empty() and swept.distance == finish
    expect meet_deadlines(stops, start, usual)
      == Plan { route: if is_as_good { swept } else { plan.route }, sweep: swept }
  }
}

test "it turns as often as the deadlines force it to" {
  plan = meet_deadlines([stop(-1, due: 1), stop(2, due: 4), stop(-3, due: 9), stop(4, due: 16)], 0)
  expect plan.route.order() == [0, 1, 2, 3]
  expect plan.route.turns == [-1, 2, -3]
  expect late_stops(plan.sweep) == [1]
  expect plan.extra_distance() == 6
}

test "meeting deadlines can add to the waiting" {
  plan = meet_deadlines([stop(-1, due: 30), stop(10, due: 10)], 0)
  expect plan.route.waiting == 31 and plan.sweep.waiting == 13
  expect plan.waiting_saved() == -18 and plan.extra_distance() == 9
}

test "one unit less makes that impossible" {
  var stops: List<Stop> = [stop(-1, due: 1), stop(2, due: 4), stop(-3, due: 9), stop(4, due: 16)]
  tightened = each(0..4)
  stops[tightened].deadline = stops[tightened].deadline.map(deadline => deadline - 1)
  expect meet_deadlines(stops, 0) fails Impossible {}
}

test "the README's example goes up first, to meet its one deadline" {
  route = meet_deadlines(example(50), 0).route
  expect arrivals(route) == [3, 40, 82, 100]
  expect route.turns == [40]
}

test "the earliest deadline isn't always served first" {
  expect meet_deadlines([stop(10, due: 12), stop(-1, due: 13)], 0).route.order() == [1, 0]
}

test "an on-time sweep is kept when the other way round finishes as soon" {
  stops = [stop(3, due: 9), stop(-3, due: 9)]
  expect meet_deadlines(stops, 0).route.order() == [1, 0]
}

test "without deadlines it's the sweep" {
  stops = each<List<Int>>([], [0], [3, -3], [5, -9, 2], [-5, 9, -2]).map(position => stop(position))
  expect meet_deadlines(stops, 0).route == sweep(stops, 0)
}

test "a deadline before time 0 can't be met, even at the start" {
  overdue = stop(each(0, 5, -5), due: each(-1, Int.min_value()))
  expect meet_deadlines([overdue], 0) fails Impossible {}
}

test "the largest distances and deadlines don't overflow" {
  most = Int.max_value()
  expect meet_deadlines([stop(most / 2, due: most)], 0).route.distance == most / 2
  plan = meet_deadlines([stop(most / 2 - 1, due: most / 2), stop(-1, due: most)], 0)
  expect plan.route.distance == most - 2
  expect meet_deadlines([stop(most, due: most)], 0) fails linestops.TooLarge.distances
}

test "it agrees with trying every order" (samples: List<Sample>, start: Near) {
  stops = stops_of(samples.first_items(6))
  expect_finish(stops, start, model.soonest_finish_of_any_order(stops, start))
}

test "it agrees with trying every order, for all deadlines on four stops" {
  deadlines: List<Int?> = [none, 1, 3, 4, 5, 8, 11]
  for choice in 0..7.pow(4) {
    stops = List.filled_by(4, index => Stop {
      position: [-3, -1, 1, 2][index],
      deadline: deadlines[choice / 7.pow(index) % 7],
    })

    expect_finish(stops, 0, model.soonest_finish_of_any_order(stops, 0))
  }
}

// Deadlines are set near the arrivals of a random zigzag, so that they're only just met or missed.
test "it agrees with the textbook method on tight deadlines" {
  var rng = random.new(11), most_turns = 0, refusals = 0
  for round in 0..300 {
    looseness = [1, 3, 12][round % 3]
    var stops = List<Stop>(), ends = [0, 0], position = 0, time = 0
    for _ in 0..30 {
      side = rng.below(2)
      ends[side] += (side * 2 - 1) * rng.below(4)
      time += (ends[side] - position).abs()
      position = ends[side]
      deadline = time + rng.below(looseness) - Int(rng.below(20) == 0)
      stops.push(if rng.below(8) == 0 { stop(position) } else { stop(position, due: deadline) })
    }

    rng.shuffle(edit stops)
    finish = model.soonest_finish_by_stretches(stops, 0)
    expect_finish(stops, 0, finish)
    if finish is none {
      refusals += 1
    } else {
      most_turns = max(most_turns, meet_deadlines(stops, 0).route.turns.size)
    }
  }

  expect most_turns >= 10 and refusals >= 20
}

test "a weight doesn't break a tie" {
  plan = meet_deadlines([stop(-5), stop(5, 1000)], 0)
  expect plan.route == plan.sweep and plan.route.order() == [0, 1]
  expect plan.route.distance == 15 and plan.route.waiting == 15005
}

test "nothing is saved if the deadlines call for the usual sweep" {
  plan = meet_deadlines(example(50), 0, :up)
  expect plan.route == plan.sweep and plan.sweep.order() == [2, 3, 1, 0]
  expect plan.sweep.distance == 100 and plan.sweep.waiting == 990
  expect plan.waiting_saved() == 0 and plan.extra_distance() == 0
  expect meet_deadlines(example(50), 0, :down) == meet_deadlines(example(50), 0)
}

test "a tie goes to the usual sweep" {
  plan = meet_deadlines([stop(-1), stop(1)], 0, usual: :up)
  expect plan.route == plan.sweep and plan.route.order() == [1, 0]
  expect arrivals(plan.route) == [1, 3] and plan.route.turns == [1]
  expect meet_deadlines([stop(-1), stop(1)], 0, each<Direction?>(none, :down)).route.order()
    == [0, 1]
}

test "the usual sweep is kept if it finishes as soon as a route with more turns" {
  stops = [stop(1, due: 1), stop(-3), stop(5)]
  expect meet_deadlines(stops, 0).route.turns == [1, -3]
  plan = meet_deadlines(stops, 0, :up)
  expect plan.route == plan.sweep and plan.route.turns == [5]
}

test "a usual sweep that's late is given up" {
  plan = meet_deadlines([stop(-1, due: 1), stop(1)], 0, :up)
  expect plan.sweep.order() == [1, 0] and late_stops(plan.sweep) == [0]
  expect plan.route.order() == [0, 1] and plan.route.late().is_empty()
  expect plan.waiting_saved() == 0 and plan.extra_distance() == 0
}

test "a usual sweep that's on time is given up to finish sooner" {
  plan = meet_deadlines([stop(-1, due: 99), stop(5, due: 99)], 0, :up)
  expect plan.sweep.late().is_empty() and plan.route.order() == [0, 1]
  expect plan.extra_distance() == -4
}

test "the usual sweep goes straight the other way if no stop lies its way" {
  stops = [stop(-7), stop(-3, 2), stop(0)]
  plan = meet_deadlines(stops, 0, :up)
  expect plan.route == plan.sweep and plan.route.order() == [2, 1, 0]
  expect arrivals(plan.route) == [0, 3, 7] and plan.route.turns == []
}
