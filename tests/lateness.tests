import linestops {
  Direction, Effort, GaveUp, Impossible, Route, Stop, fewest_late, least_waiting, meet_deadlines,
  sweep,
}
import random
import ./lists { Near, Sample, busy_aisle, example, five_hundred, scaled, stop, stops_of }
import ./model { FullScore, expect_truthful }
import ./routes { arrivals, late_stops }

const ways: List<Direction?> = [none, :down, :up]

test "it's on time, and waits less than the route that only meets the deadlines" {
  plan = fewest_late(example(50), 0)
  expect plan.route.order() == [1, 2, 3, 0]
  expect arrivals(plan.route) == [2, 7, 44, 104] and plan.route.turns == [-2, 40]
  expect plan.route.distance == 104 and plan.route.waiting == 238 and late_stops(plan.route) == []
  expect plan.waiting_saved() == 312 and plan.extra_distance() == 24

  least = least_waiting(example(50), 0).route
  expect least.waiting == 210 and late_stops(least) == [3]
  expect meet_deadlines(example(50), 0).route.waiting == 990
}

test "a route that has waited more so far can win by being quicker" {
  stops = [stop(-11, 1, 22), stop(-8, 9), stop(-1, 5), stop(5, 9), stop(10, 1)]
  route = fewest_late(stops, 0).route
  expect route.order() == [3, 2, 1, 0, 4]
  expect arrivals(route) == [5, 11, 18, 21, 42] and route.turns == [5, -11]
  expect route.distance == 42 and route.waiting == 325 and late_stops(route) == []
}

test "a tie in lateness and waiting goes to the shorter order" {
  stops = [stop(-1, 1), stop(5, 1), stop(6, 0), stop(-1000, 0), stop(2, 0, 2)]
  route = fewest_late(stops, 0).route
  expect route.order() == [4, 0, 1, 2, 3]
  expect arrivals(route) == [2, 5, 11, 12, 1018] and route.turns == [2, -1, 6]
  expect route.distance == 1018 and route.waiting == 16 and late_stops(route) == []
}

test "each late stop counts as one, whatever its weight and wherever it is" {
  stops = [stop(96, 50, 4), stop(106, 0, 6), stop(106, 0, 13), stop(106, 1, 14), stop(100, 1, -1)]
  plan = fewest_late(stops, 100)
  expect plan.route.order() == [4, 1, 2, 3, 0]
  expect arrivals(plan.route) == [0, 6, 6, 6, 16] and plan.route.turns == [106]
  expect plan.route.distance == 16 and plan.route.waiting == 806
  expect late_stops(plan.route) == [4, 0]
  expect plan.sweep.waiting == 214 and plan.sweep.late().size == 3 and plan.waiting_saved() == -592
  expect meet_deadlines(stops, 100) fails Impossible {}
}

test "a full tie goes to the sweep" {
  plan = fewest_late([stop(-1, 1, 2), stop(1, 1, 2)], 0)
  expect plan.route == plan.sweep and plan.route.order() == [0, 1]
  expect arrivals(plan.route) == [1, 3] and late_stops(plan.route) == [1]
}

test "huge numbers give an exact answer, until they're too large" {
  route = fewest_late(scaled(example(50), 10.pow(16), 4 * 10.pow(17)), 0).route
  expect route.order() == [1, 2, 3, 0] and route.distance == 104 * 10.pow(16)
  expect route.waiting == i128(952) * 10.pow(16) * 10.pow(17)
  expect fewest_late(
    scaled(example(50), 10.pow(16), 5 * 10.pow(17)),
    0,
  ) fails linestops.TooLarge.weights
}

test "it answers an ordinary list of 500 stops" {
  route = fewest_late(five_hundred(), 50_000).route
  expect route.late().size == 28 and route.waiting == 148_755_096 and route.distance == 249_840
}

fn has_score(route: Route, score: FullScore) -> Bool {
  route.late().size == score.0 and route.waiting == score.1 and route.distance == score.2
}

// Expects a truthful route with this score, which is the sweep if the sweep has it too. That goes
// for no direction and for each.
fn expect_best(stops: [Stop], start: Int, score: FullScore) {
  for usual in ways {
    plan = fewest_late(stops, start, usual: usual)
    expect has_score(plan.route, score)
    expect_truthful(plan.route, stops, start)
    expect plan.sweep == sweep(stops, start, usual)
    expect plan.route == plan.sweep or not has_score(plan.sweep, score)
  }
}

test "it agrees with trying every order" (samples: List<Sample>, start: Near) {
  stops = stops_of(samples.first_items(6))
  expect_best(stops, start, model.best_full_score_of_any_order(stops, start))
}

// Weights fall off with distance, so that it pays to turn often, and deadlines pull the other way.
test "it agrees with keeping a route for every time, on longer lists" {
  var rng = random.new(3), most_turns = 0, most_late = 0
  for _ in 0..400 {
    stops = List.filled_by(4 + rng.below(20), _ => {
      scale = rng.below(6)
      distance = rng.below(2 << scale)
      Stop {
        position: (rng.below(2) * 2 - 1) * distance,
        weight: rng.below(4.pow(6 - scale)),
        deadline: if rng.below(2) == 0 { distance - 1 + rng.below(6 << scale) } else { none },
      }
    })

    score = model.best_full_score_by_times(stops, 0)
    expect_best(stops, 0, score)
    most_turns = max(most_turns, fewest_late(stops, 0).route.turns.size)
    most_late = max(most_late, score.0)
  }

  expect most_turns >= 6 and most_late >= 4
}

test "it gives up on 500 stops at the lowest limit" {
  expect fewest_late(five_hundred(), 50_000, 0) fails GaveUp { effort_limit: 0 }
}

// That's 1 for the partial route that it has finished with, and 25 for each of the two after it.
test "a search of two stops takes an effort of just 51" {
  stops = [stop(-1, 1), stop(1, 1, 1)]
  expect fewest_late(stops, 0, 50) fails GaveUp { effort_limit: 50 }
  route = fewest_late(stops, 0, 51).route
  expect route.order() == [1, 0] and late_stops(route) == []
}

test "a limit from outside can be checked" { expect Effort.of(0) == 0 and Effort.of(-1) is none }

test "raising the limit only turns giving up into a route" (
  samples: List<Sample>,
  start: Near,
  usual: Direction?,
) {
  stops = stops_of(samples)
  unlimited = fewest_late(stops, start, Int.max_value(), usual)
  var has_answered = false
  for limit in 0..1000 by 20 {
    plan = fewest_late(stops, start, limit, usual) catch GaveUp(gave_up) {
      expect not has_answered and gave_up.effort_limit == limit
      continue
    }

    expect plan == unlimited
    has_answered = true
  }
}

test "it takes no effort if the least-waiting route is on time" {
  route = fewest_late(example(90), 0, 0).route
  expect route.order() == [1, 2, 0, 3] and arrivals(route) == [2, 7, 30, 90]
  expect route.waiting == 210
  expect fewest_late(example(89), 0, 0) fails GaveUp { .. }
}

test "with no stops, the route is empty" {
  route = fewest_late([], 0, 0).route
  expect route == Route { visits: [], turns: [], distance: 0, waiting: 0 }
}

test "a stop that can never be on time takes no effort, and nobody gives way to it" {
  route = fewest_late(example(each(39, -1, Int.min_value())), 0, 0).route
  expect route.order() == [1, 2, 0, 3] and late_stops(route) == [3]
}

test "the others give way to a stop that can only just be on time" {
  route = fewest_late(example(40), 0).route
  expect route.order() == [2, 3, 1, 0] and late_stops(route) == []
}

test "saving one deadline can make a stop that's late already much later" {
  stops = [stop(-1, 100, 0), stop(1000, 1, 1000)]
  expect arrivals(least_waiting(stops, 0).route) == [1, 1002]
  route = fewest_late(stops, 0).route
  expect route.order() == [1, 0] and arrivals(route) == [1000, 2001] and late_stops(route) == [0]
}

// An evenly spread list needs far less than the default limit, however tight its deadlines are.
test "it answers ordinary lists of 500 stops with a twentieth of the default limit" {
  latest = each(50_000, 200_000, 1_000_000)
  var rng = random.new(5)
  stops = List.filled_by(500, i => Stop {
    position: rng.below(100_001),
    weight: 1 + rng.below(100),
    deadline: if i % 4 == 0 { rng.below(latest) } else { none },
  })

  route = fewest_late(stops, 50_000, linestops.default_effort_limit / 20).route
  expect route.late().size < least_waiting(stops, 50_000).route.late().size
}

test "it answers a busy aisle, whose heavy stops cluster near the start" {
  set_time_limit(120s)
  route = fewest_late(busy_aisle(), 0, usual: each<Direction?>(none, :down, :up)).route
  expect has_score(route, (0, 264_272_963, 190_097))
}

test "it answers the busy aisle when that's reversed, mirrored and moved" {
  set_time_limit(120s)
  stops = busy_aisle().reversed().map(near => Stop { ..near, position: 50_000 - near.position })
  expect has_score(fewest_late(stops, 50_000).route, (0, 264_272_963, 190_097))
}

// Deadlines that all lie on one side, as here, take more effort than those on both.
test "it answers drawn aisles of 500 stops that cluster near the start" {
  set_time_limit(120s)
  var rng = random.new(each(0..6))
  slack = 3 + rng.below(6)
  stops = List.filled_by(500, i => {
    x = 1 + rng.below(50_000).pow(2) / 50_000
    Stop {
      position: if i % 2 == 0 { x } else { -x },
      weight: 1 + 100_000 / (x + 100),
      deadline: if i % 4 == 0 { slack * x } else { none },
    }
  })

  route = fewest_late(stops, 0).route
  expect route.late().is_empty() and route.waiting < meet_deadlines(stops, 0).route.waiting
}

test "the busy aisle reaches the default limit at about 540 stops" {
  set_time_limit(120s)
  expect fewest_late(busy_aisle(530), 0).route.late().is_empty()
  expect fewest_late(busy_aisle(540), 0) fails GaveUp { .. }
}

test "it gives up on the busy aisle at the lowest limit" {
  expect fewest_late(busy_aisle(), 0, 0) fails GaveUp { effort_limit: 0 }
}

test "it's measured against the usual sweep, and may set out the other way" {
  plan = fewest_late(example(50), 0, usual: :up)
  expect plan.sweep.order() == [2, 3, 1, 0]
  expect plan.sweep.distance == 100 and plan.sweep.waiting == 990
  expect plan.route.order() == [1, 2, 3, 0]
  expect plan.waiting_saved() == 752 and plan.extra_distance() == 4
  expect fewest_late(example(50), 0, usual: :down) == fewest_late(example(50), 0)
}

test "a full tie goes to the usual sweep" {
  due = each<Int?>(none, 2)
  stops = [stop(-1, 1, due), stop(1, 1, due)]
  plan = fewest_late(stops, 0, usual: :up)
  expect plan.route == plan.sweep and plan.route.order() == [1, 0]
  expect arrivals(plan.route) == [1, 3] and plan.route.turns == [1]
  expect fewest_late(stops, 0, usual: each<Direction?>(none, :down)).route.order() == [0, 1]
}

test "a usual sweep that waits least but is late is given up, with no effort" {
  limit = each(0, linestops.default_effort_limit)
  plan = fewest_late([stop(-1, 1, 1), stop(1, 1)], 0, limit, :up)
  expect plan.sweep.order() == [1, 0] and late_stops(plan.sweep) == [0]
  expect plan.route.order() == [0, 1] and late_stops(plan.route) == []
  expect plan.waiting_saved() == 0 and plan.extra_distance() == 0
}

test "a usual sweep that waits least and is on time takes no effort" {
  stops = [stop(-1, 1), stop(1, 1, 1)]
  plan = fewest_late(stops, 0, 0, :up)
  expect plan.route == plan.sweep and plan.route.order() == [1, 0]
  expect fewest_late(stops, 0, 0) fails GaveUp { .. }
}

test "the usual sweep goes straight the other way if no stop lies its way" {
  plan = fewest_late([stop(-7, 1), stop(-3, 2), stop(0, 1)], 0, usual: :up)
  expect plan.route == plan.sweep and plan.route.order() == [2, 1, 0]
  expect arrivals(plan.route) == [0, 3, 7] and plan.route.turns == []
}

test "a direction can be given with a limit or without" {
  stops = [stop(96, 50, 4), stop(106, 0, 6), stop(106, 0, 13), stop(106, 1, 14), stop(100, 1, -1)]
  plan = fewest_late(stops, 100, usual: :up)
  expect plan.route == plan.sweep and plan.route.order() == [4, 1, 2, 3, 0]
  expect late_stops(plan.route) == [4, 0]
  expect fewest_late(stops, 100, 1000, :up) == plan
  expect fewest_late(stops, 100, effort_limit: 1000, usual: :up) == plan
  expect meet_deadlines(stops, 100, :up) fails Impossible {}
}

// With few positions and weights, a sweep often ties with the least-waiting route.
test "a direction never makes it give up, and only changes the route to the sweep" {
  var rng = random.new(13), answers = 0
  for _ in 0..5000 {
    stops = List.filled_by(2 + rng.below(4), _ => {
      stop(rng.below(7) - 3, rng.below(3), if rng.below(2) == 0 { rng.below(8) } else { none })
    })

    limit = rng.below(2) * rng.below(150)
    untold = fewest_late(stops, 0, limit) catch GaveUp(_) { continue }
    answers += 1
    for usual in Direction.all {
      plan = fewest_late(stops, 0, limit, usual)
      expect plan.route == untold.route or plan.route == plan.sweep
    }
  }

  expect 1000 <= answers <= 4900
}
