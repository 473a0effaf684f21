// Orders stops along one line: by sweeping, by least total waiting, to meet deadlines, or for
// deadlines and waiting together.

pub module

part proofs/linestops

import ./deadlines { on_time_order }
import ./lateness { fewest_late_order }
import ./plan { choose_route, waiting_score }
import ./proofs/orders { no_order_is_shorter, places_are_no_more_than_positions }
import ./route
import ./rules {
  are_all_at, duration, full_score, is_exact, is_late_only_if_hopeless, is_met, is_on_time,
  is_plan_for, is_sweep, late_count, late_visits, nearer_way, numbers_fit, route_score,
  total_waiting,
}
import ./shortcut { plan_without_search }
import ./stop
import ./too_large
import ./track { Track, shortest_distance }
import ./waiting { least_waiting_order }

pub type Stop = stop.Stop
pub type Weight = stop.Weight
pub type Direction = stop.Direction
pub type Route = route.Route
pub type Visit = route.Visit
pub type Plan = plan.Plan
pub type TooLarge = too_large.TooLarge

// No order meets all the deadlines.
pub data Impossible {}

Impossible is Shown {
  fn text(self) -> Text { "no order meets all the deadlines" }
}

// How much work `fewest_late` may do. It's counted in the partial routes that the search keeps.
pub type Effort = Int where it >= 0

// This is enough for 500 stops that cluster near the start. It's about as high as it can be, if the
// hardest lists are to end within ten seconds and a gigabyte.
pub const default_effort_limit = 60_000_000

// The search reached its limit on effort. That says nothing about whether the deadlines can be met.
pub data GaveUp { effort_limit: Effort }

GaveUp is Shown {
  fn text(self) -> Text { "the search gave up at its effort limit of {@effort_limit}" }
}

// Goes to one end of the line and then to the other. Unless `first` says which way to set out, it
// begins with the nearer end.
pub fn sweep(stops: [Stop], start: Int, first: Direction? = none) -> Route fails TooLarge {
  claim terminates
  claim never panics
  claim succeeds == numbers_fit(stops, start)
  claim if succeeds { is_exact(result, stops, start) }
  claim if succeeds { is_sweep(result, start, first else nearer_way(start, stops)) }

  // No order of the stops is shorter than the plain sweep.
  claim every order: List<Stop> {
    if succeeds and first is none and is_permutation(order, stops) {
      result.distance <= duration(start, order)
    }
  }

  prove every order: List<Stop> {
    if is_permutation(order, stops) { duration(start, order) >= shortest_distance(start, stops) }
  } by {
    no_order_is_shorter(start, order, stops)
  }

  line = Track.new(stops, start)
  line.sweep(first else line.nearer_end())
}

// Finds the order with the lowest sum of weight times arrival, and of several such orders, one that
// covers the least distance. It pays no heed to deadlines. `usual` is the way that the plan's sweep
// sets out, and doesn't bind the route.
pub fn least_waiting(stops: [Stop], start: Int, usual: Direction? = none) -> Plan fails TooLarge {
  claim terminates
  claim never panics
  claim succeeds == numbers_fit(stops, start)
  claim if succeeds { is_plan_for(result, stops, start, usual) }
  claim if succeeds { result.sweep == sweep(stops, start, usual) }

  // No order of the stops has a lower weighted total.
  claim every order: List<Stop> {
    if succeeds and is_permutation(order, stops) {
      result.route.waiting <= total_waiting(start, order)
    }
  }

  // No order that waits as little is shorter.
  claim every order: List<Stop> {
    if succeeds
        and is_permutation(order, stops)
        and total_waiting(start, order) <= result.route.waiting {
      result.route.distance <= duration(start, order)
    }
  }

  // The sweep is only given up for a gain.
  claim if succeeds {
    (result.route.waiting, result.route.distance) < (result.sweep.waiting, result.sweep.distance)
      or result.route == result.sweep
  }

  line = Track.new(stops, start)
  swept = line.sweep(usual else line.nearer_end())
  choose_route(line.follow(least_waiting_order(line)), swept, :least_waiting)
}

// Finds an order that meets every deadline, and finishes as soon as any such order can. It pays no
// heed to weights. `usual` is the way that the plan's sweep sets out, and doesn't bind the route.
pub fn meet_deadlines(stops: [Stop], start: Int, usual: Direction? = none) -> Plan
    fails TooLarge | Impossible {
  claim terminates
  claim never panics
  claim (fails TooLarge) == not numbers_fit(stops, start)
  claim if succeeds { is_plan_for(result, stops, start, usual) }
  claim if succeeds { result.sweep == sweep(stops, start, usual) }

  // Nobody on the route is served late.
  claim if succeeds {
    every visit in result.route.visits { is_met(visit.stop, visit.arrival) }
  }

  claim if succeeds { result.route.late().is_empty() }

  // The sweep is only given up if it makes somebody late, or finishes later.
  claim if succeeds and result.sweep.late().is_empty() {
    result.route.distance < result.sweep.distance or result.route == result.sweep
  }

  // If any order is on time, the deadlines aren't declared impossible, and the route is no longer.
  claim every order: List<Stop> {
    if is_permutation(order, stops) and is_on_time(start, order) {
      fails TooLarge or (succeeds and result.route.distance <= duration(start, order))
    }
  }

  line = Track.new(stops, start)
  order = on_time_order(line) else fail Impossible {}
  swept = line.sweep(usual else line.nearer_end())
  choose_route(line.follow(order), swept, :meet_deadlines)
}

// Finds an order with the fewest late stops, of those the lowest sum of weight times arrival, and
// of those the least distance. It gives up if that takes more effort than the limit. `usual` is the
// way that the plan's sweep sets out, and doesn't bind the route.
pub fn fewest_late(
  stops: [Stop],
  start: Int,
  effort_limit: Effort = default_effort_limit,
  usual: Direction? = none,
) -> Plan fails TooLarge | GaveUp {
  claim terminates
  claim never panics
  claim (fails TooLarge) == not numbers_fit(stops, start)
  claim if succeeds { is_plan_for(result, stops, start, usual) }
  claim if succeeds { result.sweep == sweep(stops, start, usual) }

  // No order has fewer late stops, none with as few waits less, and none that ties in both is
  // shorter.
  claim every order: List<Stop> {
    if succeeds and is_permutation(order, stops) {
      route_score(result.route) <= full_score(start, order)
    }
  }

  // If any order is on time, nobody on the route is served late.
  claim every order: List<Stop> {
    if succeeds and is_permutation(order, stops) and is_on_time(start, order) {
      late_visits(result.route.visits) == 0
    }
  }

  // The sweep is only given up for a gain.
  claim if succeeds {
    route_score(result.route) < route_score(result.sweep) or result.route == result.sweep
  }

  // It doesn't give up if the least-waiting route is only late where every route is, whether
  // that's the route for this direction or for none.
  claim if least_waiting(stops, start, usual) returns plan
      and is_late_only_if_hopeless(plan.route, start) {
    succeeds
  }

  claim if least_waiting(stops, start) returns plan
      and is_late_only_if_hopeless(plan.route, start) {
    succeeds
  }

  // It doesn't give up on stops that are at no more than 20 positions, with the default limit or
  // any from 30,000,000 up. README.md promises both, and the `min` keeps both in the claim whatever
  // the default is. So lowering the default too far fails this proof.
  claim every positions: List<Int> {
    if effort_limit >= min(default_effort_limit, 30_000_000)
        and positions.size <= 20
        and are_all_at(stops, positions) {
      never fails GaveUp
    }
  }

  proof on_time_orders_have_none_late(start)
  proof least_waiting_route_needs_no_search(stops, start, usual)

  line = Track.new(stops, start)
  first = usual else line.nearer_end()
  if plan_without_search(line, first) is some(plan) { return plan }

  // No route is held during the search, since that would add to its peak memory.
  proof few_positions_make_few_places(line)
  order = fewest_late_order(line, effort_limit) else fail GaveUp { effort_limit }
  choose_route(line.follow(order), line.sweep(first), :fewest_late)
}
