// Orders stops along one line: by sweeping, by least total waiting, to meet deadlines, or for
// deadlines and waiting together.

pub module

import ./deadlines { on_time_order }
import ./lateness { fewest_late_order }
import ./plan { choose_route, waiting_score }
import ./proofs/late { hopeless_count, hopeless_stops_are_late, route_is_late_for_hopeless }
import ./proofs/orders { no_order_is_shorter, places_are_no_more_than_positions, shortest_distance }
import ./route
import ./rules {
  are_all_at, duration, full_score, gap, is_exact, is_hopeless, is_late_only_if_hopeless, is_met,
  is_on_time, is_sweep, late_count, late_visits, nearer_way, numbers_fit, route_score,
  total_waiting,
}
import ./stop { distance_between }
import ./track { Track }
import ./waiting { least_waiting_order }

pub type Stop = stop.Stop
pub type Weight = stop.Weight
pub type Direction = stop.Direction
pub type Route = route.Route
pub type Visit = route.Visit
pub type Plan = plan.Plan
pub type TooLarge = track.TooLarge

// No order meets all the deadlines.
pub data Impossible {}

Impossible is Shown {
  fn text(self) -> Text { "no order meets all the deadlines" }
}

// How much work `fewest_late` may do. It's counted in the partial routes that the search keeps.
pub type Effort = Int where it >= 0

// This is enough for 500 stops that cluster near the start. It's about as high as it can be, if the
// hardest lists are to end within ten seconds and a gigabyte.
pub const default_effort_limit = 60_000_000

// The search reached its limit on effort. That says nothing about whether the deadlines can be met.
pub data GaveUp { effort_limit: Effort }

GaveUp is Shown {
  fn text(self) -> Text { "the search gave up at its effort limit of {@effort_limit}" }
}

// Goes to one end of the line and then to the other. Unless `first` says which way to set out, it
// begins with the nearer end.
pub fn sweep(stops: [Stop], start: Int, first: Direction? = none) -> Route fails TooLarge {
  claim terminates
  claim never panics
  claim succeeds == numbers_fit(stops, start)
  claim if succeeds { is_exact(result, stops, start) }
  claim if succeeds { is_sweep(result, start, first else nearer_way(start, stops)) }

  // No order of the stops is shorter than the plain sweep.
  claim every order: List<Stop> {
    if succeeds and first is none and is_permutation(order, stops) {
      result.distance <= duration(start, order)
    }
  }

  prove every order: List<Stop> {
    if is_permutation(order, stops) { duration(start, order) >= shortest_distance(start, stops) }
  } by {
    no_order_is_shorter(start, order, stops)
  }

  line = Track.new(stops, start)
  line.sweep(first else line.nearer_end())
}

// Finds the order with the lowest sum of weight times arrival, and of several such orders, one that
// covers the least distance. It pays no heed to deadlines. `usual` is the way that the plan's sweep
// sets out, and doesn't bind the route.
pub fn least_waiting(stops: [Stop], start: Int, usual: Direction? = none) -> Plan fails TooLarge {
  claim terminates
  claim never panics
  claim succeeds == numbers_fit(stops, start)
  claim if succeeds { is_plan_for(result, stops, start, usual) }
  claim if succeeds { result.sweep == sweep(stops, start, usual) }

  // No order of the stops has a lower weighted total.
  claim every order: List<Stop> {
    if succeeds and is_permutation(order, stops) {
      result.route.waiting <= total_waiting(start, order)
    }
  }

  // No order that waits as little is shorter.
  claim every order: List<Stop> {
    if succeeds
        and is_permutation(order, stops)
        and total_waiting(start, order) <= result.route.waiting {
      result.route.distance <= duration(start, order)
    }
  }

  // The sweep is only given up for a gain.
  claim if succeeds {
    (result.route.waiting, result.route.distance) < (result.sweep.waiting, result.sweep.distance)
      or result.route == result.sweep
  }

  // A direction changes the route only to a sweep that ties with it. `fewest_late` relies on this.
  claim if succeeds
      and Track.new(stops, start) returns same_line
      and same_line.follow(least_waiting_order(same_line)) returns found {
    result.route == found
      or (usual is not none
        and result.route == result.sweep
        and waiting_score(result.sweep) <= waiting_score(found))
  }

  line = Track.new(stops, start)
  swept = line.sweep(usual else line.nearer_end())
  choose_route(line.follow(least_waiting_order(line)), swept, :least_waiting)
}

// Finds an order that meets every deadline, and finishes as soon as any such order can. It pays no
// heed to weights. `usual` is the way that the plan's sweep sets out, and doesn't bind the route.
pub fn meet_deadlines(stops: [Stop], start: Int, usual: Direction? = none) -> Plan
    fails TooLarge | Impossible {
  claim terminates
  claim never panics
  claim (fails TooLarge) == not numbers_fit(stops, start)
  claim if succeeds { is_plan_for(result, stops, start, usual) }
  claim if succeeds { result.sweep == sweep(stops, start, usual) }

  // Nobody on the route is served late.
  claim if succeeds {
    every visit in result.route.visits { is_met(visit.stop, visit.arrival) }
  }

  claim if succeeds { result.route.late().is_empty() }

  // The sweep is only given up if it makes somebody late, or finishes later.
  claim if succeeds and result.sweep.late().is_empty() {
    result.route.distance < result.sweep.distance or result.route == result.sweep
  }

  // If any order is on time, the deadlines aren't declared impossible, and the route is no longer.
  claim every order: List<Stop> {
    if is_permutation(order, stops) and is_on_time(start, order) {
      fails TooLarge or (succeeds and result.route.distance <= duration(start, order))
    }
  }

  line = Track.new(stops, start)
  order = on_time_order(line) else fail Impossible {}
  swept = line.sweep(usual else line.nearer_end())
  choose_route(line.follow(order), swept, :meet_deadlines)
}

// Finds an order with the fewest late stops, of those the lowest sum of weight times arrival, and
// of those the least distance. It gives up if that takes more effort than the limit. `usual` is the
// way that the plan's sweep sets out, and doesn't bind the route.
pub fn fewest_late(
  stops: [Stop],
  start: Int,
  effort_limit: Effort = default_effort_limit,
  usual: Direction? = none,
) -> Plan fails TooLarge | GaveUp {
  claim terminates
  claim never panics
  claim (fails TooLarge) == not numbers_fit(stops, start)
  claim if succeeds { is_plan_for(result, stops, start, usual) }
  claim if succeeds { result.sweep == sweep(stops, start, usual) }

  // No order has fewer late stops, none with as few waits less, and none that ties in both is
  // shorter.
  claim every order: List<Stop> {
    if succeeds and is_permutation(order, stops) {
      route_score(result.route) <= full_score(start, order)
    }
  }

  // If any order is on time, nobody on the route is served late.
  claim every order: List<Stop> {
    if succeeds and is_permutation(order, stops) and is_on_time(start, order) {
      late_visits(result.route.visits) == 0
    }
  }

  // The sweep is only given up for a gain.
  claim if succeeds {
    route_score(result.route) < route_score(result.sweep) or result.route == result.sweep
  }

  // It doesn't give up if the least-waiting route is only late where every route is, whether
  // that's the route for this direction or for none.
  claim if least_waiting(stops, start, usual) returns plan
      and is_late_only_if_hopeless(plan.route, start) {
    succeeds
  }

  claim if least_waiting(stops, start) returns plan
      and is_late_only_if_hopeless(plan.route, start) {
    succeeds
  }

  // It doesn't give up on stops that are at no more than 20 positions, with the default limit or
  // any from 30,000,000 up.
  claim every positions: List<Int> {
    if effort_limit >= min(default_effort_limit, 30_000_000)
        and positions.size <= 20
        and are_all_at(stops, positions) {
      never fails GaveUp
    }
  }

  prove every order: List<Stop> {
    if is_permutation(order, stops) { late_count(start, order) >= hopeless_count(start, stops) }
  } by {
    hopeless_stops_are_late(start, order)
  }

  prove every order: List<Stop> {
    if is_on_time(start, order) { late_count(start, order) == 0 }
  }

  line = Track.new(stops, start)
  first = usual else line.nearer_end()
  swept = line.sweep(first)
  least = line.follow(least_waiting_order(line))
  proof route_is_late_for_hopeless(swept, stops, start)
  proof route_is_late_for_hopeless(least, stops, start)

  // Only an order with fewer late stops could beat one that waits least. If the sweep ties with
  // `least`, either may be late where the other isn't, so both are tried.
  if waiting_score(swept) <= waiting_score(least)
      and not swept.visits.any(visit => is_avoidably_late(visit, start)) {
    return Plan { route: swept, sweep: swept }
  }

  if not least.visits.any(visit => is_avoidably_late(visit, start)) {
    return Plan { route: least, sweep: swept }
  }

  // Whichever of the two `least_waiting` returns, it's late for a stop that could be on time.
  prove not is_late_only_if_hopeless(least, start)
  prove if waiting_score(swept) <= waiting_score(least) {
    not is_late_only_if_hopeless(swept, start)
  }

  prove if least_waiting(stops, start, usual) returns plan { plan.sweep == swept }

  prove every positions: List<Int> {
    if are_all_at(stops, positions) { line.down.end() + line.up.end() <= positions.size }
  } by {
    places_are_no_more_than_positions(line, positions)
  }

  best = line.follow(fewest_late_order(line, effort_limit) else fail GaveUp { effort_limit })

  // Keeping `swept` until now would add to the search's peak memory.
  choose_route(best, line.sweep(first), :fewest_late)
}

// The stop is late, but wouldn't have been if the traveler had gone straight to it.
fn is_avoidably_late(visit: Visit, start: Int) -> Bool {
  proved require gap(start, visit.stop.position) <= Int.max_value()
  claim result == not (is_met(visit.stop, visit.arrival) or is_hopeless(visit.stop, start))

  visit.stop.deadline is some(deadline)
    and distance_between(start, visit.stop.position) <= deadline < visit.arrival
}

// Both routes are exact. Comparing them never overflows, and the plain sweep is never the longer
// one.
spec fn is_plan_for(plan: Plan, stops: [Stop], start: Int, usual: Direction?) -> Bool {
  is_exact(plan.route, stops, start)
    and is_exact(plan.sweep, stops, start)
    and is_sweep(plan.sweep, start, usual else nearer_way(start, stops))
    and plan.waiting_saved() returns _
    and plan.extra_distance() returns _
    and if usual is none { plan.extra_distance() >= 0 }
}
