// Answers `fewest_late` with no effort, where waiting least makes nobody late who could be on time.
part proofs/shortcut

import ./plan { Plan, choose_route, waiting_score }
import ./proofs/orders
import ./route { Route, Visit }
import ./rules {
  full_score, gap, has_exact_times, is_exact, is_hopeless, is_late_only_if_hopeless, is_met,
  late_count, late_visits, route_score, serves_each_once,
}
import ./stop { Direction, Stop, distance_between }
import ./track { Track }
import ./waiting { least_waiting_order }

// Returns none if it takes the search to find the best route.
pub fn plan_without_search(track: Track, first: Direction) -> Plan? {
  claim every order: List<Stop> {
    if result is some(plan) and is_permutation(order, track.stops) {
      route_score(plan.route) <= full_score(track.start, order)
    }
  }

  // If the sweep ties with the least-waiting route, either may be late where the other isn't.
  claim if track.follow(least_waiting_order(track)) returns least
      and track.sweep(first) returns swept {
    (result is not none)
      == (is_late_only_if_hopeless(least, track.start)
        or (waiting_score(swept) <= waiting_score(least)
          and is_late_only_if_hopeless(swept, track.start)))
  }

  prove every order: List<Stop> {
    if is_permutation(order, track.stops) {
      late_count(track.start, order) >= hopeless_count(track.start, track.stops)
    }
  } by {
    hopeless_stops_are_late(track.start, order)
  }

  swept = track.sweep(first)
  least = track.follow(least_waiting_order(track))
  proof route_is_late_for_hopeless(swept, track.stops, track.start)
  proof route_is_late_for_hopeless(least, track.stops, track.start)

  // No order beats one that waits least, and is only late where every order is.
  lowest = waiting_score(least)
  plan = choose_route(least, swept, :fewest_late)
  is_unbeatable = waiting_score(plan.route) <= lowest
    and not plan.route.visits.any(visit => is_avoidably_late(visit, track.start))
  if is_unbeatable { plan } else { none }
}

// The stop is late, but wouldn't have been if the traveler had gone straight to it.
fn is_avoidably_late(visit: Visit, start: Int) -> Bool {
  proved require gap(start, visit.stop.position) <= Int.max_value()
  claim result == not (is_met(visit.stop, visit.arrival) or is_hopeless(visit.stop, start))

  visit.stop.deadline is some(deadline)
    and distance_between(start, visit.stop.position) <= deadline < visit.arrival
}
