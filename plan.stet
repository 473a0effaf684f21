// Sets a search's route beside the sweep, and decides which of them the traveler is to follow.
import ./route { Route }
import ./rules { route_score }

// A route, beside a sweep of the same stops. That sets out the `usual` way if the call was given
// one, and otherwise toward the nearer end.
pub data Plan { route: Route, sweep: Route }

// How much less weighted waiting the route has than the sweep. Meeting deadlines can make this
// negative.
pub fn Plan.waiting_saved(self) -> i128 {
  claim @route.waiting + result == @sweep.waiting

  @sweep.waiting - @route.waiting
}

// How much farther the route goes than the sweep. This can be negative if the sweep sets out toward
// the farther end.
pub fn Plan.extra_distance(self) -> Int {
  claim @sweep.distance + result == @route.distance

  @route.distance - @sweep.distance
}

// Each planning call has its own idea of a better route.
pub type Goal = least_waiting | meet_deadlines | fewest_late

// The route is the sweep, unless the best one that a search found beats it.
pub fn choose_route(take best: Route, take swept: Route, goal: Goal) -> Plan {
  Plan { route: if beats(best, swept, goal) { best } else { swept }, sweep: swept }
}

fn beats(best: Route, swept: Route, goal: Goal) -> Bool {
  match goal {
    :least_waiting => waiting_score(best) < waiting_score(swept)
    // This search only finds routes that are on time.
    :meet_deadlines => best.distance < swept.distance or swept.visits.any(visit => visit.is_late())
    :fewest_late => lateness_score(best) < lateness_score(swept)
  }
}

// Of two routes, `least_waiting` prefers the one with the lower score.
pub fn waiting_score(route: Route) -> (i128, Int) { (route.waiting, route.distance) }

// Of two routes, `fewest_late` prefers the one with the lower score.
fn lateness_score(route: Route) -> (Int, i128, Int) {
  claim result == route_score(route)

  (route.visits.count(visit => visit.is_late()), route.waiting, route.distance)
}
