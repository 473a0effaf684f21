// What the public claims mean. These definitions follow the spec's words, cover any order of stops,
// and work nothing out with the code's help. They're never compiled.
//
// The terms of the other claims are in terms/, under the name of the module that they're about.
// proofs/ has the lemmas, and any terms that only lemmas and proof steps use. Don't move a term
// from here or from terms/ into proofs/. Everything would still be proved, but programs that trust
// the published package couldn't assume its claims, and only slow/publish.sh would notice.
import ./plan { Plan }
import ./route { Route, Visit }
import ./stop { Direction, Stop }

pub spec fn gap(a: Int, b: Int) -> Int { max(a - b, b - a) }

// How far a position is from the start in one direction. It's negative on the other side.
pub spec fn outward(start: Int, direction: Direction, position: Int) -> Int {
  if direction == :up { position - start } else { start - position }
}

// Where the traveler is after serving these stops in order.
pub spec fn position_after(start: Int, order: [Stop]) -> Int {
  if order.size == 0 { start } else { order[order.size - 1].position }
}

// When the last of these stops is served.
pub spec fn duration(start: Int, order: [Stop]) -> Int {
  last = order.last() else return 0
  earlier = order[..order.size - 1]
  duration(start, earlier) + gap(position_after(start, earlier), last.position)
}

// The sum of each stop's weight times its arrival.
pub spec fn total_waiting(start: Int, order: [Stop]) -> Int {
  last = order.last() else return 0
  total_waiting(start, order[..order.size - 1]) + last.weight * duration(start, order)
}

pub spec fn is_met(stop: Stop, arrival: Int) -> Bool {
  if stop.deadline is some(deadline) { arrival <= deadline }
}

// The stop would be late even if the traveler went straight to it.
pub spec fn is_hopeless(stop: Stop, start: Int) -> Bool {
  not is_met(stop, gap(start, stop.position))
}

pub spec fn is_late_only_if_hopeless(route: Route, start: Int) -> Bool {
  every visit in route.visits {
    is_met(visit.stop, visit.arrival) or is_hopeless(visit.stop, start)
  }
}

pub spec fn is_on_time(start: Int, order: [Stop]) -> Bool {
  every at, stop in order { is_met(stop, duration(start, order[..at + 1])) }
}

// How many of these stops are served after their deadlines.
pub spec fn late_count(start: Int, order: [Stop]) -> Int {
  last = order.last() else return 0
  late_count(start, order[..order.size - 1]) + Int(not is_met(last, duration(start, order)))
}

// Of two orders, the one with the lower score has fewer late stops, or as few and waits less, or
// ties in both and is shorter.
pub spec fn full_score(start: Int, order: [Stop]) -> (Int, Int, Int) {
  (late_count(start, order), total_waiting(start, order), duration(start, order))
}

pub spec fn are_all_at(stops: [Stop], positions: [Int]) -> Bool {
  every stop in stops { positions.has(stop.position) }
}

pub spec fn total_weight(stops: [Stop]) -> Int { stops.sum(stop => stop.weight) }

pub spec fn round_trips(start: Int, stops: [Stop]) -> Int {
  stops.sum(stop => 2 * gap(start, stop.position))
}

// Whether the times and the weights are small enough to work with.
pub spec fn numbers_fit(stops: [Stop], start: Int) -> Bool {
  round_trips(start, stops) <= Int.max_value() and total_weight(stops) <= Int.max_value()
}

// Each stop has exactly one visit, and there are no other visits.
pub spec fn serves_each_once(route: Route, stops: [Stop]) -> Bool {
  (every index in 0..stops.size { route.visits.count(visit => visit.index == index) == 1 })
    and every visit in route.visits { stops.get(visit.index) == visit.stop }
}

// A route's number of late stops, its waiting and its distance, to compare with a `full_score`.
pub spec fn route_score(route: Route) -> (Int, Int, Int) {
  (late_visits(route.visits), route.waiting, route.distance)
}

pub spec fn late_visits(visits: [Visit]) -> Int {
  visits.count(visit => not is_met(visit.stop, visit.arrival))
}

// Stops that share a position are served in the caller's order.
pub spec fn serves_ties_in_order(route: Route) -> Bool {
  every at, later in route.visits {
    every earlier in route.visits[..at] {
      if earlier.stop.position == later.stop.position { earlier.index < later.index }
    }
  }
}

// Each arrival is the one before it plus the distance between them, and the totals add up.
pub spec fn has_exact_times(route: Route, start: Int) -> Bool {
  visits = route.visits
  (every at, visit in visits {
    visit.arrival
      == if at == 0 {
        gap(start, visit.stop.position)
      } else {
        visits[at - 1].arrival + gap(visits[at - 1].stop.position, visit.stop.position)
      }
  })
    and route.distance == (visits.last()?.arrival else 0)
    and route.waiting == visits.sum(visit => visit.stop.weight * visit.arrival)
}

// Where a crane is sent if it's driven by the turns: from the start to each of them, and then to
// the last stop.
pub spec fn corners(route: Route, start: Int) -> [Int] {
  [start] + route.turns + [route.visits.last()?.stop.position else start]
}

// How far it is to go straight from each point to the next.
pub spec fn length_through(points: [Int]) -> Int {
  if points.size < 2 { return 0 }
  length_through(points[..points.size - 1]) + gap(points[points.size - 2], points[points.size - 1])
}

pub spec fn is_reversal(from: Int, at: Int, to: Int) -> Bool {
  (from < at and to < at) or (from > at and to > at)
}

// The direction changes at every point but the first and the last.
pub spec fn reverses_at_each(points: [Int]) -> Bool {
  every at in 1..points.size - 1 { is_reversal(points[at - 1], points[at], points[at + 1]) }
}

// A crane that's driven by the turns does turn around at each, and covers just the route's
// distance.
pub spec fn has_exact_turns(route: Route, start: Int) -> Bool {
  reverses_at_each(corners(route, start))
    and length_through(corners(route, start)) == route.distance
}

// When a crane that's sent through these points first gets to a position, if it ever does.
pub spec fn first_time_at(points: [Int], position: Int) -> Int? {
  to = try points.last()
  earlier = points[..points.size - 1]
  from = earlier.last() else to
  if first_time_at(earlier, position) is some(time) { return time }
  if position < min(from, to) or position > max(from, to) { return none }
  length_through(earlier) + gap(from, position)
}

// A crane that's driven by the turns is at each stop at its arrival time, and hasn't been there
// before. So it misses no stop, and passes none without serving it.
pub spec fn serves_in_passing(route: Route, start: Int) -> Bool {
  every visit in route.visits {
    first_time_at(corners(route, start), visit.stop.position) == visit.arrival
  }
}

// The route serves each stop exactly once, on first getting there, and its times and turns follow
// from the distances.
pub spec fn is_exact(route: Route, stops: [Stop], start: Int) -> Bool {
  serves_each_once(route, stops)
    and serves_ties_in_order(route)
    and has_exact_times(route, start)
    and has_exact_turns(route, start)
    and serves_in_passing(route, start)
}

// How far the stops reach from the start in one direction, or 0 if none lies that way.
pub spec fn reach(start: Int, direction: Direction, stops: [Stop]) -> Int {
  claim result >= 0 and every stop in stops { outward(start, direction, stop.position) <= result }
  claim result == 0 or any stop in stops { outward(start, direction, stop.position) == result }

  last = stops.last() else return 0
  max(reach(start, direction, stops[..stops.size - 1]), outward(start, direction, last.position))
}

// The way to the nearer end, which is down if they're equally far.
pub spec fn nearer_way(start: Int, stops: [Stop]) -> Direction {
  if reach(start, :down, stops) <= reach(start, :up, stops) { :down } else { :up }
}

// The stops go out from the start the `first` way, nearest first, and then out the other way.
pub spec fn is_swept(start: Int, first: Direction, order: [Stop]) -> Bool {
  every later in 0..order.size {
    every earlier in 0..later {
      from = outward(start, first, order[earlier].position)
      to = outward(start, first, order[later].position)
      if to >= 0 { 0 <= from <= to } else { to <= from }
    }
  }
}

// The route sets out the `first` way, if any stop lies there, and turns at most once.
pub spec fn is_sweep(route: Route, start: Int, first: Direction) -> Bool {
  is_swept(start, first, route.visits.map(visit => visit.stop)) and route.turns.size <= 1
}

// Both routes are exact. Comparing them never overflows, and the plain sweep is never the longer
// one.
pub spec fn is_plan_for(plan: Plan, stops: [Stop], start: Int, usual: Direction?) -> Bool {
  is_exact(plan.route, stops, start)
    and is_exact(plan.sweep, stops, start)
    and is_sweep(plan.sweep, start, usual else nearer_way(start, stops))
    and plan.waiting_saved() returns _
    and plan.extra_distance() returns _
    and if usual is none { plan.extra_distance() >= 0 }
}
