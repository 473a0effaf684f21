// Reads the parts of a route that the tests compare with lists of numbers.
import linestops { Route }

pub fn arrivals(route: Route) -> List<Int> { route.visits.map(visit => visit.arrival) }

pub fn late_stops(route: Route) -> List<Size> { route.late().map(visit => visit.index) }
