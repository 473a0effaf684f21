// A picker stands 20 m along an aisle, and has five bins to reach. Some hold up more orders than
// others, and two have to be reached in time for a truck.
import linestops { Route, Stop }

data Bin { name: Text, stop: Stop }

const start = 20

const bins: List<Bin> = [
  Bin { name: "tape", stop: Stop { position: 2, deadline: 45 } },
  Bin { name: "bolts", stop: Stop { position: 17, weight: 8 } },
  Bin { name: "glue", stop: Stop { position: 24, weight: 9 } },
  Bin { name: "paint", stop: Stop { position: 29, weight: 2, deadline: 12 } },
  Bin { name: "rope", stop: Stop { position: 55 } },
]

fn print_route(title: Str, route: Route) {
  Console.print(
    "{title}: waiting {route.waiting}, distance {route.distance}, turns at {route.turns}"
  )
  for visit in route.visits {
    mark = if visit.is_late() { " (late)" } else { "" }
    Console.print("  {bins[visit.index].name} at time {visit.arrival}{mark}")
  }
}

fn main() {
  stops = bins.map(bin => bin.stop)
  plan = linestops.least_waiting(stops, start)
  print_route("Sweep", plan.sweep)
  print_route("Least waiting", plan.route)
  Console.print("  That saves {plan.waiting_saved()}, and goes {plan.extra_distance()} m farther.")

  // This picker's habit is to set out up the aisle, though the lower end is nearer.
  by_habit = linestops.least_waiting(stops, start, usual: :up)
  print_route("The picker's usual sweep", by_habit.sweep)
  Console.print("  Against that, least waiting saves {by_habit.waiting_saved()}.")

  on_time = linestops.meet_deadlines(stops, start) catch linestops.Impossible(_) {
    Console.print("No order meets the deadlines.")
    return
  }

  print_route("On time", on_time.route)

  // Now the truck for the tape leaves sooner, so that no order meets both deadlines.
  var hurried = copy stops
  hurried[0].deadline = 20
  compromise = linestops.fewest_late(hurried, start) catch linestops.GaveUp(_) {
    Console.print("The search gave up.")
    return
  }

  print_route("Fewest late, with the tape due at time 20", compromise.route)
}
