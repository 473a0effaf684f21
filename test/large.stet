// Runs the largest and hardest lists through the calls, checks the answers, and prints how long
// each takes. Every scenario makes its own list, which has a million stops unless it says
// otherwise.
import linestops { Route, Stop }
import random

const count = 1_000_000

fn main() {
  try_scattered_stops()
  try_tie_in_waiting()
  try_turning_at_every_stop()
  try_usual_sweep()
  try_deadlines_that_least_waiting_meets()
  try_twenty_positions()
  try_all_different_positions()
  try_distant_deadlines()
  try_one_deadline()
}

fn try_scattered_stops() {
  stops = scattered_stops()
  swept = timed("sweep", () => linestops.sweep(stops, 0))
  least = timed("least waiting", () => linestops.least_waiting(stops, 0).route)
  if least.waiting >= swept.waiting { panic("least waiting didn't beat the sweep") }
}

// Only two stops are in a hurry, so it waits the same whichever end it goes to after them.
fn try_tie_in_waiting() {
  var stops: List<Stop> = [Stop { position: -1 }, Stop { position: 5 }]
  for n in 3..=count {
    stops.push(Stop { position: if n % 2 == 0 { n } else { -2 * n }, weight: 0 })
  }

  shuffle(edit stops)
  tied = timed("least waiting in a tie", () => linestops.least_waiting(stops, 0).route)
  if tied.waiting != 8 or tied.turns != [-1, count] { panic("the tie didn't go the shorter way") }
}

// These deadlines force a turn at every stop but the last.
fn try_turning_at_every_stop() {
  var stops = List<Stop>()
  for n in 1..=count {
    stops.push(Stop { position: alternating(n), deadline: n * n })
  }

  shuffle(edit stops)
  on_time = timed("deadlines", () => linestops.meet_deadlines(stops, 0).route)
  if on_time.turns.size != count - 1 or not on_time.late().is_empty() {
    panic("the deadlines weren't met by turning at each stop")
  }
}

// The two sweeps tie, and only the one that sets out down meets the deadline.
fn try_usual_sweep() {
  half = count / 2
  var stops = List.filled_by(count, index => Stop {
    position: if index < half { -1 - index } else { 1 + index - half },
  })

  stops[0].deadline = 1
  shuffle(edit stops)
  least = timed("least waiting, told up", () => linestops.least_waiting(stops, 0, :up).route)
  if least.turns != [half] { panic("the tie didn't go to the usual sweep") }

  on_time = timed("deadlines, told up", () => linestops.meet_deadlines(stops, 0, :up).route)
  if on_time.turns != [-half] { panic("the deadline call kept a sweep that's late") }

  fewest = timed("fewest late, told up", () => linestops.fewest_late(stops, 0, 0, :up).route)
  if fewest.turns != [-half] { panic("fewest late kept a sweep that's late") }
}

// The least-waiting route meets each of these deadlines with no time to spare.
fn try_deadlines_that_least_waiting_meets() {
  var stops = scattered_stops()
  least = linestops.least_waiting(stops, 0).route
  for visit in least.visits { stops[visit.index].deadline = visit.arrival }
  on_time = timed("fewest late, with none late", () => linestops.fewest_late(stops, 0, 0).route)
  if on_time.waiting != least.waiting { panic("fewest late waited more than it had to") }
}

// Each position is twice as far out as the one before, and its stops weigh half as much.
fn try_twenty_positions() {
  var rng = random.new(1)
  stops = List.filled_by(count, _ => {
    scale = rng.below(20)
    Stop {
      position: if scale % 2 == 0 { 1000 << scale } else { -(1000 << scale) },
      weight: 1 << (20 - scale),
      deadline: rng.below(5000 << scale),
    }
  })

  fewest = timed("fewest late at 20 positions", () => linestops.fewest_late(stops, 0).route)
  if fewest.late().size >= linestops.least_waiting(stops, 0).route.late().size {
    panic("fewest late didn't save any deadline")
  }
}

fn try_all_different_positions() {
  var rng = random.new(1)
  stops = List.filled_by(count, index => Stop {
    position: index - count / 2,
    deadline: rng.below(2 * count),
  })

  expect_giving_up("a million different positions", stops)
}

// This is the slowest kind of list that's known. Every partial route searches a different long list
// of deadlines, and those don't all fit in the processor's cache.
fn try_distant_deadlines() {
  var stops = List.filled_by(count, index => Stop {
    position: alternating(1 + index % 12_000),
    weight: 0,
    deadline: (1 << 40) + index,
  })

  (stops[0].deadline, stops[1].deadline) = (1, 2)
  expect_giving_up("crowded positions with distant deadlines", stops)
}

// This has only 9,000 stops. The upward sweep is the best route, but it takes the whole search to
// show that.
fn try_one_deadline() {
  var stops = List.filled_by(9000, index => Stop { position: alternating(1 + index) })
  stops[1].deadline = 2
  expect_giving_up("9,000 stops with one deadline", stops)
  if linestops.fewest_late(stops[..8000], 0).route != linestops.sweep(stops[..8000], 0, :up) {
    panic("the first 8,000 of those stops weren't swept upward")
  }
}

// Heavy stops cluster near the start, so that it pays to turn many times.
fn scattered_stops() -> List<Stop> {
  var rng = random.new(1)
  List.filled_by(count, _ => {
    scale = 10 + rng.below(20)
    Stop {
      position: (rng.below(2) * 2 - 1) * rng.below(2 << scale),
      weight: rng.below(3.pow(30 - scale)),
    }
  })
}

fn alternating(distance: Int) -> Int {
  if distance % 2 == 0 { distance } else { -distance }
}

fn shuffle(edit stops: List<Stop>) {
  var rng = random.new(1)
  rng.shuffle(edit stops)
}

fn timed<E>(name: Str, work: fn() -> Route fails E) -> Route fails E {
  began = Clock.monotonic()
  route = work()
  Console.print("{name}: {route.turns.size} turns, in {Clock.monotonic() - began}")
  if route.visits.size != count { panic("{name} didn't serve every stop") }
  route
}

fn expect_giving_up(name: Str, stops: [Stop]) {
  began = Clock.monotonic()
  _ = linestops.fewest_late(stops, 0) catch linestops.GaveUp(_) {
    Console.print("fewest late gave up on {name} in {Clock.monotonic() - began}")
    return
  }

  panic("{name} didn't reach the default limit")
}
