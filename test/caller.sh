#!/bin/sh
# Adds the package to a separate program, which makes every call that the package offers and claims
# never to panic. Its release is only built if that's proved again there, for every input.
set -eu

package=$PWD
work=$(mktemp -d)
trap 'rm -rf "$work"' EXIT

stet new "$work/app" tool empty --quiet
cd "$work/app"
stet add "$package" me/linestops --quiet
cat > src/main.stet <<'END'
import me/linestops { Direction, Effort, Stop }

pub fn go(stops: [Stop], start: Int) -> Int {
  claim never panics

  plan = linestops.sweep(stops, start) catch _ { return 0 }
  plan.distance
}

pub fn swept(stops: [Stop], start: Int, first: Direction?) -> (List<Size>, Int) {
  claim never panics

  route = linestops.sweep(stops, start, first) catch _ { return ([], 0) }
  (route.order(), route.late().size)
}

pub fn least(stops: [Stop], start: Int, usual: Direction?) -> (i128, Int) {
  claim never panics

  plan = linestops.least_waiting(stops, start, usual) catch _ { return (0, 0) }
  (plan.waiting_saved(), plan.extra_distance())
}

pub fn on_time(stops: [Stop], start: Int, usual: Direction?) -> (i128, Int) {
  claim never panics

  plan = linestops.meet_deadlines(stops, start, usual) catch _ { return (0, 0) }
  (plan.waiting_saved(), plan.extra_distance())
}

// This is README.md's example of relying on the calls not to panic.
pub fn compare(stops: [Stop], start: Int) -> (i128, Int)? {
  claim never panics

  plan = linestops.fewest_late(stops, start) catch _ { return none }
  (plan.waiting_saved(), plan.extra_distance())
}

pub fn limited(stops: [Stop], start: Int, limit: Effort, usual: Direction?) -> (i128, Int) {
  claim never panics

  plan = linestops.fewest_late(stops, start, limit, usual) catch _ { return (0, 0) }
  (plan.waiting_saved(), plan.extra_distance())
}

fn main() {
  start = Env.args().size
  stops = [
    Stop { position: -20 },
    Stop { position: -2, weight: 10 },
    Stop { position: 3, weight: 10 },
    Stop { position: 40, deadline: 50 },
  ]

  Console.print("{go(stops, start)} {swept(stops, start, :up)}")
  Console.print("{least(stops, start, none)} {on_time(stops, start, :up)}")
  Console.print("{compare(stops, start) else (0, 0)} {limited(stops, start, 1000, :up)}")
}
END

stet release
out/main > printed
diff - printed <<'END'
80 ([2, 3, 1, 0], 0)
(340, 10) (0, 0)
(312, 24) (752, 4)
END
