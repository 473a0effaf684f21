#!/bin/sh
# Adds the package to a separate program, whose own function claims never to panic. A release of that
# program is only built if the claim is proved.
set -eu

package=$PWD
work=$(mktemp -d)
trap 'rm -rf "$work"' EXIT

stet new "$work/app" tool empty --quiet
cd "$work/app"
stet add "$package" me/linestops --quiet
cat > src/main.stet <<'END'
import me/linestops { Stop }

pub fn go(stops: [Stop], start: Int) -> Int {
  claim never panics

  plan = linestops.sweep(stops, start) catch _ { return 0 }
  plan.distance
}

fn main() { Console.print("{go([], Env.args().size)}") }
END

stet release
test "$(out/main)" = 0
