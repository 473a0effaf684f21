#!/bin/sh
# Publishes the package into an empty folder, and relies on its claims from a program that trusts it.
# Run it from the package's top, as `sh slow/publish.sh`. It takes a minute or two, since every claim
# is proved again for importers.
set -eu

work=$(mktemp -d)
trap 'rm -rf "$work"' EXIT

# Publishing leaves a package.proved in the package's folder, so it's done on a copy.
cp -R . "$work/linestops"
cd "$work/linestops"
mkdir "$work/published"
stet publish "$work/published" 1.0 > "$work/report" 2>&1 || { cat "$work/report"; exit 1; }
cat "$work/report"
grep 'Programs that trust linestops will assume its claims' "$work/report"
if grep -E 'malformed-claim|will have to prove' "$work/report"; then exit 1; fi

stet new "$work/app" tool empty --quiet
cd "$work/app"
stet add "$work"/published/*.tar me/linestops --quiet
sed 's/^package .*/& trusted/' package.stet > trusting
mv trusting package.stet
cat > src/main.stet <<'END'
import me/linestops { Stop }

pub fn extra_distance(stops: [Stop], start: Int) -> Int {
  claim result >= 0

  plan = linestops.least_waiting(stops, start) catch _ { return 0 }
  plan.extra_distance()
}

pub fn late_count(stops: [Stop], start: Int) -> Int {
  claim result == 0

  plan = linestops.meet_deadlines(stops, start) catch _ { return 0 }
  plan.route.late().size
}

fn main() {
  start = Env.args().size
  Console.print("{extra_distance([], start)} {late_count([], start)}")
}
END

stet prove > "$work/report" 2>&1 || { cat "$work/report"; exit 1; }
cat "$work/report"
grep "the claims of me/linestops, on their authors' word" "$work/report"
