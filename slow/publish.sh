#!/bin/sh
# Publishes the package into an empty folder. Run it from the package's top, as `sh slow/publish.sh`.
# It takes a minute or two, since every claim is proved again for importers.
set -eu

work=$(mktemp -d)
trap 'rm -rf "$work"' EXIT

mkdir "$work/published"
stet publish "$work/published" linestops 1.0 > "$work/report" 2>&1 || { cat "$work/report"; exit 1; }
if grep -E 'malformed-claim|will have to prove' "$work/report"; then exit 1; fi
