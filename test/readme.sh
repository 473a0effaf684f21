#!/bin/sh
# Follows README.md's first program from an empty folder, and expects it to print what's shown there.
set -eu

package=$PWD
work=$(mktemp -d)
trap 'rm -rf "$work"' EXIT

# Prints README.md's first block of code in the given language.
block() {
  awk -v fence="\`\`\`$1" 'inside && /^```/ { exit } inside { print } $0 == fence { inside = 1 }' \
    "$package/README.md"
}

mkdir "$work/app"
cd "$work/app"
block sh | sed 's/PACKAGE/"$1"/' > "$work/setup.sh"
sh -e "$work/setup.sh" "$package"
block stet > src/main.stet
stet run > "$work/printed"
block text | diff - "$work/printed"
