#!/bin/sh
# Releases the README's program that says `must not panic`, which makes both calls.
set -eu

package=$PWD
scratch=$(mktemp -d)
trap 'rm -rf "$scratch"' EXIT

stet new "$scratch/app" tool empty
cd "$scratch/app"
stet add "$package" ranking/variety
sed -n '/^must not panic$/,/^```$/p' "$package/README.md" | sed '$d' > src/main.stet

stet release > "$scratch/report" 2>&1 || { cat "$scratch/report"; exit 1; }

titles="Steel kettle
Copper kettle
Glass kettle"
test "$(out/main)" = "$titles
$titles"
