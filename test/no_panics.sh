#!/bin/sh
# Releases the README's program that says `must not panic`, which makes both calls.
set -eu

. test/helpers/app.sh

sed -n '/^must not panic$/,/^```$/p' "$package/README.md" | sed '$d' > src/main.stet

release

titles="Steel kettle
Copper kettle
Glass kettle"
test "$(out/main)" = "$titles
$titles"
