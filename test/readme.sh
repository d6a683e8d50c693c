#!/bin/sh
# Runs the README's first example, and compares what it prints with the output that's shown there.
set -eu

. test/helpers/app.sh

first_block() {
  sed -n "/^\`\`\`$1\$/,\$p" "$package/README.md" | sed '1d; /^```$/,$d'
}

first_block stet > src/main.stet
first_block text > "$scratch/shown"
release

out/main > "$scratch/printed"
diff "$scratch/shown" "$scratch/printed"
