# For a script to source. It moves into a new program that has added this package, as a user's would,
# and removes that program when the script ends.

package=$PWD
scratch=$(mktemp -d)
trap 'rm -rf "$scratch"' EXIT

stet new "$scratch/app" tool empty
cd "$scratch/app"
stet add "$package" ranking/variety

# Releases src/main.stet as out/main, and leaves what stet printed in $scratch/report.
release() {
  stet release > "$scratch/report" 2>&1 || { cat "$scratch/report"; exit 1; }
}
