#!/bin/sh
# Runs the examples in README.md, as they're written there, and expects each to print what's shown
# below it. This runs in the package's folder.
set -eu

mkdir -p tmp
program=tmp/readme.stet
trap 'rm -f "$program"' EXIT

# Prints the block of the given language that has the given number.
block() {
  awk -v fence='```'"$1" -v wanted="$2" \
    '/^```/ { inside = $0 == fence && ++seen == wanted; next } inside' README.md
}

examples=$(grep -c '^```stet$' README.md)
for number in $(seq "$examples"); do
  block stet "$number" | sed 's|^import tv/|import |' > "$program"
  printed=$(stet run "$program")
  [ "$printed" = "$(block text "$number")" ] || { echo "example $number printed: $printed"; exit 1; }
done
