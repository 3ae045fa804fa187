#!/bin/sh
# Runs the examples in README.md, as they're written there. This runs in the package's folder.
set -eu

mkdir -p tmp
program=tmp/readme.stet
trap 'rm -f "$program"' EXIT

# Expects the example with the given number to succeed, and to print the given lines.
prints() {
  awk -v wanted="$1" '/^```/ { inside = $0 == "```stet" && ++seen == wanted; next } inside' README.md |
    sed 's|^import tv/|import |' > "$program"
  printed=$(stet run "$program")
  [ "$printed" = "$2" ] || { echo "example $1 printed: $printed"; exit 1; }
}

prints 1 '212 pages to go
148 pages to go
84 pages to go
20 pages to go'

prints 2 'transferring from 0 to 1
the page has been freed'

prints 3 '1 of 4 frames are ready
2 of 4 frames are ready
3 of 4 frames are ready
4 of 4 frames are ready'

prints 4 'the poster starts with 0'

prints 5 'the new frame starts with 20'
