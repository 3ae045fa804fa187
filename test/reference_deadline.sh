#!/bin/sh
# Checks that an optimized build writes one 4K frame from another, and reaches both at next to no
# cost. This runs in the package's folder.
set -eu

mkdir -p tmp
program=tmp/reference_deadline
trap 'rm -f "$program"' EXIT

stet build bench/reference_deadline.stet -o "$program"
"$program"
