#!/bin/sh
# Checks that an optimized build chooses a pool of 4K frames within one picture's time. This runs in
# the package's folder.
set -eu

mkdir -p tmp
program=tmp/pool_deadline
trap 'rm -f "$program"' EXIT

stet build bench/pool_deadline.stet -o "$program"
"$program"
