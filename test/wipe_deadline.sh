#!/bin/sh
# Checks that an optimized build wipes and releases a 4K frame within one picture's time, and takes
# no memory to do it. This runs in the package's folder.
set -eu

mkdir -p tmp
program=tmp/wipe_deadline
trap 'rm -f "$program"' EXIT

stet build bench/wipe_deadline.stet -o "$program"

echo 'Without huge pages:'
STET_MEMORY=2400M "$program"

echo 'With huge pages, if the system has them:'
"$program"
