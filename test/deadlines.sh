#!/bin/sh
# Builds the programs in deadlines/ with optimization, and runs them one at a time. Each fails if
# a call misses its deadline. This runs in the package's folder.
set -eu

mkdir -p tmp
program=tmp/deadline
trap 'rm -f "$program"' EXIT

for name in pool reference wipe; do
  stet build "deadlines/$name.stet" -o "$program"
  "$program"
done

# That wipe had huge pages, if the system has them. With this little memory, it gets none.
echo 'Without huge pages:'
STET_MEMORY=2400M "$program"
