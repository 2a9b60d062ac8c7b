#!/bin/sh
# Checks that a scene whose ids are one unbroken run peaks within a quarter of what it does with the
# lowest ids. Each game gets its own process.
set -eu
work=$(mktemp -d)
trap 'rm -rf "$work"' EXIT
stet build demo/peak.stet -o "$work/peak"
status=0

# Takes demo/peak.stet's OBJECTS, FIRST_ID, STEP, REPLACED, REGROUP_EVERY and DRIFT.
check() {
  lowest=$("$work/peak" "$1" 0 1 "$4" "$5" "$6" reused)
  peak=$("$work/peak" "$@" fresh)
  echo "$*: $peak KB, which is $((100 * peak / lowest))% of $lowest KB"
  [ $((4 * peak)) -le $((5 * lowest)) ] || status=1
}

check 1000000 3000000 1 0 1 0
check 1000000 1000000000 1 0 1 0
check 1000000 4294467296 1 0 1 0
check 1000000 0 1 9000000 150000 0

# Sets `drawn` to a number under this one, which is at most 2^32.
seed=1
draw() {
  seed=$(((seed * 48271) % 2147483647))
  drawn=$((seed * $1 / 2147483647))
}

# These runs have any size and start, count up or down, and may regroup often or never.
for _ in $(seq 24); do
  draw 500000; objects=$((100000 + drawn))
  draw 4294967296; first=$drawn
  draw 2; step=$((drawn == 0 ? 1 : 4294967295))
  draw $((3 * objects)); replaced=$drawn
  draw 4; period=$((objects * (1 << (2 * drawn)) / 8))
  draw 2; drift=0.0$((5 * drawn))
  check $objects $first $step $replaced $period $drift
done

exit $status
