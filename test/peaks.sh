#!/bin/sh
# Checks that a scene whose ids are one unbroken run peaks within a quarter of what it does with the
# lowest ids. Each game gets its own process.
set -eu
work=$(mktemp -d)
trap 'rm -rf "$work"' EXIT
stet build measure/peak.stet -o "$work/peak"
status=0

# Takes the options that choose a run of ids, as one word, and then those for the rest of its game.
check() {
  ids=$1
  shift
  lowest=$("$work/peak" --first-id 0 --reuse-ids "$@")
  peak=$("$work/peak" $ids "$@")
  echo "$ids $*: $peak KB, which is $((100 * peak / lowest))% of $lowest KB"
  [ $((4 * peak)) -le $((5 * lowest)) ] || status=1
}

check "--first-id 3000000" --objects 1000000
check "--first-id 1000000000" --objects 1000000
check "--first-id 4294467296" --objects 1000000
check "--first-id 0" --objects 1000000 --replace 9000000 --regroup-every 150000

# Sets `drawn` to a number under this one, which is at most 2^32.
seed=1
draw() {
  seed=$(((seed * 48271) % 2147483647))
  drawn=$((seed * $1 / 2147483647))
}

# These runs have any size and start, count up or down, and may regroup often or never. If the
# world drifts, new objects can't fill the old ones' gaps.
for _ in $(seq 24); do
  draw 500000; objects=$((100000 + drawn))
  draw 4294967296; first=$drawn
  draw 2; step=$((drawn == 0 ? 1 : -1))
  draw $((3 * objects)); replaced=$drawn
  draw 4; period=$((objects * (1 << (2 * drawn)) / 8))
  draw 2; drift=0.0$((5 * drawn))
  check "--first-id $first --step $step" \
    --objects $objects --replace $replaced --regroup-every $period --drift $drift
done

exit $status
