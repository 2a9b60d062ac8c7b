#!/bin/sh
# Checks that a scene whose ids are one unbroken run peaks within a quarter of what it does with the
# lowest ids. Each game gets its own process.
set -eu
work=$(mktemp -d)
trap 'rm -rf "$work"' EXIT
stet build demo/peak.stet -o "$work/peak"
status=0

# Takes demo/peak.stet's OBJECTS, FIRST_ID, STEP, REPLACED and REGROUP_EVERY.
check() {
  lowest=$("$work/peak" "$1" 0 1 "$4" "$5" reused)
  peak=$("$work/peak" "$@" fresh)
  echo "$*: $peak KB, which is $((100 * peak / lowest))% of $lowest KB"
  [ $((4 * peak)) -le $((5 * lowest)) ] || status=1
}

check 1000000 3000000 1 0 1
check 1000000 1000000000 1 0 1
check 1000000 4294467296 1 0 1
check 1000000 0 1 9000000 150000
exit $status
