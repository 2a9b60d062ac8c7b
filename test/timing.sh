#!/bin/sh
# Runs the checks that measure time. A .stet script would get a build that isn't optimized.
set -eu
work=$(mktemp -d)
trap 'rm -rf "$work"' EXIT
for check in pauses plain_speed; do
  stet build "measure/$check.stet" -o "$work/$check"
  "$work/$check"
done
