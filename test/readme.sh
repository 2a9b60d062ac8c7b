#!/bin/sh
# Runs the programs in README.md as they're written, in a project that has added this package.
set -eu
package=$PWD
game=$(mktemp -d)
trap 'rm -rf "$game"' EXIT
cd "$game"
head -n 1 "$package/package.stet" > package.stet
stet add "$package" game/visibility

# Takes a program's number, and the two lines that README.md says it prints.
check() {
  awk -v wanted="$1" '/^```/ { on = ($0 == "```stet" && ++seen == wanted); next } on' \
    "$package/README.md" > main.stet
  stet run main.stet > printed
  printf '%s\n' "$2" "$3" | diff - printed
  grep -qF "It prints \`$2\` and \`$3\`." "$package/README.md"
}

check 1 "draw 1 at level 0" "draw 2 at level 3"
check 2 "shadow of 1 at level 0" "shadow of 2 at level 3"
