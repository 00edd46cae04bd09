#!/bin/sh
# Does what a new user does: follows README.md from an empty folder, and releases its examples.
set -eu
package=$PWD
work=$(mktemp -d)
trap 'rm -rf "$work"' EXIT

# Runs a command, which has to pass and find no fault with the package.
quietly() {
  if ! "$@" >"$work/log" 2>&1 || grep -Eq 'warning:|may not terminate' "$work/log"; then
    cat "$work/log"
    exit 1
  fi
}

# Prints README.md's block number $2 of those in the language $1.
block() {
  awk -v fence="\`\`\`$1" -v wanted="$2" \
    '/^```/ { inside = $0 == fence && ++seen == wanted; next } inside' "$package/README.md"
}

mkdir "$work/app"
cd "$work/app"
quietly env package="$package" sh -ec "$(block sh 1 | sed 's|PATH/TO/REWIND|"$package"|')"
block stet 1 >src/main.stet
sh -ec "$(block sh 2)" >"$work/printed"
block text 1 | diff - "$work/printed"

# Releases example number $1, which has to print the other arguments, each on a line.
example() {
  block stet "$1" >src/main.stet
  shift
  quietly stet release
  out/main >"$work/printed"
  printf '%s\n' "$@" | diff - "$work/printed"
}

example 1 999999 972006
example 2 12000 12000 6000 4000
