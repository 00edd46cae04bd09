#!/bin/sh
# Does what a new user does: adds the package to a program, and releases README.md's examples.
set -eu
package=$PWD
work=$(mktemp -d)
trap 'rm -rf "$work"' EXIT

# Runs a command, which has to pass and find no fault with the package.
quietly() {
  if ! "$@" >"$work/log" 2>&1 || grep -Eq 'warning:|may not terminate' "$work/log"; then
    cat "$work/log"
    exit 1
  fi
}

quietly stet new "$work/app" tool empty
cd "$work/app"
quietly stet add "$package" you/rewind

# Releases example number $1, which has to print the other arguments, each on a line.
example() {
  awk -v wanted="$1" '/^```/ { inside = /stet/ && ++seen == wanted; next } inside' \
    "$package/README.md" >src/main.stet
  shift
  quietly stet release
  out/main >"$work/printed"
  printf '%s\n' "$@" | diff - "$work/printed"
}

example 1 999999 972006
example 2 12000 12000 6000 4000
