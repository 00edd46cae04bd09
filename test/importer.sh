#!/bin/sh
# Does what a new user does: adds the package to a program, and releases README.md's example.
set -eu
package=$PWD
work=$(mktemp -d)
trap 'rm -rf "$work"' EXIT

# Runs a command, which has to pass and find no fault with the package.
quietly() {
  if ! "$@" >"$work/log" 2>&1 || grep -Eq 'warning:|may not terminate' "$work/log"; then
    cat "$work/log"
    exit 1
  fi
}

quietly stet new "$work/app" tool empty
cd "$work/app"
quietly stet add "$package" you/rewind
sed -n '/^```stet$/,/^```$/p' "$package/README.md" | grep -v '^```' >src/main.stet
quietly stet release
out/main >"$work/printed"
printf '999999\n972006\n' | diff - "$work/printed"
