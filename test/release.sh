#!/bin/sh
# Releases programs from a new project that gets this package by `stet add`. A release there has to
# prove the package's indexes again, with less to go on than it has here.
set -eu

package=$PWD
work=$(mktemp -d)
trap 'rm -rf "$work"' EXIT
mkdir "$work/programs" "$work/project"

# Each of README.md's examples is a whole program.
awk -v folder="$work/programs" '
  /^```/ { file = ($0 == "```stet") ? folder "/example" ++count ".stet" : ""; next }
  file { print > file }
' README.md

cd "$work/project"
stet new . tool empty > /dev/null
stet add "$package" net/pathsize

for program in "$work"/programs/*.stet; do
  echo "Releasing $(basename "$program")"
  cp "$program" src/main.stet
  stet build
  stet release
  tmp/main > "$work/built"
  out/main > "$work/released"
  test -s "$work/built"
  diff "$work/built" "$work/released"
done
