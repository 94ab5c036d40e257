#!/bin/sh
# Releases each of README.md's examples, as a user would. Run it from the project's top.
set -eu

examples=$(mktemp -d)
trap 'rm -rf "$examples"' EXIT
awk -v folder="$examples" '
  /^```/ { file = ($0 == "```stet") ? folder "/example" ++count ".stet" : ""; next }
  file { print > file }
' README.md

test/release.sh "$examples"/*.stet
