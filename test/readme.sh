#!/bin/sh
# Runs each of README.md's examples as a user would, and compares what it prints with the block of
# text that follows it.
set -eu

package=$PWD
work=$(mktemp -d)
trap 'rm -rf "$work"' EXIT
awk -v folder="$work" '
  $0 == "```stet" { file = folder "/example" ++count ".stet"; next }
  $0 == "```text" { file = folder "/example" count ".out"; next }
  /^```/ { file = ""; next }
  file { print > file }
' README.md

mkdir "$work/project"
cd "$work/project"
stet new . tool empty > /dev/null
stet add "$package" net/pathsize

for example in "$work"/example*.stet; do
  echo "Running $(basename "$example")"
  cp "$example" src/main.stet
  stet run src/main.stet > "$work/printed"
  diff "${example%.stet}.out" "$work/printed"
done
