#!/bin/sh
# Runs each example in README.md as it's shown, and checks that it prints what's shown.
set -eu

project=$(dirname "$0")/..
mkdir tmp
ln -s "$PROGRAM" tmp/main
cp -R "$project/examples" .

awk '/^\$ / { is_example = 1 } /^```/ { is_example = 0 } is_example' "$project/README.md" > shown
[ -s shown ]
sed -n 's/^\$ //p' shown | while read -r command; do
  echo "\$ $command"
  sh -c "$command"
done > printed
diff shown printed

# README.md gives this exit code for output that can't be written.
code=0
tmp/main examples/plate.json >&- 2> err || code=$?
[ "$code" = 101 ]
