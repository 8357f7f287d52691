#!/bin/sh
# Checks that each command in README.md's console blocks prints what's shown there. It runs in an
# empty folder, with the built program as $PROGRAM.
set -eu
project=$(dirname "$0")/..
mkdir tmp examples
ln -s "$PROGRAM" tmp/main
cp "$project"/examples/*.txt examples

awk '/^```/ { is_shown = ($0 == "```console"); next } is_shown' "$project/README.md" > shown
[ -s shown ]

# One of the examples is a refusal. run.sh checks the exit codes.
sed -n 's/^\$ //p' shown | while read -r command; do
  echo "\$ $command"
  $command 2>&1 || true
done > printed
diff shown printed
