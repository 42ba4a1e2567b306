#!/bin/sh
# Runs each command that the README shows, and expects just the output that's shown under it.
set -eu

project=$(dirname "$0")/..
cp -R "$project/examples" .
mkdir tmp
ln -s "$PROGRAM" tmp/main

sed -n '/^```console$/,/^```$/p' "$project/README.md" | grep -v '^```' > shown
grep -q '^\$ tmp/main check ' shown

# A release that isn't allowed makes the exit code 1. The README doesn't show exit codes.
sed -n 's/^\$ //p' shown | while read -r command; do
  echo "\$ $command"
  sh -c "$command" 2>&1 || true
done > printed
diff shown printed
