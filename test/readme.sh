#!/bin/sh
# Runs each command that README.md shows after a $, in order, and compares what it prints.
set -eu

project=$(dirname "$0")/..
cp -R "$project/examples" examples
mkdir tmp
ln -s "$PROGRAM" tmp/main

# A transcript is an indented block that starts with a command. Blank lines aren't compared.
awk '/^    \$ / { inside = 1 } /^[^ ]/ { inside = 0 } inside && NF { print substr($0, 5) }' \
  "$project/README.md" > shown
grep '^\$ ' shown > commands

while IFS= read -r line; do
  printf '%s\n' "$line"
  sh -c "${line#??}" < /dev/null 2>&1 || echo "exit code $?"
done < commands | grep . > printed

diff shown printed
