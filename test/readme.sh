#!/bin/sh
# Runs the README's examples in order, and checks that each prints just what's shown.
set -eu
top=$(dirname "$0")/..
cp -R "$top/example" example
mkdir tmp
ln -s "$PROGRAM" tmp/main

# An example is an indented block that begins with "$ ".
awk '!/^    / { inside = 0 } /^    \$ / { inside = 1 } inside { print substr($0, 5) }' \
  "$top/README.md" > shown
grep -q '^\$ tmp/main sheets ' shown

# The example's faulty record makes some of them exit with 1.
sed -n 's/^\$ //p' shown | while IFS= read -r command; do
  printf '$ %s\n' "$command"
  sh -c "$command" 2>&1 < /dev/null || [ $? = 1 ]
done > printed

diff shown printed
