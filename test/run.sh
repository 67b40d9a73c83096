#!/bin/sh
# Runs the built program, $PROGRAM, on a copy of the example office.
set -eu
cp -R "$(dirname "$0")/../example" office

"$PROGRAM" test-page office --printer front-desk
grep -q Corrected office/test-page.html
