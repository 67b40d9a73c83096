#!/bin/sh
# Runs the built program, $PROGRAM, through a day's work on a copy of the example office.
set -eu
cp -R "$(dirname "$0")/../example" office

# Runs the program, saves what it prints in the files out and err, and checks its exit code.
expect_exit() {
  expected=$1
  shift
  code=0
  "$PROGRAM" "$@" > out 2> err || code=$?
  [ "$code" = "$expected" ] || { echo "$*: expected exit $expected, got $code: $(cat err)"; exit 1; }
}

expect_text() {
  grep -qF -- "$2" "$1" || { echo "expected '$2' in $1"; exit 1; }
}

expect_exit 0 test-page office --printer front-desk
expect_text office/test-page.html Corrected

expect_exit 0 receive office 5001 5100
expect_exit 1 proof office office/records.csv
expect_exit 1 print office office/records.csv --printer front-desk --first-blank 5001
expect_text office/batches/1/overlays.html 'লক্ষ্মী রানী দাস'
expect_exit 0 spoil office 5002 --reason 'কাগজ আটকে গেছে'
expect_exit 1 print office office/records.csv --printer front-desk --first-blank 5004
expect_exit 0 register office
expect_text out 'কাগজ আটকে গেছে'
expect_text err '100 received: 96 unused, 3 issued, 1 spoiled'

expect_exit 0 receive office 5101 999999999999999
expect_exit 2 withdraw office 5000 999999999999999 --reason 'ভুল নম্বর'
expect_exit 0 withdraw office 5091 999999999999999 --reason 'ভুল নম্বর'
expect_text out '90 received: 86 unused, 3 issued, 1 spoiled'
expect_exit 0 register office
expect_text out 'ভুল নম্বর'

# The third page of batch 1 came out on blank 5005, and 5003 has nothing on it.
printf 'first,last,page\n5005,5005,3\n5003,5003,clean\n' > pile.csv
cp office/records.csv records.csv
expect_exit 0 confirm office 1 --pile pile.csv
expect_text out '20262692501000103: blank 5005, not 5003'
rm -r office/batches/1
expect_exit 0 sheets office 1 records.csv
expect_text office/batches/1/continuation.html 'for certificate no. 5005'
expect_exit 0 batches office
expect_text out 'Batch 1, for front-desk: confirmed'

# A printer's name can't lead out of the printers folder.
expect_exit 2 test-page office --printer ../printers/front-desk
