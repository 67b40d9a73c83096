#!/bin/sh
# Prints 5,000 records from two desks at once, then an entry of 100,000 words, and then
# confirms a pile that came out backward, and writes its sheets again.
set -eu
cp -R "$(dirname "$0")/../example" office

# Repeats the example's three good records under new ids, from the first id to the last.
records() {
  awk -v first="$1" -v last="$2" '
    NR == 1 { print; next }
    { sub(/^[0-9]+/, ""); rest[NR - 2] = $0 }
    END { for (id = first; id <= last; id++) printf "2026%013d%s\n", id, rest[id % 3] }
  ' office/records.csv
}

"$PROGRAM" receive office 1 999999999999999 > out
records 1 3000 > early.csv
records 2001 5000 > late.csv
"$PROGRAM" proof office early.csv > out
"$PROGRAM" print office early.csv --printer front-desk --first-blank 1 > early.out &
"$PROGRAM" print office late.csv --printer front-desk --first-blank 10001 > late.out
wait $!

"$PROGRAM" register office > register.csv 2> totals
grep -q ' 5000 issued, 0 spoiled' totals
[ "$(grep ',"issued",' register.csv | cut -d, -f4 | sort -u | wc -l)" -eq 5000 ]
[ "$(cat office/batches/*/overlays.html | grep -c '<svg')" -eq 5000 ]

words=$(yes Karim | head -n 100000 | tr '\n' ' ')
{ head -n 1 early.csv; echo "20260000000009999,1/1/2026,আলী,Ali,$words,,ঢাকা,Dhaka"; } > long.csv
"$PROGRAM" print office long.csv --printer front-desk --first-blank 20001 > out
[ "$(grep -o Karim office/batches/3/continuation.html | wc -l)" -eq 100000 ]

records 10001 15000 > backward.csv
"$PROGRAM" print office backward.csv --printer front-desk --first-blank 30001 > out
awk 'BEGIN {
  print "first,last,page"
  for (page = 1; page <= 5000; page++) print 35001 - page "," 35001 - page "," page
  print "35001,999999999999999,clean"
}' > pile.csv
"$PROGRAM" confirm office 4 --pile pile.csv > out
[ "$(grep -c ', not ' out)" -eq 5000 ]
"$PROGRAM" sheets office 4 backward.csv > out
grep -q '^20260000000010001: blank 35000$' out
"$PROGRAM" register office > register.csv 2> totals
[ "$(grep -c ',"corrected",' register.csv)" -eq 5000 ]

# Without its abbreviations, every third record's address would be continued.
echo full,short > office/abbreviations.csv
if "$PROGRAM" sheets office 4 backward.csv > out 2> err; then exit 1; fi
[ "$(grep -o 'would now have address_en' err | wc -l)" -eq 1666 ]
grep -q 'abbreviations have changed' err
