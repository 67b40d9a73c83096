# Notes

## Open questions
SPEC.md is a brief, so these were decided here. The owner may want another answer.

1. **What happens to a record whose blank is spoiled?** "Exactly one numbered blank" is read as one
   *good* blank. The spoiled one stays in the register with the record's id and the reason, and the
   record may then be given another.
2. **Which checks must a record pass?** It needs an id that no other row has, every required entry,
   the script that each box asks for, real dates, and a width for every letter cluster. One bad
   record doesn't hold up the others.
3. **Shrink first, or abbreviate first?** An address is printed in full if it fits at any allowed
   size. Abbreviations come after that.
4. **May a word be split?** Only one that is wider than its box, between letter clusters, and only
   when nothing else fits. That includes names. No hyphen is added.
5. **Do blank numbers have a series, such as "KA 001234"?** They are taken to be plain numbers.

## Rules that must always hold
1. A name is never shortened: every letter of it is printed, in order.
2. A line never breaks inside a joined letter cluster.
3. Text stays inside its box, no smaller or narrower than the form allows. If it can't, all of it
   goes onto a continuation sheet.
4. A record has exactly one good blank once it is printed, and no blank is ever given out twice.
5. A record that fails its checks uses no blank.
6. Every blank that was received is accounted for, as unused, issued or spoiled. There is never an
   overlay that the register doesn't know of, even after a power cut.
7. Text lands on its box, whatever shift and skew the printer's test page showed.
