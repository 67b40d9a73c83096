# Notes

## Open questions
None.

## Rules that must always hold
1. A name is never shortened: every letter of it is printed, in order, whatever its box's
   `abbreviate` says.
2. A line never breaks inside a joined letter cluster.
3. Text stays inside its box, no smaller or narrower than the form allows. If it can't, all of it
   goes onto a continuation sheet.
4. Printing gives a record exactly one good blank, and it never has two, counting every batch. No
   blank is given out twice, unless a confirmation has found it clean. A spoiled one never changes:
   it stays in the register with the record's id, and the record may then have another.
5. A record that fails its checks uses no blank.
6. Every blank that was received is accounted for, as unused, issued, spoiled or withdrawn. There is
   never an overlay that the register doesn't know of, even after a power cut.
7. Text lands on its box, whatever shift and skew the printer's test page showed.
8. An issued or spoiled blank is never withdrawn, and no number leaves the stock without a lasting
   row in the register.
9. A register that an earlier version wrote still opens, and its records don't count as changed. Its
   batches are not confirmed, if that version had no `confirm`.
10. A confirmation is saved whole or not at all, even in a power cut, and no blank changes or loses
    its record without a lasting row in the register.
11. A batch's number is never used again, even if all of its blanks were found clean.
12. An entry that fits its box in full, with no word split, is never abbreviated.
13. A continuation sheet has its entries in full, whatever `abbreviate` says.
14. Changing `abbreviate` never makes a record that was printed count as changed.
15. A row with text after the last named column never reaches a certificate.
16. `sheets` never leaves out an entry that a good certificate says is continued, unless the batch is
    from an earlier version, which didn't save that.

## Other rules
- A record needs an id, every required entry, real dates and a width for every letter cluster. One
  that's refused doesn't hold up the others.
- Text after the last named column refuses that row of the records, or all of abbreviations.csv or
  widths.csv. Spaces alone, even no-break or zero-width ones, are neither text nor a column's name.
  Other columns that aren't used are ignored.
- A row is refused if any cell has both a line break and as many commas as separate the header's
  columns, or more, since two stray quotes have probably merged rows. One stray quote refuses the
  whole file.
- Any CSV file is refused as a whole if a cell of its header has both a line break and a comma. A
  line break alone is allowed.
- Text is condensed before it's shrunk. The largest size that fits wins, in steps of 0.5 pt, and is
  condensed no more than it needs. Lines are left-aligned, and centered from top to bottom.
- A word is split, between clusters and with no hyphen, only when nothing else fits. That includes
  names.
- In an address, in its box or on a continuation sheet, a comma ends a word even if no space follows.
  A break there isn't reported as a split word.
- `"abbreviate": null` makes the form faulty, like any other value but `true` or `false`. A name's
  box may say `true`, which has no effect.
- An entry is printed in full if it fits at any allowed size. If it's abbreviated, every approved
  abbreviation that saves room is used, even one that puts English letters in a Bengali box.
- Abbreviations match whole words, with exact case, from left to right and longest first. A visarga
  is part of its word, so উপজেলাঃ has to be listed apart from উপজেলা. A full stop isn't doubled after
  one that ends with its own.
- Continuation sheets are A4 at 12 pt, and each has its blank's number. Their heading and signature
  line are fixed, and in English.
- Entries, and the names of fields and columns, are put in Unicode's composed form (NFC), and runs of
  whitespace become one space.
- A row of empty cells below the header is passed over, in any CSV file.
- Ids ignore case and the script of their digits. Rows that share an id are all refused. The
  register and continuation sheets write an id in capitals and English digits, which need widths.
- An id that ends in `E+` and digits is refused, in either case. Without `id_digits`, any other text
  will do, so 0012 and 12 are two records. With it, English and Bengali digits may be mixed.
- A Bengali box refuses English letters, and an English box refuses Bengali letters and digits.
- A name or an address needs a letter, and a vowel sign alone isn't one. An optional one may be just
  `-`, which is printed. An optional date may be empty, but not `-`.
- A date is day, month and year, or year, month and day, with four digits in the year. It's printed
  as it was typed, unless its box has it abbreviated. It has to be from 1900 to today in Bangladesh
  (UTC+6), by the computer's clock.
- A record that has a good blank is passed over, or refused if its entries have changed since. Adding
  or removing a box that it fills counts as a change.
- A blank's number has up to 15 digits and no series, and leading zeros are dropped.
- Blanks are given out upward from `--first-blank`, which has to be unused. Used and spoiled ones
  are passed over. If there are too few for the batch, none is used.
- A blank counts as issued as soon as its overlay is written. The register's times are in UTC.
- If `print` is cut off after it saves the register, the next run says that there's nothing to print,
  and the pages are in batches/. Overlays and proofs that have been deleted can't be written again.
- A withdrawal is refused as a whole, at its lowest number that isn't in stock and unused. Withdrawn
  numbers are in no total, and count as never received. A spoil can't be undone.
- A pile's header is exactly `first,last,page`. Its numbers are plain English digits, `clean` is in
  small letters, and spaces around a cell are ignored. With no rows, it changes no blank.
- A pile is checked for faulty rows, then for blanks that can't be listed, and then for a record
  with two good blanks. Listing a blank as it already is changes nothing, and adds no `corrected`
  row.
- `confirm` also says that a record needs to be printed again if its blank was spoiled earlier,
  unless it has had another since.
- `sheets` names every record that's missing, faulty or changed. If no record needs a sheet, it
  writes a continuation.html with no pages.
- `sheets` also names every record on a good blank that would continue other fields than its page
  did, and then writes nothing. A field is continued if any of its boxes is, and their order doesn't
  matter. `print` doesn't count such a record as changed. An earlier version's batch isn't checked.
- `confirm` says to run `sheets` just when the pile changed a blank, even only to clean, and the
  batch was printed with a continuation sheet. For an earlier version's batch, it goes by whether
  continuation.html has pages now.
- In the register's CSV, a `'` goes before a cell that a spreadsheet might change or run, such as a
  long id.
- A register that lacks a batch in batches/ is refused, since it must be an old copy.
- A form is refused if boxes overlap, run off the paper, or have no room for their continuation note.
- A printer is refused if a cross is over 10 mm out, the crosses disagree by over 2 mm, or it can't
  reach all of a box. Its file doesn't say which paper it was measured on.
- It's also refused if the top or bottom pair of crosses differ in `x_mm`, or the left or right pair
  in `y_mm`, by over 2% more or less than was drawn. Exactly 2% passes, and is corrected.
- Paper is 100 to 2,000 mm a side, type 1 to 200 pt, line spacing 100 to 500%, and a cluster at most
  ten times the type size. Lengths have up to two decimal places, and sizes one.
