# Notes

## Open questions
None.

## Rules that must always hold
1. A name is never shortened: every letter of it is printed, in order, whatever its box's
   `abbreviate` says.
2. A line never breaks inside a joined letter cluster.
3. Text stays inside its box, no smaller or narrower than the form allows. If it can't, all of it
   goes onto a continuation sheet, unabbreviated.
4. An entry that fits its box in full, with no word split, is never abbreviated.
5. Text lands on its box, whatever shift and skew the printer's test page showed.
6. Printing gives a record exactly one good blank, and it never has two, counting every batch. No
   blank is given out twice, unless a confirmation has found it clean. A spoiled one never changes:
   it stays in the register with the record's id, and the record may then have another.
7. A record that fails its checks uses no blank.
8. A row with text after the last named column never reaches a certificate. In the records that row
   is refused, and in abbreviations.csv or widths.csv the whole file is. Spaces alone, even no-break
   or zero-width ones, are neither text nor a column's name. Other unused columns are ignored.
9. Every blank that was received is accounted for, as unused, issued, spoiled or withdrawn, and an
   issued or spoiled one is never withdrawn. No number leaves the stock, and no blank changes or
   loses its record, without a lasting row in the register.
10. Even after a power cut, there is never an overlay that the register doesn't know of, and a
    confirmation is saved whole or not at all.
11. A batch's number is never used again, even if all of its blanks were found clean.
12. `sheets` never leaves out an entry that a good certificate says is continued, unless the batch is
    from an earlier version, which didn't save that. It writes nothing, and names every record on a
    good blank that's missing, faulty or changed, or that would continue other fields than its page
    did. A field is continued if any of its boxes is, in whatever order.
13. A register that an earlier version wrote still opens, and its records don't count as changed. Its
    batches are not confirmed, if that version had no `confirm`.

## Other rules

### The form and the printers
- A form is refused if boxes overlap, run off the paper or have no room for their continuation note,
  or if two boxes show one field with different kinds.
- Paper is 100 to 2,000 mm a side, type 1 to 200 pt, line spacing 100 to 500%, and a cluster at most
  ten times the type size. Lengths have up to two decimal places, and sizes one.
- A printer is refused if a cross is over 10 mm out, the crosses disagree by over 2 mm, or it can't
  reach all of a box. The limit of 2% is on the difference in `x_mm` between the top or the bottom
  pair of crosses, and in `y_mm` between the left or the right pair.

### CSV files
- A row of empty cells below the header is passed over, and so is a row of spaces. But either stops
  abbreviations.csv or widths.csv if its length isn't the header's, and a row of spaces, such as
  ` , `, always stops widths.csv.
- One stray quote refuses the whole file, and two have probably merged rows. So any file is refused
  if a cell of its header has both a line break and a comma. A record is refused if a cell has both a
  line break and at least as many commas as separate the header's columns. A line break alone is
  allowed.
- A pile's header is exactly `first,last,page`. Its numbers are plain English digits, `clean` is in
  small letters, and spaces around a cell are ignored.
- In the register's CSV, a `'` goes before any cell that a spreadsheet might run, and before an id or
  a blank's number that it might change, such as a long one. None goes before a reason or a printer's
  name such as `3/12`, `01` or a long number. Times are in UTC.

### Records
- Entries, and the names of fields and columns, are put in Unicode's composed form (NFC), and runs of
  whitespace become one space.
- Ids ignore case and the script of their digits. The register and continuation sheets write an id
  in capitals and English digits, which need widths.
- An id that ends in `E+` and digits is refused, in either case. Without `id_digits`, any other text
  will do, so 0012 and 12 are two records. With it, English and Bengali digits may be mixed.
- A Bengali box refuses English letters, and an English box refuses Bengali letters and digits.
- A vowel sign alone doesn't count as the letter that a name or an address needs. An optional one
  that's just `-` is printed so. An optional date may be empty, but not `-`.
- A date is day, month and year, or year, month and day, with four digits in the year. It has to be
  a real one, from 1900 to today in Bangladesh (UTC+6), by the computer's clock. It's printed as it
  was typed, unless its box has it abbreviated.
- `print` refuses a record that has a good blank if its entries have changed since. Adding or
  removing a field that it fills counts as a change. Adding or removing a second box for the same
  field doesn't, and nor does a change in how an entry fits.

### Fitting
- Text is condensed before it's shrunk. The largest size that fits wins, in steps of 0.5 pt, and is
  condensed no more than it needs. Lines are left-aligned, and centered from top to bottom.
- A word that has to be split, even in a name, gets no hyphen. A break after an address's comma, in
  its box or on a continuation sheet, isn't a split word.
- If an entry is abbreviated, every approved abbreviation that saves room is used, even one that puts
  English letters in a Bengali box. They match whole words, with exact case, from left to right and
  longest first. A visarga is part of its word, so উপজেলাঃ has to be listed apart from উপজেলা.
- Continuation sheets are A4 at 12 pt. Their heading and signature line are fixed, and in English.

### Blanks and batches
- A blank's number has up to 15 digits and no series, and leading zeros are dropped.
- A blank counts as issued as soon as its overlay is written. If there are too few for a batch, none
  is used.
- Overlays and proofs that have been deleted can't be written again.
- Withdrawn numbers are in no total, and count as never received. A spoil can't be undone.
- A register that lacks a batch in batches/ is refused, since it must be an old copy.
- A pile is checked for faulty rows, then for blanks that can't be listed, and then for a record
  with two good blanks. It may have no rows, or list a blank as it already is, which changes nothing.
- `confirm` also says that a record needs to be printed again if its blank was spoiled earlier,
  unless it has had another since.
- A blank that was found clean counts as changed, when `confirm` decides whether to advise `sheets`.
- If no record needs a sheet, `sheets` writes a continuation.html with no pages.
