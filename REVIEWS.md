# Reviews

## 2027-01-09, at 02c49a3
One small bug was found, and it stops a command with a message. No shortened name, broken cluster,
blank given out twice or panic was seen. The examples below start from a copy of example/.

### What was tried
- 30,000 random entries, in boxes of many sizes with each `abbreviate` setting, against a separate
  model of fitting and abbreviating. Faulty values of the setting, and changing it after printing.
- Joined Bengali letters, odd spaces, edge dates, stray quotes, other encodings and repeated ids.
- 200 skewed printers: the corrected positions were within 0.01 mm.
- Misfeeds, with `spoil`, `confirm`, `print` and `sheets` in different orders.
- 60 rounds of three `print`s at once, with one killed: the overlays and the register agreed.
- Files cut short, an old register, links, piped records, and the register's CSV fed back in.
- A register of 200,000 blanks takes 1 s to list, and printing 50,000 more takes 5 s and 1.9 GB.
  With 5,000 abbreviations, `proof` of those 50,000 takes 70 s.
- Not tried: a browser, a Bengali font or a real printer.

### Bugs
1. **Some rows of empty cells stop the office.**
   - Input: add the line `,,` to the end of abbreviations.csv or widths.csv, and run `proof`.
   - Right answer: it's passed over, as `,` is. NOTES.md says "A row of empty cells below the header
     is passed over, in any CSV file", and the records file takes one of any length.
   - What happened: exit 2, with "a row has a different number of cells than the header". The line
     ` , ` also stops widths.csv, with "width: must be a whole number", though not abbreviations.csv.

### For the owner to decide
Each of these was seen. None breaks a stated rule, but each could hurt a user. Worst first.

1. **Should `sheets` refuse to drop a sheet that a printed certificate refers to?** Set
   `"abbreviate": false` on address_en, and print record 20262692501000102. Its certificate says "See
   continuation sheet". Set it to `true`, and run `sheets`. That replaces continuation.html with one
   that has no pages, and exits 0 with no warning. README.md gives this limit, but staff have to
   remember that the form has changed.
2. **Should a row be refused if it has text in a column with no name?** A row that ends
   `,Charpara,Savar`, with the address's quotes forgotten, is refused for having 9 cells. Add a comma
   to the header, as a spreadsheet would on saving that file, and the row gets a blank. It "fits as
   it is", and its address is just "Charpara".
3. **Should `confirm` warn of a continuation sheet whose blank was found clean?** Print records
   20262692501000101 and 20262692501000103 from blank 1, and confirm with `2,2,clean`. No page
   moved, so it doesn't say to run `sheets`. Blank 2 can then go to another child, while the batch
   still has the first child's sheet "for certificate no. 2".
4. **Should a pile be able to say what's on a spoiled blank?** Print five records on blanks 1 to 5.
   Blank 2 jams, later pages land one too high, and blank 5, which now has page 4, is smudged. Spoil
   2 and 5, and confirm with `3,4,2` and `6,6,5`. `spoil` says that the fifth record needs printing
   again, and `confirm` rightly says the fourth. But the register lists blank 5 under the fifth
   record for good. README.md doesn't say that such a blank should be spoiled after `confirm`.
5. **Is a name still a name outside a name's box?** With `Mohammad,Md.` approved, a long name in a
   `text` box with `"abbreviate": true` becomes "Md. Abdullah Al Mamun Talukder". So does one after
   "C/O" in an address. Both are reported as `abbreviated`.
6. **Should a word that has to be split start on the line before?** In address_en, `12
   Uttar-Charpara-Purbapara-Ashuganj-Bazar-Ashuganj-Brahmanbaria-Chattogram-Bangladesh` is continued,
   since "12" takes a line to itself. With a hyphen for the space, it's wider and fits at 11 pt.
7. **Should abbreviations.csv have to end with a line break?** If it's cut off at `District,D`, the
   address is printed with "D Brahmanbaria". README.md gives this limit only for the records.

These limits are ones that the owner has already accepted, and they still behave as written: a
records file cut off in its last cell, a rounded id, a renamed field, a confirmation that can't be
undone, a printer measured on other paper, and an old register that lacks no batch. That last one
has grown since `confirm` was added: after `3,3,clean` and `4,4,3` were confirmed, restoring the
earlier register.json let `print` give blank 4 to a second record.
