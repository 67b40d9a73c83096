# Reviews

## 2027-01-09, at 02c49a3
One small bug was found, and it stops a command with a message. No shortened name, broken cluster,
blank given out twice or panic was seen. The examples below start from a copy of example/.

### What was tried
- 30,000 random entries, in boxes of many sizes with each `abbreviate` setting, against a separate
  model of fitting and abbreviating. Faulty values of the setting, and changing it after printing.
- Joined Bengali letters, odd spaces, edge dates, stray quotes, other encodings and repeated ids.
- 200 skewed printers: the corrected positions were within 0.01 mm.
- Misfeeds, with `spoil`, `confirm`, `print` and `sheets` in different orders.
- 60 rounds of three `print`s at once, with one killed: the overlays and the register agreed.
- Files cut short, an old register, links, piped records, and the register's CSV fed back in.
- A register of 200,000 blanks takes 1 s to list, and printing 50,000 more takes 5 s and 1.9 GB.
  With 5,000 abbreviations, `proof` of those 50,000 takes 70 s.
- Not tried: a browser, a Bengali font or a real printer.

### Bugs
1. **Some rows of empty cells stop the office.**
   - Input: add the line `,,` to the end of abbreviations.csv or widths.csv, and run `proof`.
   - Right answer: it's passed over, as `,` is. NOTES.md says "A row of empty cells below the header
     is passed over, in any CSV file", and the records file takes one of any length.
   - What happened: exit 2, with "a row has a different number of cells than the header". The line
     ` , ` also stops widths.csv, with "width: must be a whole number", though not abbreviations.csv.

### For the owner to decide
Each of these was seen. None breaks a stated rule, but each could hurt a user. Worst first.

1. **Should `sheets` refuse to drop a sheet that a printed certificate refers to?** Set
   `"abbreviate": false` on address_en, and print record 20262692501000102. Its certificate says "See
   continuation sheet". Set it to `true`, and run `sheets`. That replaces continuation.html with one
   that has no pages, and exits 0 with no warning. README.md gives this limit, but staff have to
   remember that the form has changed.
2. **Should a row be refused if it has text in a column with no name?** A row that ends
   `,Charpara,Savar`, with the address's quotes forgotten, is refused for having 9 cells. Add a comma
   to the header, as a spreadsheet would on saving that file, and the row gets a blank. It "fits as
   it is", and its address is just "Charpara".
3. **Should `confirm` warn of a continuation sheet whose blank was found clean?** Print records
   20262692501000101 and 20262692501000103 from blank 1, and confirm with `2,2,clean`. No page
   moved, so it doesn't say to run `sheets`. Blank 2 can then go to another child, while the batch
   still has the first child's sheet "for certificate no. 2".
4. **Should a pile be able to say what's on a spoiled blank?** Print five records on blanks 1 to 5.
   Blank 2 jams, later pages land one too high, and blank 5, which now has page 4, is smudged. Spoil
   2 and 5, and confirm with `3,4,2` and `6,6,5`. `spoil` says that the fifth record needs printing
   again, and `confirm` rightly says the fourth. But the register lists blank 5 under the fifth
   record for good. README.md doesn't say that such a blank should be spoiled after `confirm`.
5. **Is a name still a name outside a name's box?** With `Mohammad,Md.` approved, a long name in a
   `text` box with `"abbreviate": true` becomes "Md. Abdullah Al Mamun Talukder". So does one after
   "C/O" in an address. Both are reported as `abbreviated`.
6. **Should a word that has to be split start on the line before?** In address_en, `12
   Uttar-Charpara-Purbapara-Ashuganj-Bazar-Ashuganj-Brahmanbaria-Chattogram-Bangladesh` is continued,
   since "12" takes a line to itself. With a hyphen for the space, it's wider and fits at 11 pt.
7. **Should abbreviations.csv have to end with a line break?** If it's cut off at `District,D`, the
   address is printed with "D Brahmanbaria". README.md gives this limit only for the records.

These limits are ones that the owner has already accepted, and they still behave as written: a
records file cut off in its last cell, a rounded id, a renamed field, a confirmation that can't be
undone, a printer measured on other paper, and an old register that lacks no batch. That last one
has grown since `confirm` was added: after `3,3,clean` and `4,4,3` were confirmed, restoring the
earlier register.json let `print` give blank 4 to a second record.

## 2027-01-09, at 0525a1e
A second look at the same code, where the review above didn't look. Two small bugs were found, and
in both the program differs from a line of NOTES.md. Neither changes a certificate or loses a blank.
The bug and the questions above still stand. The examples start from a copy of example/, with blanks
1 to 100 received and the faulty last record left out.

### What was tried
- 1,491 runs of `receive`, `withdraw`, `print`, `confirm`, `sheets` and `spoil`, each with one file
  operation failing or the program killed there. After the next command, the register and batches/
  were always wholly as before or wholly as after, and exit 0 always meant after.
- 1,131 random forms, up to the limits on paper, type and widths, with 25,768 entries that include
  markup characters. By the numbers in the pages, every line was in its box and within the form's
  limits, no letter was lost, proofs matched overlays, and `sheets` wrote the same file as `print`.
  That includes 2,125 records with more than one continuation sheet.
- Years of use: 500,000 blanks in 5,000 receipts and 20,000 batches, with 500 withdrawals. `print`
  and `spoil` take 2 s, and `register` 5 s.
- Windows line endings and byte-order marks in the files that staff supply, a records file joined to
  itself, odd piles, odd numbers and reasons on the command line, and odd names for printers.
- A link that leads out of the office's folder is refused. If standard output is a full disk,
  `print` does its work, says that it couldn't write, and exits 101.
- Still not tried, since none was at hand: a browser, a Bengali font, a spreadsheet or a printer.

### Bugs
1. **The register's CSV doesn't protect a reason or a printer's name from a spreadsheet.**
   - Input: copy front-desk.json to printers/01.json, and print with `--printer 01`. Spoil blank 1
     with `--reason 3/12`, withdraw 99 to 100 with `--reason 20262692501000101`, and run `register`.
   - Right answer: `'01`, `'3/12` and `'20262692501000101`. NOTES.md says that "a `'` goes before a
     cell that a spreadsheet might change or run, such as a long id". These would be read as 1, a
     date and a rounded number.
   - What happened: none of the three has a `'`. The same id has one in the `record` column, and so
     does the reason `=1+1`.
2. **A second box for the same field doesn't count as a change.**
   - Input: print the records. Add a copy of the name_en box with `"y_mm": 250`, as for a
     counterfoil, and print them again. Or print with that box, and then remove it.
   - Right answer: by NOTES.md they're refused as changed, since "Adding or removing a box that it
     fills counts as a change".
   - What happened: each "already has" its blank, with exit 0. That may well be the better answer,
     in which case it's the note that's wrong.

### For the owner to decide
Each of these was seen. None breaks a stated rule, but each could hurt a user. Worst first.

1. **Should abbreviations.csv refuse text in a column with no name?** Put a comma at the end of each
   of its lines, as a spreadsheet may. Then add `Uttar Charpara,Ashuganj,U.C.`, forgetting the quotes
   around the first two parts. Record 20262692501000102 gets a blank, and its "Village Uttar
   Charpara" is printed as "Vill. Ashuganj", which is another place. It's reported only as
   `abbreviated`. Question 2 above is the same gap in the records.
2. **Should `confirm` say when a moved page has no continuation sheet?** Print records
   20262692501000103 and 20262692501000101, in that order, from blank 1. Blank 1 jams, and its page
   is repeated. Spoil it, and run `sheets`, which now writes no pages. Then confirm with `2,3,1`.
   Both pages move, but it doesn't say to run `sheets`. So blank 2 is a good certificate that says
   "See continuation sheet", and the batch has none.
3. **Should a test page that was printed with "fit to page" be noticed?** At 94% on A4, the crosses
   land 25.1 and 184.9 mm across, and 27.7 and 269.3 mm down. `print` takes those with no warning,
   and enlarges the overlays by 6.4%. Printed at 100%, the registration number is then 5 mm too high,
   in a box that's 8 mm tall, on every blank. Only `test-page --printer` would show it beforehand.
4. **Should `print` say when it has used blanks and then failed?** Make the last rename of the batch's
   folder fail, as a bad disk might. It exits 2, which README.md gives as "couldn't be carried out",
   and says only that the system reported an error. But three blanks are issued. The next `print`
   puts the pages in batches/1, and says "There's nothing to print" with exit 0. NOTES.md gives this
   limit for a `print` that's cut off, but README.md doesn't, and those pages may never be printed.
5. **Should an id ignore characters that can't be seen?** Take `id_digits` out of the form, and print
   id `101`. The same id with a pasted zero-width space (U+200B) is refused for having no width. Add
   that width, as the message invites, and the same child gets a second good blank. The two ids look
   alike in the register.
6. **Should a placeholder pass as a name?** A record whose name_en is `NULL` and whose mother is `N/A`
   gets a blank, and "fits as it is". If widths.csv has `#` and `?`, then `#N/A` and `Mst. ???? ????`
   pass too, since each has a letter.
7. **Should a folder of the staff's own in batches/ stop the office?** Move last year's batches into
   batches/2026. `register` and `spoil` then exit 2 with "register.json is missing or out of date:
   it doesn't have batch 2026". The register is sound, and the message may lead staff to replace it.
