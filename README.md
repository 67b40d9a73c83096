# certs

certs is a terminal command for a birth registration office in Bangladesh, which prints its
certificates on numbered, preprinted paper and has to account for every one. You give it a CSV file
of records. It checks them, fits their Bengali and English entries into the certificate's boxes,
and writes pages for you to print from a browser. It never shortens a name, and it keeps a register
of what became of every numbered certificate.

## The words that it uses
- A **blank** is one numbered, preprinted certificate, as it arrives with its boxes empty. Once it's
  given to a record it's *issued*, and it's that record's *good* blank unless it gets *spoiled*.
- An **overlay** is the page that's printed onto a blank. It has just one record's entries, placed
  so that they land in the boxes on that office printer.
- A **batch** is all the pages that one run of `print` writes. Batches are numbered from 1.
- A **pile** is a batch's blanks as they came out of the printer. Staff check it, and *confirm* it.
- A **proof sheet** shows a certificate on plain paper, with its boxes, for checking.
- A **continuation sheet** is a plain page that has an entry in full, if it's too long for its box.
- A **cluster** is a letter, or several Bengali letters and signs that are drawn as one shape.

## Printing certificates
Run `stet build` at the top of the project, which writes the program to tmp/main. Then try it on a
copy of the example office. Type the lines that begin with `$`. The others are what it prints.

First record that blanks 5001 to 5100 have arrived, and check the records, which uses no blank. The
example's last record is faulty on purpose.

    $ cp -R example tmp/office
    $ tmp/main receive tmp/office 5001 5100
    100 received: 100 unused, 0 issued, 0 spoiled
    $ tmp/main proof tmp/office example/records.csv
    20262692501000101: fits as it is
    20262692501000102: name_en: 11.5 pt, 83% wide; address_en: abbreviated, 9.0 pt, 84% wide
    20262692501000103: father: on a continuation sheet
    Wrote proof.html and proof-continuation.html in tmp/office
    certs: refused line 5, record 20262692501000104: born: it isn't a date such as 31/12/2026; mother: it's empty

Then make a batch, naming the printer and the first blank in its tray.

    $ tmp/main print tmp/office example/records.csv --printer front-desk --first-blank 5001
    20262692501000101: blank 5001, fits as it is
    20262692501000102: blank 5002, name_en: 11.5 pt, 83% wide; address_en: abbreviated, 9.0 pt, 84% wide
    20262692501000103: blank 5003, father: on a continuation sheet
    Wrote tmp/office/batches/1, for 3 blanks
    certs: refused line 5, record 20262692501000104: born: it isn't a date such as 31/12/2026; mother: it's empty

The batch's folder has overlays.html for the blanks, and proof.html and any continuation.html for
plain paper. Print them from a browser that has the form's font, one-sided, at 100%, with no margins
or headers. Stack the blanks in the order that `print` lists them, and check the pile against
proof.html. Then confirm it. `register` lists what became of every blank, as CSV.

    $ tmp/main confirm tmp/office 1
    100 received: 97 unused, 3 issued, 0 spoiled
    $ tmp/main batches tmp/office
    Batch 1, for front-desk: confirmed
    $ tmp/main register tmp/office > tmp/register.csv
    100 received: 97 unused, 3 issued, 0 spoiled

The exit code is 1 if some records were refused and the rest were done, and 2 if the command couldn't
be carried out.

## Other jobs
If a blank is spoiled, don't print its page again. Run `spoil`, and then `print`, which passes over
the records that already have a good blank. Spoiling doesn't change a batch's pages, so until the
batch is confirmed, `spoil` also says which one to leave out if it hasn't been printed yet.

    $ tmp/main spoil tmp/office 5002 --reason "torn"
    Blank 5002 is spoiled. Record 20262692501000102 needs to be printed again.

`withdraw` puts right a mistyped receipt, by taking unused numbers out of stock. They can be received
again. `register` lists every withdrawal after the blanks, oldest first.

    $ tmp/main withdraw tmp/office 5091 5100 --reason "only 90 came"
    90 received: 87 unused, 2 issued, 1 spoiled

Before you use a new printer, print its test page, and measure where the four crosses land. "The
office's folder", below, says where to write that down.

    $ tmp/main test-page tmp/office
    Wrote tmp/office/test-page.html

## After a misfeed
This example starts from another copy of the office, with just the three sound records. Its batch 1
has three pages, for blanks 101 to 103.

    $ cp -R example tmp/misfeed
    $ head -n 4 example/records.csv > tmp/records.csv
    $ tmp/main receive tmp/misfeed 101 200
    100 received: 100 unused, 0 issued, 0 spoiled
    $ tmp/main print tmp/misfeed tmp/records.csv --printer front-desk --first-blank 101
    20262692501000101: blank 101, fits as it is
    20262692501000102: blank 102, name_en: 11.5 pt, 83% wide; address_en: abbreviated, 9.0 pt, 84% wide
    20262692501000103: blank 103, father: on a continuation sheet
    Wrote tmp/misfeed/batches/1, for 3 blanks

The printer jams at page 2 and ruins blank 102. Then it repeats that page on 103, so the last page
is on 104. Spoil the ruined blank, and write what's really on the others in pile.csv. Its row
`103,104,2` says that blanks 103 to 104 carry the pages from 2 on.

    $ tmp/main spoil tmp/misfeed 102 --reason "paper jam"
    Blank 102 is spoiled. Record 20262692501000102 needs to be printed again.
    If batch 1 hasn't been printed yet, leave out its page 2.
    $ printf 'first,last,page\n103,104,2\n' > tmp/pile.csv
    $ tmp/main confirm tmp/misfeed 1 --pile tmp/pile.csv
    20262692501000102: blank 103, not 102
    20262692501000103: blank 104, not 103
    100 received: 96 unused, 3 issued, 1 spoiled
    Its continuation sheets may name the wrong blanks: run sheets.
    $ tmp/main sheets tmp/misfeed 1 tmp/records.csv
    20262692501000103: blank 104
    Wrote tmp/misfeed/batches/1/continuation.html

If the printer had pulled two blanks at once, and 102 had come out with nothing on it, you wouldn't
spoil it. You'd add the row `102,102,clean`, which makes it unused again. Rows may be in any order,
and blanks that aren't listed stay as they are. Confirm the batch before you print anything else,
since a pile can't list a blank that another batch has.

`confirm` says which records have moved, and which need to be printed again. Here none does, despite
what `spoil` said, since the repeated page is on a good blank. `register` then shows each blank as it
now is. After the withdrawals it has a `corrected` row for each blank that changed, with the record
that it had before. The batch's overlays.html and proof.html keep the old numbers.

Continuation sheets name their blanks, so `sheets` writes the batch's continuation.html again, to be
printed in place of the old sheets. `confirm` says to run it if the pile changed any blank of a
batch that was printed with a sheet. It needs the records of all the batch's good blanks, as they
were printed. It uses no blank, and also brings back a continuation.html that was lost. If a change
to the form, widths or abbreviations would continue other fields than a certificate does, it names
those records and writes nothing. Put the old files back, and run it again.

## The office's folder
Staff supply four kinds of file, and example/ has one of each. Its widths are made up, and cover
only its own records.

| File | What staff put in it |
|-|-|
| form.json | The paper, the font, the limits on `lettering`, and each box's usable area in mm from the top left. A box has a `kind` (name, address, date or text) and a `script` (bengali, english or any). It may be `optional`, set `abbreviate` (see below), and have its own `lettering`, and its own `note` for an entry that's continued. If the form gives `id_digits`, from 1 to 30, each id has to be exactly that many English or Bengali digits. |
| widths.csv | Each letter cluster's width, in thousandths of the type size. `space` stands for a space. `proof` names any that are missing. |
| abbreviations.csv | The approved abbreviations. It may have just its header. |
| printers/NAME.json | Where the test page's four crosses landed, in mm from the left and top edges, and optionally `unprintable_mm`. Print that page at 100%: the printer is refused if it comes out over 2% larger or smaller. `test-page --printer NAME` shows whether the correction works. Measure again if the paper's size changes. |

Records are a UTF-8 CSV file, with an `id` column and one for each box's `field`. The program keeps
register.json and batches/. Back them up together, and don't edit them.

## Which boxes are abbreviated
A box in form.json may have `"abbreviate": true` or `"abbreviate": false`.

| `abbreviate` | What happens to an entry that doesn't fit in full |
|-|-|
| `true` | It gets the approved abbreviations, before a word is split or it's continued. Reports and proof sheets say `abbreviated`. So "Sir Salimullah Medical College Hospital, Dhaka" may become "Sir Salimullah MCH, Dhaka". |
| `false` | It's never abbreviated. A word is split, or it goes onto a continuation sheet. |
| left out | As `true` for an address, and as `false` for any other kind. |

**A name is never abbreviated, even if its box says `true`.** Any other value, such as `"yes"` or
`null`, makes the form faulty.

An entry that fits in full, even if it has to be condensed or shrunk, isn't abbreviated unless a word
would be split. A continuation sheet always has its entries in full. Two boxes that show the same
field may differ. The setting doesn't change which records pass, which count as changed, or where a
line may break: only an address breaks after a comma with no space.

## Limits
**Faults that aren't noticed in the files that staff supply**
- A records file that's cut off in its last cell isn't noticed, so "Dhaka" may be printed as "Dha".
  Nor is an abbreviations.csv that's cut off there, so "District" may become "D".
- Forgotten quotes aren't noticed if the text spills no further than a named column, and the row
  still has the right number of cells. With `address,remark` in the header, a row that ends
  `,Charpara,Savar` has the address "Charpara". That goes for abbreviations.csv and widths.csv too.
- A stray quote in the header that closes in the next row's first cell loses that record with no
  message, although later rows are refused.
- An id that a spreadsheet has rounded isn't noticed if it still has the right length.
- `NULL` and `N/A` pass as names.
- Without `id_digits`, an invisible character that's listed in widths.csv makes a different id, so
  one child can get two blanks.
- A test page that was scaled by 2% or less is taken for the printer's own stretch, and overlays are
  corrected for it. Printed at 100%, they can then be 3 mm out at the top and bottom of A4.

**The form**
- A person's name inside an address or a text box is abbreviated like other words. So is an id or a
  date whose box says `true`.
- Renaming a field makes the records that have been printed count as changed, and `print` then
  advises spoiling their blanks.

**The register and the batches**
- A confirmation can't be undone, so check pile.csv against the blanks before you run `confirm`.
- A smudged blank that carries a moved page has to be spoiled after `confirm`. If it's spoiled
  first, the pile can't list it, and it stays down for the wrong record.
- If `print` fails after saving the register, it exits with 2, but its blanks are issued. They are
  also issued if it's cut off then. The next command that reads the register puts the pages in
  batches/, and `print` says that there's nothing to print, so look for them there.
- An old copy of register.json isn't noticed if it lacks no batch. Any receipts, withdrawals, spoils
  and confirmations since that copy are forgotten.
- A folder in batches/ with a number above the last batch's, such as 2026, stops every command that
  reads the register.

**Earlier versions**
- Earlier versions didn't save which fields were continued, so two limits remain for their batches.
  - If the form, widths or abbreviations have changed, `sheets` may leave out an entry that a
    certificate says is continued, or add one that fitted its box. Put the old files back first.
  - `confirm` says to run `sheets` only if continuation.html has pages. So if that file was lost, or
    written again after a spoil, run `sheets` after a misfeed even if you aren't told to.
- Once this version has printed a batch, an earlier one refuses register.json, and calls it damaged.

## What's proved, and what's only tested
A rule is *proved* if Stet's compiler has shown that it holds for every input. It's *only tested* if
it has been tried on chosen and generated cases. In short, it's proved that a name is never
shortened, that an entry fits its box by the supplied widths or is continued in full, that a refused
record uses no blank, and that no record has two good blanks. Where the ink lands, where clusters
begin and end, and what happens in a crash are only tested.

Each part below says where its proof stops. None of the proofs covers a crash. They also take the
form, the widths and the abbreviations as the program has read them, and reading those files is only
tested. So is telling whether a record has changed since it was printed, which `print` and `sheets`
both rely on. A name here means an entry in a box whose `kind` is name.

**Records**
- If a records file can be read, each row that isn't empty is either passed or refused, once. No
  column's name has both a line break and a comma, which is the usual sign that it has swallowed a
  row (see Limits).
- A row is passed just when it has the right number of cells, no text after the last named column,
  an id that no other row has, no faulty id or entry, and a width for every cluster, and doesn't
  look like two rows merged by stray quotes.
- A record that passed has an id and no empty required box, and each box has all of that row's own
  cell, in whole clusters with the widths from the table. Each name and address has a letter,
  unless it's optional and is empty or `-`. Up to the last named column, one that no box uses is
  ignored, even if it has text and no name.
- Tests alone cover how a cell's spaces and Unicode are tidied, where clusters begin and end, which
  ids count as the same, the checks on ids, scripts and dates, which day it is in Bangladesh, and
  which files are refused as a whole.

**Fitting**
- A box's lines have all of its entry's clusters, whole and in order, unless the entry is continued
  or abbreviated.
- A name is never abbreviated. Any other entry may be only if its box's `abbreviate` is `true`, or
  it's an address with no setting.
- An abbreviated entry differs from the full one only by abbreviations that staff listed, and by not
  doubling a full stop, as in "Rd.".
- By the supplied widths, an entry or its continuation note fits its box, at a size and width that
  the form allows. Boxes are on the paper, and don't overlap.
- A word is split only if it's wider than its box even at the minimum size and width. In an
  address, a comma ends a word.
- An entry that fits in full on one line is never abbreviated or continued.
- A longer entry is abbreviated only after it's been tried in full, at the minimum size and width
  and with no word split. It's continued only after it's also been tried with long words split, and
  with abbreviations if its box allows them.
- How well those tries use a box of several lines is only tested. So it's not proved that a longer
  entry is never abbreviated or continued needlessly. A word that has to be split starts a new line,
  which can send an entry to a sheet although its box had room.
- It's also only tested that the largest size is chosen, that only addresses break at commas, and
  that every abbreviation that helps is used. So are where lines break on a continuation sheet, and
  what an abbreviation counts as a whole word.

**Pages**
- The text that's drawn for an overlay is exactly its entries' lines, with the note for any that's
  continued. So a name loses nothing there but the space at the end of a line.
- A record's continuation sheets have its id, and then the label and full text of every continued
  entry. No line is lost between sheets, and in a batch each sheet names its blank.
- A new batch has one overlay for each of its blanks, in the same order, drawn from that blank's
  record.
- No correction is made from a test page whose crosses are over 2% nearer together or further apart
  than they were drawn, along any of the four sides. That exactly 2% passes is only tested.
- It's only tested that each line is drawn in its own box, at the size and width that were chosen,
  and corrected for shift and skew. So it's not proved that the ink is inside the box. Tests alone
  also cover the font, the markup that gives each page a sheet of its own, what proof sheets show,
  and the files that `proof` writes.

**Blanks**
- `print` gives blanks only to records that passed, and if it goes ahead, each of those ends up with
  one. No id has two good blanks, which are those that are issued and not spoiled.
- A batch's blanks go upward from `--first-blank`, and no unused one is skipped. Giving them out is
  refused only if that blank isn't unused, or there are too few.
- Only blanks in stock are used. No issued blank changes or loses its record, unless a correction
  that names that record is added to the history. A spoiled blank never changes.
- A new batch's number is above every earlier one's, even if all their blanks were found clean.
- The register takes a withdrawal just when all of its numbers are in stock and unused. Otherwise
  it's unchanged, and the refusal has the lowest that isn't. No number leaves the stock in any other
  way.
- It's only tested that changing `abbreviate` doesn't make a printed record count as changed. So are
  what the commands report about each record, and the page that `spoil` says to leave out.

**Confirming, and writing sheets again**
- The register takes a pile just when its batch exists and isn't confirmed, its rows don't overlap
  or need a page that the batch lacks, each listed blank is in stock, unspoiled and in no other
  batch, and no record would have two good blanks. Otherwise it's unchanged.
- Each listed blank then has its page's record, entries, batch, printer and time, or is unused if
  it's clean, and every other blank is as it was. The confirmation has a correction for just the
  blanks that changed, in order, with the record that each had.
- `sheets` covers all of the batch's good blanks and no others, and goes ahead only if each one's
  record passed and doesn't count as changed. Each sheet names the blank that its record is on now.
- `print` saves just which fields each page continues, and `sheets` goes ahead only if each good
  blank's record continues those same fields. So it leaves out no entry that a good certificate says
  is continued. That doesn't hold for an earlier version's batches (see Limits).
- Tests alone cover reading pile.csv, which blank or record a refusal names, and what `confirm`,
  `sheets` and `batches` print, including the advice to run `sheets`. It's also only tested that
  `sheets` refuses nothing else, puts its sheets in order and saves them.

**The register**
- The history that's saved has every receipt, withdrawal, issue, spoil and confirmation, including
  those of the command that saves it. Nothing that was read from register.json is dropped or
  altered, and what's saved always keeps the rules that reading it checks.
- A batch's folder gets its name only after the register has been saved, and `proof` never saves
  the register.
- The CSV lists every blank that was received and not since withdrawn, once and in order, with the
  status, record and reason for spoiling that the register has for it. Then it lists every
  withdrawal, oldest first, with its numbers and reason. Then it lists every correction, oldest
  confirmation first, with its blank, earlier record and batch, and nothing else.
- The CSV's other columns, the totals, and the names of files and batch folders are only tested.
  Crashes, power cuts, failing disks and two commands at once are tested in simulation.

register.json is checked against the register's rules each time it's read. Generated sequences of
commands are also tested against a plain list of blanks, down to the name on each overlay.

The pages haven't been tried in a browser, with a Bengali font or on a real printer, so try a batch
on plain paper first.

## Working on it
`stet prove` checks the proofs, and `stet test --scripts` runs the tests, including the examples
above. NOTES.md has the rules that aren't given here, and AGENTS.md says where the code is.
