# certs

Fits Bengali and English entries into the boxes of numbered, preprinted certificates. It writes
overlays that are corrected for each printer, continuation sheets for long entries and proof
sheets, and it keeps a register of what became of every blank.

## Running it
Build it with `stet build`, which writes tmp/main. Then try it on a copy of the example office:

    certs=tmp/main
    cp -R example tmp/office
    $certs test-page tmp/office                  # print it, and measure the crosses
    $certs receive tmp/office 5001 5100          # blanks 5001 to 5100 have arrived
    $certs proof tmp/office example/records.csv  # uses no blanks
    $certs print tmp/office example/records.csv --printer front-desk --first-blank 5001
    $certs spoil tmp/office 5002 --reason "paper jam"
    $certs print tmp/office example/records.csv --printer front-desk --first-blank 5004
    $certs register tmp/office > tmp/register.csv

The example's last record is faulty on purpose. The exit code is 1 if some records were refused and
the rest were done, and 2 if the command couldn't be carried out.

`print` makes a folder such as batches/1, with overlays.html for the blanks, and proof.html and any
continuation.html for plain paper. Print them from a browser that has the form's font, one-sided, at
100%, with no margins or headers. Stack the blanks in the order that `print` lists them, and check
the printed pile against proof.html. If a blank is spoiled, don't print its page again: run `spoil`,
and then `print`, which passes over the records that already have a blank.

## The office's folder
example/ has one of each file. Its widths are made up, and cover only its own records.

| File | What staff put in it |
|-|-|
| form.json | The paper, the font, the limits on `lettering`, and each box's usable area in mm from the top left. A box has a `kind` (name, address, date or text) and a `script` (bengali, english or any). It may be `optional`, and have its own `lettering`, and its own `note` for an entry that's continued. |
| widths.csv | Each letter cluster's width, in thousandths of the type size. `space` stands for a space. `proof` names any that are missing. |
| abbreviations.csv | The approved abbreviations for addresses. It may have just its header. |
| printers/NAME.json | Where the test page's four crosses landed, in mm from the left and top edges, and optionally `unprintable_mm`. `test-page --printer NAME` shows whether the correction works. |

Records are a UTF-8 CSV file, with an `id` column and one for each box's `field`. The program keeps
register.json and batches/. Back them up together, and don't edit them.

## What's proved
Once an entry has been split into letter clusters:
- Its layout has all of those clusters, whole and in order, unless it's an abbreviated address.
  Nothing but an address is abbreviated.
- By the supplied widths, the layout is inside its box, and within the limits on size and condensing.
- It's sent to a continuation sheet only if wrapping it at the minimum size and width didn't fit,
  and wrapping it for that sheet loses nothing.

In the register:
- No record has two unspoiled blanks. Only blanks that were received are used, no blank's issue is
  ever replaced, and no spoil is forgotten.
- When a list of checked records is given blanks, each ends up with one, and no other record gets one.
- A batch's folder gets its name only after the register has been saved, and `proof` never saves
  the register.

## What's only tested
- Finding the clusters, the checks on records, and which words are abbreviated.
- That wrapping fills its lines, and that the largest size is chosen, against plain models.
- The correction for shift and skew, against simulated printers.
- Turning layouts into pages, and the register into CSV.
- Crashes, power cuts, failing disks and two commands at once, in simulation.

register.json is checked against the register's rules each time it's read.

The pages haven't been tried in a browser, with a Bengali font or on a real printer, so try a batch
on plain paper first.
