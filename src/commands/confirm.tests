// The commands `confirm` and `batches`.
import server/scenarios { CommandResult, main_host, move_clock, run_command, write_file }
import ../main {
  confirm_pile, make_register_older, print_from, refusal, register_rows, sheet_owners,
  sheets_advice, with_office, with_printed_batch, written,
}
import ../offices { example_office, mistyped_register, plain_office, plain_records, plain_rows }

test "a batch is confirmed once, and that's saved with its time" with scenarios {
  with_printed_batch(() => {
    before = register_rows()
    expect run_command("confirm o 0") == refusal("there's no batch 0")
    expect run_command("confirm o 2") == refusal("there's no batch 2")
    expect run_command("batches o")
      == CommandResult { stdout: "Batch 1, for desk: not confirmed\n" }

    move_clock(48h)
    expect run_command("confirm o 1")
      == CommandResult { stdout: "100 received: 95 unused, 5 issued, 0 spoiled\n" }
    expect written("o/register.json").contains(`"at": "2027-03-03T09:00:`)
    expect run_command("confirm o 1") == refusal("batch 1 is already confirmed")
    expect run_command("batches o") == CommandResult { stdout: "Batch 1, for desk: confirmed\n" }
    expect register_rows() == before
  })
}

test "confirm names the records with no blank, and spoil then names no page" with scenarios {
  with_printed_batch(() => {
    for command in ["spoil o 102 --reason jam", print_from(106), "spoil o 104 --reason jam"] {
      expect run_command(command).exit_code == 0
    }

    expect run_command("confirm o 1").stdout
      == "4: needs to be printed again\n100 received: 94 unused, 4 issued, 2 spoiled\n"
    expect run_command("spoil o 101 --reason wet").stdout
      == "Blank 101 is spoiled. Record 1 needs to be printed again.\n"
    expect run_command("spoil o 106 --reason wet").stdout.ends_with("leave out its page 1.\n")
  })
}

test "an older register's batches are not confirmed" with scenarios {
  with_office(example_office(), () => {
    expect run_command("batches o") == CommandResult {}
    write_file("o/register.json", mistyped_register)
    expect run_command("batches o") == CommandResult { stdout: "Batch 1, for p: not confirmed\n" }
  })
}

test "after a misfeed, each record has the blank that its page landed on" with scenarios {
  with_printed_batch(() => {
    expect confirm_pile(1, "103,106,2") == refusal("record 2 would have two good blanks")
    expect confirm_pile(1, "103,105,2\n102,102,clean") == CommandResult {
      stdout: """
        2: blank 103, not 102
        3: blank 104, not 103
        4: blank 105, not 104
        5: needs to be printed again
        100 received: 96 unused, 4 issued, 0 spoiled
        Its continuation sheets may name the wrong blanks: run sheets.

        """,
    }

    // Record 5 has no good blank, and 9 isn't in the batch.
    rows = plain_rows([4, 3, 2, 1], continued: [3]) + "\n9,1/2/2020,,,Dhaka"
    write_file("some.csv", plain_records(rows))
    expect run_command("sheets o 1 some.csv")
      == CommandResult { stdout: "3: blank 104\nWrote o/batches/1/continuation.html\n" }
    expect sheet_owners(1) == ["3 on 104"]

    expect run_command(print_from(102)) == CommandResult {
      stdout: """
        1: already has blank 101, from batch 1
        2: already has blank 103, from batch 1
        3: already has blank 104, from batch 1
        4: already has blank 105, from batch 1
        5: blank 102, name: on a continuation sheet
        Wrote o/batches/2, for 1 blank

        """,
    }

    expect run_command("batches o") == CommandResult {
      stdout: "Batch 1, for desk: confirmed\nBatch 2, for desk: not confirmed\n",
    }
  })
}

// As it was saved before there were confirmations.
const jammed_register = """
  \{"events": [
    \{"event": "received", "first": 101, "last": 200},
    \{"event": "issued", "blank": 101, "record": "11", "fingerprint": "{"0".repeat(64)}",
     "batch": 1, "printer": "p", "at": "2020-12-01T05:00:00Z"},
    \{"event": "issued", "blank": 102, "record": "12", "fingerprint": "{"0".repeat(64)}",
     "batch": 1, "printer": "p", "at": "2020-12-01T05:00:00Z"},
    \{"event": "issued", "blank": 103, "record": "13", "fingerprint": "{"0".repeat(64)}",
     "batch": 1, "printer": "p", "at": "2020-12-01T05:00:00Z"},
    \{"event": "issued", "blank": 104, "record": "14", "fingerprint": "{"0".repeat(64)}",
     "batch": 1, "printer": "p", "at": "2020-12-01T05:00:00Z"},
    \{"event": "spoiled", "blank": 102, "reason": "jam", "at": "2020-12-01T06:00:00Z"},
    \{"event": "withdrawn", "range": \{"first": 191, "last": 200}, "reason": "short",
     "at": "2020-12-01T07:00:00Z"}]}
  """

test "a jammed page that the printer repeated is placed on the next blank" with scenarios {
  with_office(example_office(:saved(jammed_register)), () => {
    expect confirm_pile(1, "103,105,2") == CommandResult {
      stdout: """
        12: blank 103, not 102
        13: blank 104, not 103
        14: blank 105, not 104
        90 received: 85 unused, 4 issued, 1 spoiled

        """,
    }

    expect run_command("register o").stdout == """
      \u{feff}first,last,status,record,batch,printer,issued,spoiled,reason
      101,101,issued,11,1,p,2020-12-01T05:00:00.000Z,,
      102,102,spoiled,12,1,p,2020-12-01T05:00:00.000Z,2020-12-01T06:00:00.000Z,jam
      103,103,issued,12,1,p,2020-12-01T05:00:00.000Z,,
      104,104,issued,13,1,p,2020-12-01T05:00:00.000Z,,
      105,105,issued,14,1,p,2020-12-01T05:00:00.000Z,,
      106,190,unused,,,,,,
      191,200,withdrawn,,,,,,short
      103,103,corrected,13,1,,,,
      104,104,corrected,14,1,,,,
      105,105,corrected,,1,,,,

      """
  })
}

test "a pile that can't be true changes nothing" with scenarios {
  with_printed_batch(() => {
    for command in ["spoil o 102 --reason jam", print_from(108), "withdraw o 150 150 --reason x"] {
      expect run_command(command).exit_code == 0
    }

    before = written("o/register.json")
    for (rows, message) in [
      ("103,104", "the pile: line 2: it has 2 cells, and there are 3 columns"),
      ("103,1E+3,clean", `the pile: line 2: "1E+3" isn't a blank's number`),
      ("103,103,", `the pile: line 2: "" isn't a page's number, or clean`),
      ("104,103,clean", "the pile: line 2: the first blank's number is above the last's"),
      ("105,105,clean\n103,105,3", "the pile: line 2: blank 105 is on line 3 too"),
      ("103,103,0", "the pile: line 2: the batch has no page 0"),
      ("103,106,3", "the pile: line 2: the batch has no page 6"),
      ("108,108,1\n101,103,1", "blank 102 is already spoiled"),
      ("103,999999999999999,clean", "blank 108 was issued in batch 2"),
      ("109,999999999999999,clean", "blank 150 was never received"),
      ("0,999999999999999,clean", "blank 0 was never received"),
      ("106,106,2", "record 2 would have two good blanks"),
      ("101,101,1\n106,106,1", "record 1 would have two good blanks"),
    ] {
      expect confirm_pile(1, rows) == refusal(message)
    }

    expect run_command("confirm o 1 --pile lost.csv").exit_code == 2
    expect written("o/register.json") == before
  })
}

test "a batch that was never printed gives its blanks back, but not its number" with scenarios {
  with_printed_batch(() => {
    expect confirm_pile(1, "101,200,clean").stdout.ends_with(
      "5: needs to be printed again\n100 received: 100 unused, 0 issued, 0 spoiled\n{sheets_advice}"
    )
    expect run_command(print_from(101)).stdout.ends_with("Wrote o/batches/2, for 5 blanks\n")
  })
}

test "confirm says to run sheets when a sheet's blank is found clean" with scenarios {
  with_office(plain_office(plain_rows([1, 2], continued: [2])), () => {
    expect run_command(print_from(101)).exit_code == 0
    expect confirm_pile(1, "102,102,clean") == CommandResult {
      stdout: "2: needs to be printed again\n100 received: 99 unused, 1 issued, 0 spoiled\n"
        + sheets_advice,
    }
  })
}

test "confirm says to run sheets when a page comes back whose sheet was dropped" with scenarios {
  with_office(plain_office(plain_rows([2, 1], continued: [2])), () => {
    for command in [print_from(101), "spoil o 101 --reason jam", "sheets o 1 records.csv"] {
      expect run_command(command).exit_code == 0
    }

    expect sheet_owners(1).is_empty()
    expect confirm_pile(1, "102,103,1").stdout.ends_with(sheets_advice)
    expect run_command("sheets o 1 records.csv").exit_code == 0
    expect sheet_owners(1) == ["2 on 102"]
  })
}

type SheetsFile = as_printed | lost | emptied

test "that advice goes by what was printed, or for an older batch by its file" with scenarios {
  (is_older, has_sheet, file) = (each(false, true), each(false, true), each(SheetsFile.all))
  (rows, is_change) = each(
    ("", false),
    ("101,101,1\n103,200,clean", false),
    ("101,101,clean", true),
    ("101,101,clean\n103,103,1", true),
  )
  with_office(plain_office(plain_rows([1, 2], continued: if has_sheet { [2] } else { [] })), () => {
    expect run_command(print_from(101)).exit_code == 0
    if is_older { make_register_older() }
    if file is :emptied {
      for command in ["spoil o 102 --reason jam", "sheets o 1 records.csv"] {
        expect run_command(command).exit_code == 0
      }
    } else if file is :lost {
      main_host().edit_disk((edit disk) => {
        disk.files.retain((path, _) => not path.ends_with("continuation.html"))
      })
    }

    run = confirm_pile(1, rows)
    expect run.exit_code == 0
    expect run.stdout.ends_with(sheets_advice)
      == (is_change and has_sheet and (not is_older or file is :as_printed))
  })
}

// As it was saved before the register said which fields were continued.
const unsaid_register = """
  \{"events": [
    \{"event": "received", "first": 101, "last": 200},
    \{"event": "issued", "blank": 101, "record": "1", "fingerprint": "{"0".repeat(64)}",
     "batch": 1, "printer": "p", "at": "2020-12-01T05:00:00Z"},
    \{"event": "issued", "blank": 102, "record": "2", "fingerprint": "{"0".repeat(64)}",
     "batch": 1, "printer": "p", "at": "2020-12-01T05:00:00Z"}]}
  """

test "an older batch whose file has a sheet gets that advice when two pages swap" with scenarios {
  sheets = """
    <!doctype html>
    <html><head><meta charset="utf-8"><title>Batch 1 continuation, for p</title>
    </head><body>
    <section><p>Continuation sheet 1 of 1 for certificate no. 102</p>
    <svg xmlns="http://www.w3.org/2000/svg">
    </svg></section>
    </body></html>

    """
  with_office(example_office(:saved(unsaid_register)), () => {
    write_file("o/batches/1/continuation.html", sheets)
    expect confirm_pile(1, ",,,,\n102,102,1\n101,101,2") == CommandResult {
      stdout: "1: blank 102, not 101\n2: blank 101, not 102\n"
        + "100 received: 98 unused, 2 issued, 0 spoiled\n{sheets_advice}",
    }
  })
}

test "an older batch isn't confirmed if its file can't be read to give that advice" with scenarios {
  with_office(example_office(:saved(unsaid_register)), () => {
    write_file("o/batches/1/continuation.html/inside", "")
    expect confirm_pile(1, "101,101,clean").exit_code == 2
    expect written("o/register.json") == unsaid_register
  })
}
