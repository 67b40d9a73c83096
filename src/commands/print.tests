// The command `print`.
import server/scenarios { CommandResult, read_file, run_command, write_file }
import ../main {
  fourth_is_refused, make_register_older, pages_of, print_from, refusal, register_rows, with_office,
  written,
}
import ../offices {
  TestBox, TestOffice, example_office, form_with, hospital, long_hospital, long_place_rows,
  place_boxes, place_office, plain_office, sound_example_office, tall_name_boxes, tall_name_office,
  village,
}
import ../samples { printed_lines }

test "each record that passes gets one blank, one overlay and one proof" with scenarios {
  with_office(example_office(:received(101, 105)), () => {
    expect run_command(print_from(102)) == CommandResult {
      exit_code: 1,
      stdout: """
        20262692501000101: blank 102, fits as it is
        20262692501000102: blank 103, name_en: 11.5 pt, 83% wide; address_en: abbreviated, 9.0 pt, 84% wide
        20262692501000103: blank 104, father: on a continuation sheet
        Wrote o/batches/1, for 3 blanks

        """,
      stderr: fourth_is_refused,
    }

    expect register_rows() == [
      "101 101 unused",
      "102 102 issued '20262692501000101 1",
      "103 103 issued '20262692501000102 1",
      "104 104 issued '20262692501000103 1",
      "105 105 unused",
    ]

    overlays = pages_of("o/batches/1/overlays.html")
    expect overlays.size == 3
    for at, overlay in overlays {
      expect overlay.starts_with("<p>Page {at + 1}: blank {102 + at},")
      expect printed_lines(overlay)[0] == "2026269250100010{at + 1}"
      expect overlay.contains("matrix(0.999966 -0.005882 0.005836 0.999966 -1.610153 1.127119)")
      expect overlay.count("<text") == printed_lines(overlay).size
    }

    expect printed_lines(written("o/batches/1/proof.html"))
      == printed_lines(written("o/batches/1/overlays.html"))
    sheets = written("o/batches/1/continuation.html")
    expect sheets.contains("Continuation sheet 1 of 1 for certificate no. 104</text>")
    expect printed_lines(sheets)[2]
      == "Abul Kalam Mohammad Shamsuddin Ahmed Chowdhury Talukder Bhuiyan"
  })
}

test "running it again uses a blank only for the record whose blank was spoiled" with scenarios {
  with_office(example_office(:received(101, 105)), () => {
    _ = run_command(print_from(101))
    expect run_command(print_from(104)).stdout.ends_with("from batch 1\nThere's nothing to print\n")
    expect run_command("spoil o 102 --reason jam").stdout
      == "Blank 102 is spoiled. Record 20262692501000102 needs to be printed again.\n"
        + "If batch 1 hasn't been printed yet, leave out its page 2.\n"
    expect run_command(print_from(102)) == refusal("blank 102 has been used or spoiled")
    expect run_command(print_from(104)).stdout.ends_with("Wrote o/batches/2, for 1 blank\n")
    expect register_rows() == [
      "101 101 issued '20262692501000101 1",
      "102 102 spoiled '20262692501000102 1",
      "103 103 issued '20262692501000103 1",
      "104 104 issued '20262692501000102 2",
      "105 105 unused",
    ]
    expect printed_lines(written("o/batches/2/overlays.html"))[0] == "20262692501000102"
    expect read_file("o/batches/2/continuation.html") is none
  })
}

test "a record that has changed since it was printed is refused" with scenarios {
  with_office(sound_example_office(), () => {
    expect run_command(print_from(101)).exit_code == 0
    before = register_rows()
    write_file("records.csv", written("records.csv").replace("Annie", "Anny"))
    run = run_command(print_from(104))
    expect run.exit_code == 1
    expect run.stderr.starts_with("certs: refused record 20262692501000103: it has blank 103, with")
    expect register_rows() == before
  })
}

test "with too few blanks, none is used" with scenarios {
  with_office(example_office(:received(101, 105)), () => {
    expect run_command(print_from(104))
      == refusal("only 2 unused blanks are left from 104, so none was used")
    expect register_rows() == ["101 105 unused"]
    expect read_file("o/batches/1/overlays.html") is none
  })
}

test "a batch passes over a spoiled blank, and goes on into the next receipt" with scenarios {
  with_office(tall_name_office("1,Ali,Savar\n2,Rina,\"{long_hospital}\"\n3,Annie,Dhaka"), () => {
    for command in ["receive o 301 301", "spoil o 199 --reason torn"] {
      expect run_command(command).exit_code == 0
    }

    expect run_command(print_from(200))
      == refusal("only 2 unused blanks are left from 200, so none was used")
    expect run_command(print_from(198)) == CommandResult {
      stdout: """
        1: blank 198, fits as it is
        2: blank 200, place: on a continuation sheet
        3: blank 301, fits as it is
        Wrote o/batches/1, for 3 blanks

        """,
    }
  })
}

test "a second box for the same field doesn't count as a change" with scenarios {
  with_office(tall_name_office("1,Ali,Savar\n2,Rina,\"{long_hospital}\"\n3,Annie,Dhaka"), () => {
    expect run_command(print_from(101)).exit_code == 0
    counterfoil = TestBox { field: "name", kind: :name, y_mm: 80, lines: 2 }
    write_file("o/form.json", form_with(tall_name_boxes() + [counterfoil]))
    write_file("records.csv", written("records.csv").replace("Annie", "Anny"))
    expect run_command(print_from(104)) == CommandResult {
      exit_code: 1,
      stdout: """
        1: already has blank 101, from batch 1
        2: already has blank 102, from batch 1
        There's nothing to print

        """,
      stderr: "certs: refused record 3: it has blank 103, with different entries. "
        + "To correct it, spoil that blank first\n",
    }
  })
}

// Expects `proof` and `print` to refuse this row in the same words, and no blank to be used.
fn expect_refused(row: Str, message: Str) {
  with_office(plain_office(row), () => {
    for command in ["proof o records.csv", print_from(101)] {
      run = run_command(command)
      expect run.exit_code == 1 and run.stderr == "certs: refused line 2, {message}\n"
    }

    expect register_rows() == ["101 200 unused"]
  })
}

test "an id that a spreadsheet has rewritten gets no blank" with scenarios {
  expect_refused(
    "2.02627E+16,1/2/2020,Ali,,Dhaka",
    "record 2.02627E+16: id: a spreadsheet has rewritten it, and digits are lost",
  )
}

test "a date before 1900 or in the future gets no blank" with scenarios {
  expect_refused("2,31/12/1899,Ali,,Dhaka", "record 2: born: it's before 1900")
  expect_refused("3,14/11/2062,Ali,,Dhaka", "record 3: born: it's after today")
}

test "a name or an address with no letter gets no blank" with scenarios {
  expect_refused("4,1/2/2020,???? ???,,Dhaka", "record 4: name: it has no letters")
  expect_refused("4,1/2/2020,12345,,Dhaka", "record 4: name: it has no letters")
  expect_refused("5,1/2/2020,-,,Dhaka", "record 5: name: it has no letters")
  expect_refused("6,1/2/2020,Ali,???,Dhaka", "record 6: father: it has no letters")
  expect_refused("7,1/2/2020,Ali,,1207", "record 7: address: it has no letters")
}

test "rows that stray quotes have merged get no blank" with scenarios {
  expect_refused(
    "8,1/2/2020,Ali,,\"Savar\n9,1/2/2020,Rina,,Dhaka\"",
    "record 8: stray quotes seem to have merged it with the next row",
  )
}

test "garbled records don't hold up the sound ones" with scenarios {
  rows = """
    1,1/1/1900,Ali,-,Dhaka
    2,31/12/1899,Ali,,Dhaka
    3,14/11/2062,Ali,,Dhaka
    4,1/2/2020,???? ???,,Dhaka
    5,1/2/2020,-,,Dhaka
    6,1/2/2020,Ali,???,Dhaka
    7,1/2/2020,Ali,,1207
    2.02627E+16,1/2/2020,Ali,,Dhaka
    8,1/2/2020,Ali,,"Savar
    9,1/2/2020,Rina,,Dhaka"
    10,1/2/2020,Ali,,"House 1, Road 2,
    Savar, Dhaka"
    """
  with_office(plain_office(rows), () => {
    run = run_command(print_from(101))
    expect run.stdout == """
      1: blank 101, fits as it is
      10: blank 102, fits as it is
      Wrote o/batches/1, for 2 blanks

      """
    expect run.exit_code == 1 and run.stderr.lines().size == 8
    expect run.stderr.contains("2.02627E+16")
  })
}

test "print and sheets follow the setting, with a register from before it" with scenarios {
  older = """
    \{"events": [
      \{"event": "received", "first": 101, "last": 200},
      \{"event": "issued", "blank": 101, "record": "3", "batch": 1, "printer": "desk",
       "fingerprint": "2cda831b8f58cd9e794e48ac3a6cae9ba1c83ce9f6cd1b356a9768f82216f26f",
       "at": "2026-12-01T05:00:00Z"}]}
    """
  office = place_office(place_boxes(true, false), long_place_rows)
  with_office(TestOffice { ..office, blanks: :saved(older) }, () => {
    expect run_command(print_from(102)) == CommandResult {
      stdout: """
        1: blank 102, place: abbreviated, 94% wide
        2: blank 103, address: on a continuation sheet
        3: already has blank 101, from batch 1
        Wrote o/batches/2, for 2 blanks

        """,
    }

    expect printed_lines(written("o/batches/2/overlays.html"))
      == ["Sir Salimullah MCH, Dhaka", "Dhaka", "Savar", "*"]
    sheets = written("o/batches/2/continuation.html")
    expect printed_lines(sheets) == ["2", "address", village]
    expect run_command("sheets o 2 records.csv")
      == CommandResult { stdout: "2: blank 103\nWrote o/batches/2/continuation.html\n" }
    expect written("o/batches/2/continuation.html") == sheets
  })
}

test "changing the setting changes neither who passes nor what counts as printed" with scenarios {
  settings: List<Bool?> = [none, true, false]
  (before, after) = (settings[each(0..3)], settings[each(0..3)])
  with_office(place_office(place_boxes(before, before), long_place_rows + "\n4,1207,1207"), () => {
    refused = "certs: refused line 5, record 4: address: it has no letters\n"
    expect run_command(print_from(101)).stderr == refused
    write_file("o/form.json", form_with(place_boxes(after, after)))
    expect run_command(print_from(104)) == CommandResult {
      exit_code: 1,
      stdout: """
        1: already has blank 101, from batch 1
        2: already has blank 102, from batch 1
        3: already has blank 103, from batch 1
        There's nothing to print

        """,
      stderr: refused,
    }

    // An older batch's sheets follow today's setting, and have their entries in full.
    make_register_older()
    expect run_command("sheets o 1 records.csv").exit_code == 0
    sheets = written("o/batches/1/continuation.html")
    expect sheets.count(hospital) == if after == true { 0 } else { 2 }
    expect sheets.count(village) == if after == false { 2 } else { 0 }
  })
}
