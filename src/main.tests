// These tests run the real main on a simulated machine.
import csv
import json
import time
import server/scenarios { CommandResult, move_clock, read_file, run_command, write_file }
import ./offices {
  TestOffice, birth_office, example_lines, example_office, form_with, hospital, long_hospital,
  long_place_rows, place_boxes, place_office, plain_office, plain_rows, sound_example_office,
  twin_boxes, village,
}
import ./samples { printed_lines }

// Runs the scene with the office in o/, its printer named desk, and its records in records.csv.
pub fn with_office(office: TestOffice, scene: fn()) {
  var files: List<(Str, [u8])> = [
    ("o/form.json", office.form.bytes),
    ("o/widths.csv", office.widths.bytes),
    ("o/abbreviations.csv", office.abbreviations.bytes),
    ("o/printers/desk.json", office.printer.bytes),
    ("records.csv", office.records.bytes),
  ]
  if office.blanks is :saved(register) { files.push(("o/register.json", register.bytes)) }

  scenarios.run(main, autostart: false, files: files[..], () => {
    if office.blanks is :received(first, last) {
      expect run_command("receive o {first} {last}").exit_code == 0
    }

    scene()
  })
}

pub fn written(path: Str) -> Text { read_file(path) else panic("{path} wasn't written") }

// Returns the markup of each page in a file that the program wrote.
pub fn pages_of(path: Str) -> List<Text> {
  written(path).split_text("<section>").list()[1..].map(page => "{page}")
}

pub fn refusal(message: Str) -> CommandResult {
  CommandResult { exit_code: 2, stderr: "certs: {message}\n" }
}

test "the test page has four crosses, and is corrected only on request" with scenarios {
  with_office(example_office(), () => {
    expect run_command("test-page o") == CommandResult { stdout: "Wrote o/test-page.html\n" }
    plain = written("o/test-page.html")
    expect plain.contains("@page \{ size: 210.00mm 297.00mm; margin: 0 }")
    expect plain.contains("matrix(1.000000 0.000000 0.000000 1.000000 0.000000 0.000000)")
    for start in ["15.00 20.00", "185.00 20.00", "15.00 277.00", "185.00 277.00"] {
      expect plain.contains("d=\"M{start}h10m-5 -5v10\"")
    }

    expect run_command("test-page o --printer desk").exit_code == 0
    expect written("o/test-page.html")
      .contains("matrix(0.999966 -0.005882 0.005836 0.999966 -1.610153 1.127119)")
  })
}

const fourth_is_refused = "certs: refused line 5, record 20262692501000104: "
  + "born: it isn't a date such as 31/12/2026; mother: it's empty\n"

test "proof reports on every record" with scenarios {
  with_office(example_office(), () => {
    expect run_command("proof o records.csv") == CommandResult {
      exit_code: 1,
      stdout: """
        20262692501000101: fits as it is
        20262692501000102: name_en: 11.5 pt, 83% wide; address_en: abbreviated, 9.0 pt, 84% wide
        20262692501000103: father: on a continuation sheet
        Wrote proof.html and proof-continuation.html in o

        """,
      stderr: fourth_is_refused,
    }

    expect written("o/proof.html").count("<svg") == 3
    expect written("o/proof-continuation.html").count("for a PROOF only</text>") == 1
  })
}

// Returns each row's first blank, last blank, status, record and batch.
pub fn register_rows() -> List<Text> {
  csv.rows(run_command("register o").stdout, ',')[1..].map(row => "{row[..5].join(" ").trim()}")
}

pub fn print_from(first_blank: Int) -> Text {
  "print o records.csv --printer desk --first-blank {first_blank}"
}

test "each record that passes gets one blank, one overlay and one proof" with scenarios {
  with_office(example_office(:received(101, 105)), () => {
    expect run_command(print_from(102)) == CommandResult {
      exit_code: 1,
      stdout: """
        20262692501000101: blank 102, fits as it is
        20262692501000102: blank 103, name_en: 11.5 pt, 83% wide; address_en: abbreviated, 9.0 pt, 84% wide
        20262692501000103: blank 104, father: on a continuation sheet
        Wrote o/batches/1, for 3 blanks

        """,
      stderr: fourth_is_refused,
    }

    expect register_rows() == [
      "101 101 unused",
      "102 102 issued '20262692501000101 1",
      "103 103 issued '20262692501000102 1",
      "104 104 issued '20262692501000103 1",
      "105 105 unused",
    ]

    overlays = pages_of("o/batches/1/overlays.html")
    expect overlays.size == 3
    for at, overlay in overlays {
      expect overlay.starts_with("<p>Page {at + 1}: blank {102 + at},")
      expect printed_lines(overlay)[0] == "2026269250100010{at + 1}"
      expect overlay.contains("matrix(0.999966 -0.005882 0.005836 0.999966 -1.610153 1.127119)")
      expect overlay.count("<text") == printed_lines(overlay).size
    }

    expect printed_lines(written("o/batches/1/proof.html"))
      == printed_lines(written("o/batches/1/overlays.html"))
    sheets = written("o/batches/1/continuation.html")
    expect sheets.contains("Continuation sheet 1 of 1 for certificate no. 104</text>")
    expect printed_lines(sheets)[2]
      == "Abul Kalam Mohammad Shamsuddin Ahmed Chowdhury Talukder Bhuiyan"
  })
}

test "running it again uses a blank only for the record whose blank was spoiled" with scenarios {
  with_office(example_office(:received(101, 105)), () => {
    _ = run_command(print_from(101))
    expect run_command(print_from(104)).stdout.ends_with("from batch 1\nThere's nothing to print\n")
    expect run_command("spoil o 102 --reason jam").stdout
      == "Blank 102 is spoiled. Record 20262692501000102 needs to be printed again.\n"
        + "If batch 1 hasn't been printed yet, leave out its page 2.\n"
    expect run_command(print_from(102)) == refusal("blank 102 has been used or spoiled")
    expect run_command(print_from(104)).stdout.ends_with("Wrote o/batches/2, for 1 blank\n")
    expect register_rows() == [
      "101 101 issued '20262692501000101 1",
      "102 102 spoiled '20262692501000102 1",
      "103 103 issued '20262692501000103 1",
      "104 104 issued '20262692501000102 2",
      "105 105 unused",
    ]
    expect printed_lines(written("o/batches/2/overlays.html"))[0] == "20262692501000102"
    expect read_file("o/batches/2/continuation.html") is none
  })
}

test "a record that has changed since it was printed is refused" with scenarios {
  with_office(sound_example_office(), () => {
    expect run_command(print_from(101)).exit_code == 0
    before = register_rows()
    write_file("records.csv", written("records.csv").replace("Annie", "Anny"))
    run = run_command(print_from(104))
    expect run.exit_code == 1
    expect run.stderr.starts_with("certs: refused record 20262692501000103: it has blank 103, with")
    expect register_rows() == before
  })
}

test "with too few blanks, none is used" with scenarios {
  with_office(example_office(:received(101, 105)), () => {
    expect run_command(print_from(104))
      == refusal("only 2 unused blanks are left from 104, so none was used")
    expect register_rows() == ["101 105 unused"]
    expect read_file("o/batches/1/overlays.html") is none
  })
}

// Expects `proof` and `print` to refuse this row in the same words, and no blank to be used.
fn expect_refused(row: Str, message: Str) {
  with_office(plain_office(row), () => {
    for command in ["proof o records.csv", print_from(101)] {
      run = run_command(command)
      expect run.exit_code == 1 and run.stderr == "certs: refused line 2, {message}\n"
    }

    expect register_rows() == ["101 200 unused"]
  })
}

test "an id that a spreadsheet has rewritten gets no blank" with scenarios {
  expect_refused(
    "2.02627E+16,1/2/2020,Ali,,Dhaka",
    "record 2.02627E+16: id: a spreadsheet has rewritten it, and digits are lost",
  )
}

test "an id has as many digits as the form asks for" with scenarios {
  rows = ["0012", "12", "'012", "০০১৩", "00014", "A015"].map(id => "{id},1/2/2020,Ali,,Dhaka")
  with_office(plain_office(rows.join("\n"), id_digits: 4), () => {
    expect run_command("proof o records.csv") == CommandResult {
      exit_code: 1,
      stdout: """
        0012: fits as it is
        0013: fits as it is
        Wrote proof.html and proof-continuation.html in o

        """,
      stderr: """
        certs: refused line 3, record 12: id: it has to be exactly 4 digits
        certs: refused line 4, record '012: id: it has to be exactly 4 digits
        certs: refused line 6, record 00014: id: it has to be exactly 4 digits
        certs: refused line 7, record A015: id: it has to be exactly 4 digits

        """,
    }
  })
}

test "a date before 1900 or in the future gets no blank" with scenarios {
  expect_refused("2,31/12/1899,Ali,,Dhaka", "record 2: born: it's before 1900")
  expect_refused("3,14/11/2062,Ali,,Dhaka", "record 3: born: it's after today")
}

fn days_after(date: time.Date, days: Int) -> time.Date {
  date.plus_days(days) else panic("it's far from the calendar's ends")
}

test "just the dates from 1900 to today in Bangladesh pass" (days_on: u16, drawn: time.Date)
    with scenarios {
  // A test's clock starts at 09:00 UTC on 1 March 2027, which is nine hours before midnight there.
  (later, midnights) = each((0h, 0), (8h + 59m, 0), (9h, 1), (15h, 1))
  today = days_after(time.Date { year: 2027, month: 3, day: 1 }, Int(days_on) + midnights)
  earliest = time.Date { year: 1900, month: 1, day: 1 }
  dates = [days_after(earliest, -1), earliest, today, days_after(today, 1), drawn]
  rows = List.filled_by(dates.size, at => "{at},{dates[at]},Ali,,Dhaka")
  with_office(plain_office(rows.join("\n")), () => {
    move_clock(24h * Int(days_on) + later)
    report = run_command("proof o records.csv").stdout
    for at, date in dates {
      expect report.contains("{at}: fits as it is") == (earliest <= date <= today)
    }
  })
}

test "a name or an address with no letter gets no blank" with scenarios {
  expect_refused("4,1/2/2020,???? ???,,Dhaka", "record 4: name: it has no letters")
  expect_refused("4,1/2/2020,12345,,Dhaka", "record 4: name: it has no letters")
  expect_refused("5,1/2/2020,-,,Dhaka", "record 5: name: it has no letters")
  expect_refused("6,1/2/2020,Ali,???,Dhaka", "record 6: father: it has no letters")
  expect_refused("7,1/2/2020,Ali,,1207", "record 7: address: it has no letters")
}

test "rows that stray quotes have merged get no blank" with scenarios {
  expect_refused(
    "8,1/2/2020,Ali,,\"Savar\n9,1/2/2020,Rina,,Dhaka\"",
    "record 8: stray quotes seem to have merged it with the next row",
  )
}

test "garbled records don't hold up the sound ones" with scenarios {
  rows = """
    1,1/1/1900,Ali,-,Dhaka
    2,31/12/1899,Ali,,Dhaka
    3,14/11/2062,Ali,,Dhaka
    4,1/2/2020,???? ???,,Dhaka
    5,1/2/2020,-,,Dhaka
    6,1/2/2020,Ali,???,Dhaka
    7,1/2/2020,Ali,,1207
    2.02627E+16,1/2/2020,Ali,,Dhaka
    8,1/2/2020,Ali,,"Savar
    9,1/2/2020,Rina,,Dhaka"
    10,1/2/2020,Ali,,"House 1, Road 2,
    Savar, Dhaka"
    """
  with_office(plain_office(rows), () => {
    run = run_command(print_from(101))
    expect run.stdout == """
      1: blank 101, fits as it is
      10: blank 102, fits as it is
      Wrote o/batches/1, for 2 blanks

      """
    expect run.exit_code == 1 and run.stderr.lines().size == 8
    expect run.stderr.contains("2.02627E+16")
  })
}

test "a place name isn't cut in two for want of a space after a comma" with scenarios {
  address = "Charpara,Ashuganj-Bazar,Ashuganj,Brahmanbaria,Chattogram-3402,Bangladesh"
  records = example_lines()[..2].join("\n").replace("Charpara, Savar, Dhaka", address)
  with_office(TestOffice { ..example_office(), records }, () => {
    expect not run_command("proof o records.csv").stdout.contains("split")
    expect printed_lines(written("o/proof.html")).last_items(2)
      == ["Charpara,Ashuganj-Bazar,Ashuganj,", "Brahmanbaria,Chattogram-3402,Bangladesh"]
  })
}

test "only an address breaks after a comma, and at no other mark" with scenarios {
  rows = """
    1,1/2/2020,Ali,,"Charpara,Ashuganj,Brahmanbaria"
    2,1/2/2020,Ali,,"Charpara,Ashuganj,Brahmanbaria,Chattogram,3402"
    3,1/2/2020,"Abdullah,Mohammad,Shamsuzzaman",,Dhaka
    4,1/2/2020,Ali,,Charpara-Ashuganj-Brahmanbaria
    """
  with_office(plain_office(rows), () => {
    expect run_command("proof o records.csv") == CommandResult {
      stdout: """
        1: fits as it is
        2: address: 84% wide
        3: name: 11.5 pt, 82% wide
        4: address: 11.5 pt, 82% wide
        Wrote proof.html and proof-continuation.html in o

        """,
    }
  })
}

fn expect_proof_report(report: Str) {
  expect run_command("proof o records.csv")
    == CommandResult { stdout: "{report}\nWrote proof.html and proof-continuation.html in o\n" }
}

test "a box that says true is abbreviated as a last resort before a sheet" with scenarios {
  rows = """
    1,Savar Health Complex,Dhaka
    2,Dhaka Medical College Hospital,Dhaka
    3,"{hospital}",Dhaka
    4,"{long_hospital}",Dhaka
    5,"sir salimullah medical college hospital, dhaka",Dhaka
    """
  with_office(place_office(place_boxes(true, none), rows), () => {
    expect_proof_report("""
      1: fits as it is
      2: place: 11.5 pt, 82% wide
      3: place: abbreviated, 94% wide
      4: place: on a continuation sheet
      5: place: on a continuation sheet
      """)
    proofs = written("o/proof.html")
    expect proofs.contains(">place: abbreviated, 94% wide</text>")
    expect printed_lines(proofs)[4] == "Sir Salimullah MCH, Dhaka"
    expect printed_lines(written("o/proof-continuation.html"))[2] == long_hospital
  })
}

test "with no setting, just an address is abbreviated" with scenarios {
  with_office(place_office(place_boxes(none, none), "3,\"{hospital}\",\"{village}\""), () => {
    expect_proof_report(
      "3: place: on a continuation sheet; address: abbreviated, 10.0 pt, 80% wide"
    )
  })
}

test "two boxes that show the same field may differ" with scenarios {
  rows = "1,\"{hospital}\",Dhaka\n2,Savar,\"{village}\""
  with_office(place_office(twin_boxes(false, true), rows), () => {
    expect_proof_report("""
      1: fits as it is
      2: address: on a continuation sheet; address: abbreviated, 10.0 pt, 80% wide
      """)
  })
}

test "the setting doesn't change where a line may break" with scenarios {
  cell = `"Charpara,Ashuganj,Brahmanbaria,Chattogram"`
  with_office(place_office(place_boxes(true, false, lines: 2), "1,{cell},{cell}"), () => {
    expect_proof_report("1: place: a word is split")
  })
}

test "print and sheets follow the setting, with a register from before it" with scenarios {
  older = """
    \{"events": [
      \{"event": "received", "first": 101, "last": 200},
      \{"event": "issued", "blank": 101, "record": "3", "batch": 1, "printer": "desk",
       "fingerprint": "2cda831b8f58cd9e794e48ac3a6cae9ba1c83ce9f6cd1b356a9768f82216f26f",
       "at": "2026-12-01T05:00:00Z"}]}
    """
  office = place_office(place_boxes(true, false), long_place_rows)
  with_office(TestOffice { ..office, blanks: :saved(older) }, () => {
    expect run_command(print_from(102)) == CommandResult {
      stdout: """
        1: blank 102, place: abbreviated, 94% wide
        2: blank 103, address: on a continuation sheet
        3: already has blank 101, from batch 1
        Wrote o/batches/2, for 2 blanks

        """,
    }

    expect printed_lines(written("o/batches/2/overlays.html"))
      == ["Sir Salimullah MCH, Dhaka", "Dhaka", "Savar", "*"]
    sheets = written("o/batches/2/continuation.html")
    expect printed_lines(sheets) == ["2", "address", village]
    expect run_command("sheets o 2 records.csv")
      == CommandResult { stdout: "2: blank 103\nWrote o/batches/2/continuation.html\n" }
    expect written("o/batches/2/continuation.html") == sheets
  })
}

test "changing the setting changes neither who passes nor what counts as printed" with scenarios {
  settings: List<Bool?> = [none, true, false]
  (before, after) = (settings[each(0..3)], settings[each(0..3)])
  with_office(place_office(place_boxes(before, before), long_place_rows + "\n4,1207,1207"), () => {
    refused = "certs: refused line 5, record 4: address: it has no letters\n"
    expect run_command(print_from(101)).stderr == refused
    write_file("o/form.json", form_with(place_boxes(after, after)))
    expect run_command(print_from(104)) == CommandResult {
      exit_code: 1,
      stdout: """
        1: already has blank 101, from batch 1
        2: already has blank 102, from batch 1
        3: already has blank 103, from batch 1
        There's nothing to print

        """,
      stderr: refused,
    }

    // An older batch's sheets follow today's setting, and have their entries in full.
    make_register_older()
    expect run_command("sheets o 1 records.csv").exit_code == 0
    sheets = written("o/batches/1/continuation.html")
    expect sheets.count(hospital) == if after == true { 0 } else { 2 }
    expect sheets.count(village) == if after == false { 2 } else { 0 }
  })
}

// Batch 1 has records 1 to 5 on blanks 101 to 105, and continuation sheets for 3 and 5.
pub fn with_printed_batch(scene: fn()) {
  with_office(plain_office(plain_rows([1, 2, 3, 4, 5], continued: [3, 5])), () => {
    expect run_command(print_from(101)) == CommandResult {
      stdout: """
        1: blank 101, fits as it is
        2: blank 102, fits as it is
        3: blank 103, name: on a continuation sheet
        4: blank 104, fits as it is
        5: blank 105, name: on a continuation sheet
        Wrote o/batches/1, for 5 blanks

        """,
    }

    scene()
  })
}

pub fn confirm_pile(batch: Int, rows: Str) -> CommandResult {
  write_file("pile.csv", "first,last,page\n{rows}\n")
  run_command("confirm o {batch} --pile pile.csv")
}

// Returns the id on each of a batch's continuation sheets, and the blank that the sheet names.
pub fn sheet_owners(batch: Int) -> List<Text> {
  pages_of("o/batches/{batch}/continuation.html").map(sheet => {
    blank = sheet.cut_text("for certificate no. ").1 else panic("a sheet names its blank")
    "{printed_lines(sheet)[0]} on {blank.cut('<').0}"
  })
}

pub fn expect_nothing_printed(message: Str) {
  before = written("o/register.json")
  expect run_command(print_from(101)) == refusal(message)
  expect written("o/register.json") == before
  expect read_file("o/batches/1/overlays.html") is none
}

// The births' office, with a printer whose crosses landed on these four lines.
fn office_with_crosses(left: Str, right: Str, top: Str, bottom: Str) -> TestOffice {
  printer = """
    \{"top_left": \{"x_mm": {left}, "y_mm": {top}}, "top_right": \{"x_mm": {right}, "y_mm": {top}},
     "bottom_left": \{"x_mm": {left}, "y_mm": {bottom}},
     "bottom_right": \{"x_mm": {right}, "y_mm": {bottom}}}
    """
  TestOffice { ..birth_office(), printer }
}

test "a test page that was printed with fit to page is refused" with scenarios {
  message = "printers/desk.json: top_left and top_right are 159.80 mm apart, which is over 2% from "
    + "the 170.00 mm that was drawn. Print the test page at 100%, and measure it again"
  with_office(office_with_crosses("25.1", "184.9", "27.7", "269.3"), () => {
    expect_nothing_printed(message)
    expect run_command("test-page o --printer desk") == refusal(message)
    expect read_file("o/test-page.html") is none
  })
}

test "a test page that's exactly 2% out is corrected" with scenarios {
  with_office(office_with_crosses("21.7", "188.3", "17.43", "279.57"), () => {
    expect run_command(print_from(101)) == CommandResult {
      stdout: """
        1: blank 101, fits as it is
        7002: blank 102, place: on a continuation sheet
        3: blank 103, place: on a continuation sheet
        Wrote o/batches/1, for 3 blanks

        """,
    }

    expect written("o/batches/1/overlays.html").contains("matrix(1.020408 ")
  })
}

pub const sheets_advice = "Its continuation sheets may name the wrong blanks: run sheets.\n"

// As an earlier version would have saved it, with only the members that its issues had.
pub fn make_register_older() {
  saved = json.decode<OlderRegister>(written("o/register.json"))
  write_file("o/register.json", json.encode(saved))
}

data OlderEvent {
  event: Text,
  first: Int?,
  last: Int?,
  blank: Int?,
  record: Text?,
  fingerprint: Text?,
  batch: Int?,
  printer: Text?,
  at: Text?,
}

data OlderRegister { events: List<OlderEvent> }
OlderRegister is json.Json
