// What the tests in commands/ share. They run the real main on a simulated machine, in one of the
// offices of offices.tests.
import csv
import json
import server/scenarios { CommandResult, read_file, run_command, write_file }
import ./offices { TestOffice, plain_office, plain_rows }
import ./samples { printed_lines }

// Runs the scene with the office in o/, its printer named desk, and its records in records.csv.
pub fn with_office(office: TestOffice, scene: fn()) {
  var files: List<(Str, [u8])> = [
    ("o/form.json", office.form.bytes),
    ("o/widths.csv", office.widths.bytes),
    ("o/abbreviations.csv", office.abbreviations.bytes),
    ("o/printers/desk.json", office.printer.bytes),
    ("records.csv", office.records.bytes),
  ]
  if office.blanks is :saved(register) { files.push(("o/register.json", register.bytes)) }

  scenarios.run(main, autostart: false, files: files[..], () => {
    if office.blanks is :received(first, last) {
      expect run_command("receive o {first} {last}").exit_code == 0
    }

    scene()
  })
}

pub fn written(path: Str) -> Text { read_file(path) else panic("{path} wasn't written") }

// Returns the markup of each page in a file that the program wrote.
pub fn pages_of(path: Str) -> List<Text> {
  written(path).split_text("<section>").list()[1..].map(page => "{page}")
}

pub fn refusal(message: Str) -> CommandResult {
  CommandResult { exit_code: 2, stderr: "certs: {message}\n" }
}

// What `proof` and `print` say of the example's faulty record.
pub const fourth_is_refused = "certs: refused line 5, record 20262692501000104: "
  + "born: it isn't a date such as 31/12/2026; mother: it's empty\n"

// Returns each row's first blank, last blank, status, record and batch.
pub fn register_rows() -> List<Text> {
  csv.rows(run_command("register o").stdout, ',')[1..].map(row => "{row[..5].join(" ").trim()}")
}

pub fn print_from(first_blank: Int) -> Text {
  "print o records.csv --printer desk --first-blank {first_blank}"
}

// The plain office, once batch 1 has records 1 to 5 on blanks 101 to 105, and continuation sheets
// for 3 and 5.
pub fn with_printed_batch(scene: fn()) {
  with_office(plain_office(plain_rows([1, 2, 3, 4, 5], continued: [3, 5])), () => {
    expect run_command(print_from(101)) == CommandResult {
      stdout: """
        1: blank 101, fits as it is
        2: blank 102, fits as it is
        3: blank 103, name: on a continuation sheet
        4: blank 104, fits as it is
        5: blank 105, name: on a continuation sheet
        Wrote o/batches/1, for 5 blanks

        """,
    }

    scene()
  })
}

pub fn confirm_pile(batch: Int, rows: Str) -> CommandResult {
  write_file("pile.csv", "first,last,page\n{rows}\n")
  run_command("confirm o {batch} --pile pile.csv")
}

// Returns the id on each of a batch's continuation sheets, and the blank that the sheet names.
pub fn sheet_owners(batch: Int) -> List<Text> {
  pages_of("o/batches/{batch}/continuation.html").map(sheet => {
    blank = sheet.cut_text("for certificate no. ").1 else panic("a sheet names its blank")
    "{printed_lines(sheet)[0]} on {blank.cut('<').0}"
  })
}

pub fn expect_nothing_printed(message: Str) {
  before = written("o/register.json")
  expect run_command(print_from(101)) == refusal(message)
  expect written("o/register.json") == before
  expect read_file("o/batches/1/overlays.html") is none
}

pub const sheets_advice = "Its continuation sheets may name the wrong blanks: run sheets.\n"

// As an earlier version would have saved it, with only the members that its issues had.
pub fn make_register_older() {
  saved = json.decode<OlderRegister>(written("o/register.json"))
  write_file("o/register.json", json.encode(saved))
}

data OlderEvent {
  event: Text,
  first: Int?,
  last: Int?,
  blank: Int?,
  record: Text?,
  fingerprint: Text?,
  batch: Int?,
  printer: Text?,
  at: Text?,
}

data OlderRegister { events: List<OlderEvent> }
OlderRegister is json.Json
