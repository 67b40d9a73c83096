// Reads the records, checks each one, and lays out those that pass.
import codec
import csv
import json
import sha256
import ./abbreviations { Abbreviations }
import ./checks
import ./clusters
import ./entries { Entry }
import ./form { Form }
import ./problem { Problem }
import ./widths { Cluster, Widths, spelling }

// Only this module can make one, so a Certificate is always a record that passed its checks.
pub type Certificate {
  pub readonly record: Text,
  pub readonly measured_id: List<Cluster>,
  pub readonly entries: List<Entry>,
}

// Tells a record that was printed before from a different one with the same id, without keeping
// anybody's details in the register.
pub fn Certificate.fingerprint(self) -> Text {
  filled = @entries.filter_map(entry => {
    if entry.text.is_empty() { none } else { [entry.box.field, spelling(entry.text)] }
  })

  var fields = filled.map(pair => json.encode(pair)).sorted()
  fields.dedup()
  codec.hex(sha256.sha256(fields.join("")))
}

pub data Refused { line: Size, record: Text, faults: List<Text> }

pub fn Refused.message(self) -> Text { "line {@line}, record {@record}: {@faults.join("; ")}" }

pub data Checked { passed: List<Certificate>, refused: List<Refused> }

type Row { line: Size, id: Text, cells: List<Text> }
type Sheet { columns: Map<Text, Size>, column_count: Size, rows: List<Row> }

// Rows are read untyped, so that one with a stray comma fails alone and not the whole file.
fn read_sheet(text: Str, form: Form) -> Sheet {
  var reader = csv.reader(text, ','), columns = Map<Text, Size>(), rows = List<Row>()
  header = if reader.next() { reader.row.map(name => clusters.tidy(name)) } else { [] }
  for field in ["id"] + form.boxes.map(box => box.field) {
    column = header.find(field) else fail Problem { message: "there's no column named {field}" }
    if header.count(name => name == field) > 1 {
      fail Problem { message: "more than one column is named {field}" }
    }

    columns[field] = column
  }

  while reader.next() {
    if reader.row.all(cell => cell.is_blank()) { continue }
    id = if reader.row.get(columns["id"]) is some(cell) { checks.canonical_id(cell) } else { "" }
    rows.push(Row { line: reader.line, id, cells: reader.row })
  }

  Sheet { columns, column_count: header.size, rows }
}

// Fails with all that's wrong with the row, so that staff can mend it in one go.
fn Sheet.certificate(
  self,
  row: Row,
  is_repeated: Bool,
  form: Form,
  widths: Widths,
  abbreviations: Abbreviations,
) -> Certificate {
  claim if succeeds { not is_repeated and not row.id.is_empty() }
  claim if succeeds { result.entries.size == form.boxes.size }

  var faults = List<Text>(), entries = List<Entry>()
  if row.cells.size != @column_count {
    faults.push("it has {row.cells.size} cells, and there are {@column_count} columns")
    fail Refused { line: row.line, record: row.id, faults }
  }

  if row.id.is_empty() {
    faults.push("id: it's empty")
  } else if is_repeated {
    faults.push("id: another row has it too")
  }

  measured_id = widths.measure(row.id) catch e {
    faults.push("id: {e}")
    []
  }

  for box in form.boxes {
    text = clusters.tidy(row.cells[@columns[box.field]])
    if checks.fault(text, box) is some(fault) {
      faults.push("{box.field}: {fault}")
      continue
    }

    measured = widths.measure(text) catch e {
      faults.push("{box.field}: {e}")
      continue
    }

    entries.push(Entry.place(measured, box, abbreviations))
  }

  if not faults.is_empty() { fail Refused { line: row.line, record: row.id, faults } }
  Certificate { record: row.id, measured_id, entries }
}

// Rows that share an id all fail, since there's no telling which is right.
pub fn check(text: Str, form: Form, widths: Widths, abbreviations: Abbreviations) -> Checked {
  sheet = read_sheet(text, form) catch csv.ParseError(e) { fail Problem { message: "{e}" } }
  var rows_with_id = Map<Text, Int>(), checked = Checked { passed: [], refused: [] }
  for row in sheet.rows { rows_with_id.increment(row.id) }
  for row in sheet.rows {
    is_repeated = rows_with_id[row.id] > 1
    certificate = sheet.certificate(row, is_repeated, form, widths, abbreviations) catch refused {
      checked.refused.push(refused)
      continue
    }

    checked.passed.push(certificate)
  }

  checked
}
