// Reads the records, checks each one, and lays out those that pass.
import codec
import json
import sha256
import time
import ./abbreviations { Abbreviations }
import ./checks
import ./clusters
import ./csv_files { Table }
import ./entries { Entry }
import ./form { Form, FormBox }
import ./problem { Problem }
import ./widths { Cluster, Widths, letters, spelling }

// Only this module can make one, so a Certificate is always a record that passed its checks.
pub type Certificate {
  pub readonly record: Text,
  pub readonly measured_id: List<Cluster>,
  pub readonly entries: List<Entry>,
}
  // No blank is spent on a record with no id, or with a required box left empty.
  claim not @record.is_empty()
  claim every entry in @entries { entry.box.is_optional or not entry.text.is_empty() }
  // Nor on a name or an address that has no letter, unless it's optional and was left out.
  claim every entry in @entries { checks.is_legible(letters(entry.text), entry.box) }

// Tells a record that was printed before from a different one with the same id, without keeping
// anybody's details in the register.
pub fn Certificate.fingerprint(self) -> Text {
  filled = @entries.filter_map(entry => {
    if entry.text.is_empty() { none } else { [entry.box.field, spelling(entry.text)] }
  })

  var fields = filled.map(pair => json.encode(pair)).sorted()
  fields.dedup()
  codec.hex(sha256.sha256(fields.join("")))
}

pub spec fn Certificate.continues(self, field: Str) -> Bool {
  any entry in @entries { entry.box.field == field and entry.placement is :continued }
}

// Each is listed once and in order, however the form arranges its boxes.
pub fn Certificate.continued_fields(self) -> List<Text> {
  claim every field: Text { result.has(field) == @continues(field) }

  var fields = List<Text>()
  for entry in @entries {
    if entry.placement is :continued { fields.push(entry.box.field) }
  }

  fields.sort()
  fields.dedup()
  fields
}

pub data Refused { line: Size, record: Text, faults: List<Text> }

pub fn Refused.message(self) -> Text { "line {@line}, record {@record}: {@faults.join("; ")}" }

pub data Checked { passed: List<Certificate>, refused: List<Refused> }

type Row { line: Size, id: Text, cells: List<Text> }

type Spreadsheet { header: List<Text>, columns: Map<Text, Size>, rows: List<Row> }
  // A field is looked up in the column that has its name.
  claim every field, column in @columns { @header.get(column) == field }

fn Spreadsheet.of(file: Table, form: Form) -> Spreadsheet {
  // It has the file's header, and each of the file's rows.
  claim if succeeds {
    result.header == file.header.map(name => clusters.tidy(name))
      and result.rows.map(row => csv_files.Row { line: row.line, cells: row.cells }) == file.rows
  }

  claim if succeeds {
    result.columns.has("id") and every box in form.boxes { result.columns.has(box.field) }
  }

  claim if succeeds {
    every row in result.rows {
      if row.cells.get(result.columns["id"]) is some(cell) { row.id == checks.canonical_id(cell) }
    }
  }

  var columns = Map<Text, Size>(), rows = List<Row>()
  header = file.header.map(name => clusters.tidy(name))
  for field in ["id"] + form.boxes.map(box => box.field) {
    column = header.find(field) else fail Problem { message: "there's no column named {field}" }
    if header.count(name => name == field) > 1 {
      fail Problem { message: "more than one column is named {field}" }
    }

    columns[field] = column
  }

  for row in file.rows {
    id = if row.cells.get(columns["id"]) is some(cell) { checks.canonical_id(cell) } else { "" }
    rows.push(Row { line: row.line, id, cells: row.cells })
  }

  Spreadsheet { header, columns, rows }
}

// What the row has in the column that's named for this field.
spec fn Spreadsheet.cell(self, row: Row, field: Str) -> Str {
  row.cells.get(@columns.get(field) else -1) else ""
}

spec fn can_measure(text: Str, widths: Widths) -> Bool {
  widths.covers(clusters.split(clusters.tidy(text)))
}

// `measured` has every letter of the text, in whole clusters that have the table's widths.
spec fn is_measure_of(measured: [Cluster], text: Str, widths: Widths) -> Bool {
  letters(measured) == clusters.tidy(text)
    and widths.gives(clusters.split(clusters.tidy(text)), measured)
}

spec fn can_fill(cell: Str, box: FormBox, widths: Widths, today: time.Date) -> Bool {
  checks.fault(clusters.tidy(cell), box, today) is none and can_measure(cell, widths)
}

// Says that each of the row's cells is under its own column's name.
spec fn Spreadsheet.lines_up(self, row: Row) -> Bool {
  row.cells.size == @header.size and every at, cell in row.cells {
    cell.is_blank() or any column, name in @header { at <= column and not name.is_blank() }
  }
}

spec fn Spreadsheet.has_sound_id(self, row: Row, form: Form) -> Bool {
  not row.id.is_empty()
    and checks.id_fault(@cell(row, "id"), form.id_digits) is none
    and @rows.count(other => other.id == row.id) <= 1
}

spec fn Spreadsheet.is_sound(self, row: Row, form: Form, widths: Widths, today: time.Date) -> Bool {
  @lines_up(row)
    and (every cell in row.cells {
      not (cell.has('\n') or cell.has('\r')) or cell.count(",") < @header.size - 1
    })
    and @has_sound_id(row, form)
    and can_measure(row.id, widths)
    and every box in form.boxes { can_fill(@cell(row, box.field), box, widths, today) }
}

// The certificate has the row's id, and each of the form's boxes has all of the row's own cell.
spec fn Spreadsheet.became(
  self,
  row: Row,
  form: Form,
  widths: Widths,
  certificate: Certificate,
) -> Bool {
  certificate.record == row.id
    and is_measure_of(certificate.measured_id, row.id, widths)
    and certificate.entries.size == form.boxes.size
    and every at, entry in certificate.entries {
      entry.box == form.boxes[at] and is_measure_of(entry.text, @cell(row, entry.box.field), widths)
    }
}

// Says why the row's cells can't be matched to the columns, or returns none if they can.
fn Spreadsheet.shape_fault(self, row: Row) -> Text? {
  claim (result is none) == @lines_up(row)

  if row.cells.size != @header.size {
    return "it has {row.cells.size} cells, and there are {@header.size} columns"
  }

  if csv_files.is_spilled(row.cells, @header) { return "it has text after the last named column" }
  none
}

fn Spreadsheet.id_faults(self, row: Row, is_repeated: Bool, form: Form) -> List<Text> {
  proved require is_repeated == (@rows.count(other => other.id == row.id) > 1)
  claim result.is_empty() == @has_sound_id(row, form)

  if row.id.is_empty() { return ["id: it's empty"] }
  var faults = List<Text>()
  if checks.id_fault(row.cells[@columns["id"]], form.id_digits) is some(fault) {
    faults.push("id: {fault}")
  }

  if is_repeated { faults.push("id: another row has it too") }
  faults
}

// Returns the cell's clusters, or fails with the reason that it can't go in the box.
fn measure_for(box: FormBox, cell: Str, widths: Widths, today: time.Date) -> List<Cluster> {
  claim succeeds == can_fill(cell, box, widths, today)
  claim if succeeds { is_measure_of(result, cell, widths) }

  if checks.fault(clusters.tidy(cell), box, today) is some(fault) {
    fail Problem { message: fault }
  }

  widths.measure(cell) catch e { fail Problem { message: "{e}" } }
}

fn Row.refused(self, take faults: List<Text>) -> Refused {
  Refused { line: @line, record: @id, faults }
}

// Fails with all that's wrong with the row, so that staff can mend it in one go.
fn Spreadsheet.certificate(
  self,
  row: Row,
  is_repeated: Bool,
  form: Form,
  widths: Widths,
  abbreviations: Abbreviations,
  today: time.Date,
) -> Certificate {
  proved require is_repeated == (@rows.count(other => other.id == row.id) > 1)
  claim succeeds == @is_sound(row, form, widths, today)
  claim if succeeds { @became(row, form, widths, result) }
  claim if fails refused {
    refused.line == row.line and refused.record == row.id and not refused.faults.is_empty()
  }

  if @shape_fault(row) is some(fault) { fail row.refused([fault]) }

  var faults = List<Text>(), entries = List<Entry>()
  if csv_files.is_merged(row.cells, @header) {
    faults.push("stray quotes seem to have merged it with the next row")
  }

  faults.append(@id_faults(row, is_repeated, form))
  measured_id = widths.measure(row.id) catch e {
    faults.push("id: {e}")
    []
  }

  spec was_sound = faults.is_empty()
  for at, box in form.boxes {
    invariant faults.is_empty()
      == (was_sound and every done in form.boxes[..at] {
        can_fill(@cell(row, done.field), done, widths, today)
      })

    invariant if faults.is_empty() {
      entries.size == at and every i, entry in entries {
        entry.box == form.boxes[i]
          and is_measure_of(entry.text, @cell(row, entry.box.field), widths)
      }
    }

    measured = measure_for(box, row.cells[@columns[box.field]], widths, today) catch problem {
      faults.push("{box.field}: {problem.message}")
      continue
    }

    entries.push(Entry.place(measured, box, abbreviations))
  }

  if not faults.is_empty() { fail row.refused(faults) }
  Certificate { record: row.id, measured_id, entries }
}

// Rows that share an id all fail, since there's no telling which is right.
fn Spreadsheet.check(
  self,
  form: Form,
  widths: Widths,
  abbreviations: Abbreviations,
  today: time.Date,
) -> Checked {
  // Each sound row is passed, and each other row is refused, once and in order.
  spec sound = @rows.filter(row => @is_sound(row, form, widths, today))
  spec unsound = @rows.filter(row => not @is_sound(row, form, widths, today))
  claim result.passed.size == sound.size
    and every at, row in sound { @became(row, form, widths, result.passed[at]) }
  claim result.refused.map(refused => refused.line) == unsound.map(row => row.line)

  // So no record can be mistaken for another that already has a blank.
  claim every i, one in result.passed {
    every j, other in result.passed { i == j or one.record != other.record }
  }

  var rows_with_id = Map<Text, Int>(), checked = Checked { passed: [], refused: [] }
  for at, row in @rows {
    invariant every id: Text {
      (rows_with_id.get(id) else 0) == @rows[..at].count(other => other.id == id)
    }

    rows_with_id.increment(row.id)
  }

  for at, row in @rows {
    spec passed = @rows[..at].filter(done => @is_sound(done, form, widths, today))

    invariant checked.passed.size == passed.size
      and every i, done in passed { @became(done, form, widths, checked.passed[i]) }
    invariant checked.refused.map(refused => refused.line)
      == @rows[..at].filter(done => not @is_sound(done, form, widths, today)).map(done => done.line)

    is_repeated = rows_with_id[row.id] > 1
    certificate = @certificate(row, is_repeated, form, widths, abbreviations, today) catch refused {
      checked.refused.push(refused)
      continue
    }

    checked.passed.push(certificate)
  }

  checked
}

pub fn check(
  text: Str,
  form: Form,
  widths: Widths,
  abbreviations: Abbreviations,
  today: time.Date,
) -> Checked {
  claim if succeeds {
    result == Spreadsheet.of(csv_files.read(text), form).check(form, widths, abbreviations, today)
  }

  Spreadsheet.of(csv_files.read(text), form).check(form, widths, abbreviations, today)
}
