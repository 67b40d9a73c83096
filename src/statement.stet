// The register as an auditor reads it: every blank in order, and what became of it, and then
// every withdrawal and every correction.
import csv
import ./events { Correction, Event, Withdrawal }
import ./ranges { Blank, Range, is_ascending }
import ./register { Register }

// `first` and `last` differ only for a run of unused blanks.
data Row { first: Int, last: Int, status: Status }
type Status = unused | issued | spoiled

spec fn true_status(register: Register, blank: Int) -> Status {
  if register.spoils.has(blank) { return :spoiled }
  if register.issues.has(blank) { :issued } else { :unused }
}

// The rows go upward without overlapping, so no blank is listed twice.
spec fn goes_upward(listed: [Row]) -> Bool {
  every i, one in listed {
    every j, other in listed { i >= j or one.last < other.first }
  }
}

spec fn is_listed(listed: [Row], blank: Int) -> Bool {
  any row in listed { row.first <= blank <= row.last }
}

spec fn is_true(row: Row, register: Register) -> Bool {
  row.first <= row.last
    and (row.status is :unused or row.first == row.last)
    and every blank in row.first..=row.last { true_status(register, blank) == row.status }
}

// `used` is the blanks in this range that were issued or spoiled.
fn range_rows(register: Register, range: Range, used: [Blank]) -> List<Row> {
  proved require is_ascending(used)

  proved require every blank: Blank {
    used.has(blank) == (range.has(blank) and register.is_used(blank))
  }

  claim goes_upward(result)
  claim every row in result {
    is_true(row, register) and range.first <= row.first and row.last <= range.last
  }

  claim every blank in range.first..=range.last { is_listed(result, blank) }

  var listed = List<Row>(), next: Int = range.first
  for at, blank in used {
    invariant next == if at == 0 { range.first } else { used[at - 1] + 1 }
    invariant every row in listed {
      is_true(row, register) and range.first <= row.first and row.last < next
    }

    invariant every below in range.first..next { is_listed(listed, below) }

    if next < blank {
      listed.push(Row { first: next, last: blank - 1, status: :unused })
    }

    status: Status = if register.spoils.has(blank) { :spoiled } else { :issued }
    listed.push(Row { first: blank, last: blank, status })
    next = blank + 1
  }

  if next <= range.last {
    listed.push(Row { first: next, last: range.last, status: :unused })
  }

  listed
}

fn rows(register: Register) -> List<Row> {
  // Every blank that was received is listed once, with its true status, and no other is.
  claim goes_upward(result)
  claim every row in result { is_true(row, register) }
  claim every blank: Blank { is_listed(result, blank) == register.is_received(blank) }

  used = register.used_blanks()
  var listed = List<Row>()
  ranges = register.stock.sorted_by(range => range.first)

  // Ranges don't overlap, so each one's rows come after those of the one before.
  prove every i, one in ranges {
    every j, other in ranges { i >= j or one.last < other.first }
  }

  for at, range in ranges {
    invariant every row in listed {
      is_true(row, register) and at > 0 and row.last <= ranges[at - 1].last
    }

    invariant every blank: Blank {
      is_listed(listed, blank) == ranges[..at].any(done => done.has(blank))
    }

    in_range = used.filter(blank => range.has(blank))
    listed.append(range_rows(register, range, in_range))
  }

  listed
}

fn cells(register: Register, row: Row) -> List<Text> {
  claim result.size == 9
  claim result[0] == "{row.first}" and result[1] == "{row.last}" and result[2] == row.status.name
  claim result[3] == (register.issues.get(row.first)?.record else "")
  claim result[8] == (register.spoils.get(row.first)?.reason else "")

  issue_cells: List<Text> = if register.issues.get(row.first) is some(issue) {
    [issue.record, "{issue.batch}", issue.printer, "{issue.at}"]
  } else {
    ["", "", "", ""]
  }

  spoil_cells: List<Text> = if register.spoils.get(row.first) is some(spoil) {
    ["{spoil.at}", spoil.reason]
  } else {
    ["", ""]
  }

  ["{row.first}", "{row.last}", "{row.status}"] + issue_cells + spoil_cells
}

// These numbers may have been received again, so the row takes nothing from the blanks.
fn withdrawal_cells(event: Event) -> List<Text>? {
  claim (result is not none) == (event is :withdrawn(_))
  claim if event is :withdrawn(withdrawal) and result is some(row) {
    row.size == 9
      and row[0] == "{withdrawal.range.first}"
      and row[1] == "{withdrawal.range.last}"
      and row[2] == "withdrawn"
      and row[8] == withdrawal.reason
  }

  :withdrawn(Withdrawal { range, reason, .. }) = event else return none
  ["{range.first}", "{range.last}", "withdrawn", "", "", "", "", "", reason]
}

fn correction_cells(correction: Correction, batch: Size) -> List<Text> {
  [
    "{correction.blank}",
    "{correction.blank}",
    "corrected",
    correction.was else "",
    "{batch}",
    "",
    "",
    "",
    "",
  ]
}

fn correction_rows(event: Event) -> List<List<Text>> {
  claim event is :confirmed(_) or result.is_empty()
  claim if event is :confirmed(confirmation) {
    result.size == confirmation.corrections.size
      and every at, correction in confirmation.corrections {
        result[at].size == 9
          and result[at][0] == "{correction.blank}"
          and result[at][1] == "{correction.blank}"
          and result[at][2] == "corrected"
          and result[at][3] == (correction.was else "")
          and result[at][4] == "{confirmation.batch}"
      }
  }

  :confirmed(confirmation) = event else return []
  confirmation.corrections.map(correction => correction_cells(correction, confirmation.batch))
}

const header: List<Text> = [
  "first", "last", "status", "record", "batch", "printer", "issued", "spoiled", "reason",
]

// Without this, Excel garbles a reason that's in Bengali.
const byte_order_mark = "\u{feff}"

pub fn as_csv(register: Register) -> Text {
  // The text reads back as the header, the cells of each row, each withdrawal and each correction.
  claim result.starts_with(byte_order_mark)
    and csv.is_written_table(
      result.bytes[byte_order_mark.size..],
      [header]
        + rows(register).map(row => cells(register, row))
        + register.history.filter_map(withdrawal_cells)
        + register.history.flat_map(correction_rows),
      ',',
      true,
    )

  // A spreadsheet would round a 17-digit id, unless its column is marked as holding codes.
  var out = csv.Writer.for_people(',', [:codes, :codes, :general, :codes], line_ending: :lf)
  lines = [header]
    + rows(register).map(row => cells(register, row))
    + register.history.filter_map(withdrawal_cells)
    + register.history.flat_map(correction_rows)
  for at, line in lines {
    invariant csv.is_written_table(out.pending_text(), lines[..at], ',', true)

    spec written = out.pending_text()
    out.write_row(line)
    proof csv.written_table_grows(out.pending_text(), written, lines, at, out)
  }

  "{byte_order_mark}{out.take_text()}"
}

pub fn totals(register: Register) -> Text {
  received = register.stock.sum(range => range.last - range.first + 1)
  listed = rows(register)
  counts = Status.all.map(status => {
    count = listed.filter(row => row.status == status).sum(row => row.last - row.first + 1)
    "{count} {status}"
  })

  "{received} received: {counts.join(", ")}"
}

// Returns a line for each batch, in order.
pub fn batch_lines(register: Register) -> List<Text> {
  register.batches.keys().sorted().map(batch => {
    status = if register.confirmed.has(batch) { "confirmed" } else { "not confirmed" }
    "Batch {batch}, for {register.printer_of(batch)}: {status}"
  })
}
