// The register as an auditor reads it: every blank in order, and what became of it.
import csv
import ./register { Blank, Register }

// `first` and `last` differ only for a run of unused blanks.
data Row { first: Int, last: Int, status: Status }
type Status = unused | issued | spoiled

fn rows(register: Register) -> List<Row> {
  var used = (register.issues.keys() + register.spoils.keys()).sorted(), listed = List<Row>()
  used.dedup()
  for range in register.stock.sorted_by(range => range.first) {
    var next: Int = range.first
    for blank in used.filter(blank => range.has(blank)) {
      if next < blank {
        listed.push(Row { first: next, last: blank - 1, status: :unused })
      }

      status: Status = if register.spoils.has(blank) { :spoiled } else { :issued }
      listed.push(Row { first: blank, last: blank, status })
      next = blank + 1
    }

    if next <= range.last {
      listed.push(Row { first: next, last: range.last, status: :unused })
    }
  }

  listed
}

pub fn as_csv(register: Register) -> Text {
  // A spreadsheet would round a 17-digit id, unless its column is marked as holding codes.
  var out = csv.Writer.for_people(',', [:codes, :codes, :general, :codes], line_ending: :lf)
  out.write_row([
    "first", "last", "status", "record", "batch", "printer", "issued", "spoiled", "reason",
  ])
  for row in rows(register) {
    issue_cells: List<Text> = if register.issues.get(row.first) is some(issue) {
      [issue.record, "{issue.batch}", issue.printer, "{issue.at}"]
    } else {
      ["", "", "", ""]
    }

    spoil_cells: List<Text> = if register.spoils.get(row.first) is some(spoil) {
      ["{spoil.at}", spoil.reason]
    } else {
      ["", ""]
    }

    out.write_row(["{row.first}", "{row.last}", "{row.status}"] + issue_cells + spoil_cells)
  }

  "\u{feff}{out.take_text()}"  // Without this mark, Excel garbles a reason that's in Bengali.
}

pub fn totals(register: Register) -> Text {
  received = register.stock.sum(range => range.last - range.first + 1)
  listed = rows(register)
  counts = Status.all.map(status => {
    count = listed.filter(row => row.status == status).sum(row => row.last - row.first + 1)
    "{count} {status}"
  })

  "{received} received: {counts.join(", ")}"
}
