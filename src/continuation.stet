// Continuation sheets: plain A4 pages that carry, in full, each entry that didn't fit its box.
import markup
import ./drawing { Page, lettered, line_text, remark }
import ./entries { Entry }
import ./fitting { Layout, line_capacity }
import ./form { Paper }
import ./page_text { shows }
import ./records { Certificate }
import ./units { Length, TypeSize }
import ./widths { Cluster, total_width }
import ./wrapping { Breaks, Line, inked, wrap }

pub const paper = Paper { width: 210, height: 297 }

const type_size: TypeSize = 12
const line_width: Length = 162

// In millimeters. The last line clears the signature at the foot of the sheet.
const first_line = 40.0
const line_pitch = 6.8
const lines_per_sheet = 33

// Text is indented under its label.
table Indent | left: F64 {
  label      | 20.0
  text       | 28.0
}

data Row { indent: Indent, line: Line }

spec fn text_of(listed: [Row]) -> [Cluster] { listed.flat_map(row => row.line) }

spec fn is_within_margins(row: Row) -> Bool {
  total_width(inked(row.line)) <= line_capacity(line_width, type_size, 100)
}

fn rows(text: [Cluster], indent: Indent, breaks: Breaks) -> List<Row> {
  claim result.flat_map(row => row.line) == text
  claim every row in result { is_within_margins(row) }

  lines = wrap(text, line_capacity(line_width, type_size, 100), breaks, :split)
    else panic("the widest cluster is narrower than a sheet")
  lines.map(line => Row { indent, line })
}

// The label and the full text of each entry that's continued.
spec fn carried(entries: [Entry]) -> [Cluster] {
  entries.flat_map(entry => if entry.placement is :continued {
    entry.box.label + entry.text
  } else {
    []
  })
}

spec fn has_continued(entries: [Entry]) -> Bool {
  any entry in entries { entry.placement is :continued }
}

fn body(certificate: Certificate) -> List<Row> {
  claim result.is_empty() == not has_continued(certificate.entries)
  claim result.is_empty()
    or text_of(result) == certificate.measured_id + carried(certificate.entries)
  claim every row in result { is_within_margins(row) }

  var listed = List<Row>()
  for at, entry in certificate.entries {
    spec done = certificate.entries[..at]

    invariant listed.is_empty() == not has_continued(done)
    invariant if listed.is_empty() {
      carried(done).is_empty()
    } else {
      text_of(listed) == certificate.measured_id + carried(done)
    }

    invariant every row in listed { is_within_margins(row) }

    if entry.placement is not :continued { continue }
    if listed.is_empty() {
      listed.append(rows(certificate.measured_id, :label, :at_spaces))
    }

    listed.push(Row { indent: :label, line: [] })
    listed.append(rows(entry.box.label, :label, :at_spaces))
    listed.append(rows(entry.text, :text, entry.box.kind.breaks))
  }

  listed
}

fn into_sheets(listed: [Row]) -> List<List<Row>> {
  claim result.flat_map(sheet => sheet) == listed
  claim every sheet in result { 1 <= sheet.size <= lines_per_sheet }

  listed.chunks(lines_per_sheet).map(sheet => copy sheet)
}

spec fn rows_text(listed: [Row]) -> [u8] { listed.flat_map(row => line_text(row.line)) }

const signature = "Registrar's signature and seal"

spec fn sheet_text(sheet: [Row], caption: Str) -> [u8] {
  caption.bytes.html_escaped() + "\n" + signature.bytes.html_escaped() + "\n" + rows_text(sheet)
}

fn draw_sheet(sheet: [Row], caption: Str) -> Page {
  claim result.caption == caption and shows(result.drawing.text(), sheet_text(sheet, caption))

  (top, foot) = (remark(20, 25, caption), remark(130, 280, signature))
  rules: Html = `<path d="M20 29H190M130 275H190" stroke="black" stroke-width="0.2"/>`
  var drawing: Html = "{top}{rules}{foot}"
  spec top_text = caption.bytes.html_escaped() + "\n"
  proof page_text.shows_both(top.text(), top_text, rules.text(), "")
  proof page_text.shows_both(
    top.text() + rules.text(),
    top_text,
    foot.text(),
    signature.bytes.html_escaped() + "\n",
  )
  for at, row in sheet {
    invariant shows(drawing.text(), sheet_text(sheet[..at], caption))

    layout = Layout { lines: [row.line], size: type_size, scale: 100, spacing: 100 }
    line = lettered(layout, row.indent.left, first_line + line_pitch * F64(at))
    proof page_text.shows_both(
      drawing.text(),
      sheet_text(sheet[..at], caption),
      line.text(),
      line_text(row.line),
    )
    drawing.add(line)
  }

  Page { caption, drawing }
}

// Returns no sheets if everything fitted. `belongs_to` is printed on each, to tie it to its blank.
pub fn draw(certificate: Certificate, belongs_to: Str) -> List<Page> {
  spec planned = into_sheets(body(certificate))
  claim result.size == planned.size and every at, page in result {
    page.caption.ends_with(belongs_to)
      and shows(page.drawing.text(), sheet_text(planned[at], page.caption))
  }

  sheets = into_sheets(body(certificate))
  var pages = List<Page>()
  for at, sheet in sheets {
    pages.push(draw_sheet(sheet, "Continuation sheet {at + 1} of {sheets.size} for {belongs_to}"))
  }

  pages
}
