// Continuation sheets: plain A4 pages that carry, in full, each entry that didn't fit its box.
import markup
import ./drawing { Page, lettered, remark }
import ./fitting { Layout, line_capacity }
import ./form { Paper }
import ./records { Certificate }
import ./units { Length, TypeSize }
import ./widths { Cluster }
import ./wrapping { Line, wrap }

pub const paper = Paper { width: 210, height: 297 }

const type_size: TypeSize = 12
const line_width: Length = 162

// In millimeters. The last line clears the signature at the foot of the sheet.
const first_line = 40.0
const line_pitch = 6.8
const lines_per_sheet = 33

// Text is indented under its label.
table Indent | left: F64 {
  label      | 20.0
  text       | 28.0
}

data Row { indent: Indent, line: Line }

fn rows(text: [Cluster], indent: Indent) -> List<Row> {
  claim result.flat_map(row => row.line) == text

  lines = wrap(text, line_capacity(line_width, type_size, 100), :split)
    else panic("the widest cluster is narrower than a sheet")
  lines.map(line => Row { indent, line })
}

fn body(certificate: Certificate) -> List<Row> {
  var listed = List<Row>()
  for entry in certificate.entries {
    if entry.placement is not :continued { continue }
    if listed.is_empty() { listed.append(rows(certificate.measured_id, :label)) }
    listed.push(Row { indent: :label, line: [] })
    listed.append(rows(entry.box.label, :label))
    listed.append(rows(entry.text, :text))
  }

  listed
}

// Returns no sheets if everything fitted. `belongs_to` is printed on each, to tie it to its blank.
pub fn draw(certificate: Certificate, belongs_to: Str) -> List<Page> {
  listed = body(certificate)
  count = listed.size.ceil_div(lines_per_sheet)
  var pages = List<Page>()
  for sheet in listed.chunks(lines_per_sheet) {
    caption = "Continuation sheet {pages.size + 1} of {count} for {belongs_to}"
    var marks: List<Html> = [
      remark(20, 25, caption),
      `<path d="M20 29H190M130 275H190" stroke="black" stroke-width="0.2"/>`,
      remark(130, 280, "Registrar's signature and seal"),
    ]
    for at, row in sheet {
      layout = Layout { lines: [row.line], size: type_size, scale: 100, spacing: 100 }
      marks.push(lettered(layout, row.indent.left, first_line + line_pitch * F64(at)))
    }

    pages.push(Page { caption, drawing: Html.join(marks) })
  }

  pages
}
