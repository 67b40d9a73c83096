// Helpers that the tests of several modules share.
import csv
import time
import ./abbreviations { Abbreviations }
import ./clusters
import ./events { Issue }
import ./form { Form }
import ./ranges { Blank }
import ./records { Certificate, Checked }
import ./widths { Cluster, Widths, spelling }
import ./wrapping { Line, inked }

// Measures text as if every cluster were half an em wide.
pub fn monospaced(text: Str) -> List<Cluster> {
  clusters.split(clusters.tidy(text)).map(cluster => Cluster { text: cluster, width: 500 })
}

pub fn shown(lines: [Line]) -> Text { lines.map(line => spelling(inked(line))).join("|") }

// A table in which printable ASCII, and each cluster of `bengali`, has the same width.
pub fn monospaced_widths_csv(bengali: Str, width: Int = 500) -> Text {
  var known = Set.of(clusters.split(clusters.tidy(bengali)))
  for code in u8(' ')..=u8('~') { known.add("{Char(code)}") }

  var file = csv.Writer.for_programs(',')
  file.write_row(["cluster", "width"])
  for cluster in known {
    file.write_row([if cluster == " " { "space" } else { cluster }, "{width}"])
  }

  file.take_text()
}

pub fn monospaced_widths(bengali: Str) -> Widths { Widths.parse(monospaced_widths_csv(bengali)) }

pub fn sample_widths() -> Widths {
  monospaced_widths("সংযুক্ত পাতা দেখুন লক্ষ্মী রানী \u{9be} ০১২৩৪৫৬৭৮৯")
}

// Each box takes 12 clusters on a line as they are, and 18 at the limits. The address has two
// lines.
pub const sample_form_json = """
  \{"width_mm": 210, "height_mm": 297, "font": "Nikosh",
   "lettering": \{"size_pt": 12, "min_size_pt": 10, "min_width_percent": 80,
                 "line_spacing_percent": 150},
   "boxes": [
    \{"field": "name", "label": "Name", "kind": "name", "script": "english", "note": "See sheet",
     "x_mm": 50, "y_mm": 50, "width_mm": 25.4, "height_mm": 6.35},
    \{"field": "name_bn", "label": "Bengali", "kind": "name", "script": "bengali", "optional": true,
     "x_mm": 75.4, "y_mm": 50, "width_mm": 25.4, "height_mm": 6.35},
    \{"field": "born", "label": "Born", "kind": "date", "script": "any", "note": "*",
     "x_mm": 50, "y_mm": 70, "width_mm": 25.4, "height_mm": 6.35},
    \{"field": "address", "label": "Address", "kind": "address", "script": "any",
     "x_mm": 50, "y_mm": 90, "width_mm": 25.4, "height_mm": 12.7}]}
  """

pub fn sample_form() -> Form { Form.parse(sample_form_json, sample_widths()) }

// Returns the form with this JSON as `abbreviate`, in the box that has this label.
pub fn with_abbreviate(form_json: Str, label: Str, value: Str) -> Text {
  labeled = "\"label\": \"{label}\","
  if form_json.count(labeled) != 1 { panic("just one box should have the label {label}") }
  form_json.replace(labeled, "{labeled} \"abbreviate\": {value},")
}

pub const sample_header = "id,name,name_bn,born,address\n"

pub fn check_sample(text: Str, form_json: Str = sample_form_json) -> Checked {
  widths = sample_widths()
  approved = Abbreviations.parse("full,short\nRoad,Rd\n", widths)
  today = time.Date { year: 2027, month: 1, day: 9 }
  records.check(text, Form.parse(form_json, widths), widths, approved, today)
}

pub fn sample_certificate(row: Str) -> Certificate { check_sample(sample_header + row).passed[0] }

pub fn issue_of(blank: Blank, record: Str) -> Issue {
  Issue {
    blank,
    record,
    fingerprint: "",
    continued: none,
    batch: 1,
    printer: "desk",
    at: Moment.epoch(),
  }
}

// Returns the contents of each piece of measured text in a drawing.
pub fn printed_lines(drawing: Str) -> List<Text> {
  pieces = drawing.split_text(`lengthAdjust="spacingAndGlyphs">`).list()
  pieces[1..].map(piece => "{piece.cut('<').0}")
}

// Where a line's ink is, in millimeters. Letters rise 0.8 of their size, and descend the rest.
pub data DrawnLine { text: Text, left: F64, right: F64, top: F64, bottom: F64 }

// Returns the numbers in an attribute, from `start` up to `end`.
pub fn numbers_after(markup: Str, start: Str, end: Ascii) -> List<F64> {
  rest = markup.cut_text(start).1 else panic("there's no {start}")
  rest.cut(end).0.words().map(word => word.to_float() else panic("{word} isn't a number"))
}

// Reads the measured text in a drawing as a browser would.
pub fn drawn_lines(drawing: Str) -> List<DrawnLine> {
  drawing.split_text("<text transform=").list()[1..].map(element => {
    origin = numbers_after(element, "translate(", ')')
    scale = numbers_after(element, "scale(", ')')
    height = numbers_after(element, `font-size="`, '"')[0] * scale[1]
    DrawnLine {
      text: printed_lines(element)[0],
      left: origin[0],
      right: origin[0] + numbers_after(element, `textLength="`, '"')[0] * scale[0],
      top: origin[1] - 0.8 * height,
      bottom: origin[1] + 0.2 * height,
    }
  })
}
