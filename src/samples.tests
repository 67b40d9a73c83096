// Helpers that the tests of several modules share.
import csv
import ./abbreviations { Abbreviations }
import ./clusters
import ./form { Form }
import ./records { Certificate, Checked }
import ./widths { Cluster, Widths, spelling }
import ./wrapping { Line, inked }

// Measures text as if every cluster were half an em wide.
pub fn monospaced(text: Str) -> List<Cluster> {
  clusters.split(clusters.tidy(text)).map(cluster => Cluster { text: cluster, width: 500 })
}

pub fn shown(lines: [Line]) -> Text { lines.map(line => spelling(inked(line))).join("|") }

// A table in which printable ASCII, and each cluster of `bengali`, is half an em wide.
pub fn monospaced_widths(bengali: Str) -> Widths {
  var known = Set.of(clusters.split(clusters.tidy(bengali)))
  for code in u8(' ')..=u8('~') { known.add("{Char(code)}") }

  var file = csv.Writer.for_programs(',')
  file.write_row(["cluster", "width"])
  for cluster in known {
    file.write_row([if cluster == " " { "space" } else { cluster }, "500"])
  }

  Widths.parse(file.take_text())
}

pub fn sample_widths() -> Widths { monospaced_widths("সংযুক্ত পাতা দেখুন লক্ষ্মী রানী ০১২৩৪৫৬৭৮৯") }

// Each box takes 12 clusters on a line as they are, and 18 at the limits. The address has two
// lines.
pub const sample_form_json = """
  \{"width_mm": 210, "height_mm": 297, "font": "Nikosh",
   "lettering": \{"size_pt": 12, "min_size_pt": 10, "min_width_percent": 80,
                 "line_spacing_percent": 150},
   "boxes": [
    \{"field": "name", "label": "Name", "kind": "name", "script": "english", "note": "See sheet",
     "x_mm": 50, "y_mm": 50, "width_mm": 25.4, "height_mm": 6.35},
    \{"field": "name_bn", "label": "Bengali", "kind": "name", "script": "bengali", "optional": true,
     "x_mm": 75.4, "y_mm": 50, "width_mm": 25.4, "height_mm": 6.35},
    \{"field": "born", "label": "Born", "kind": "date", "script": "any", "note": "*",
     "x_mm": 50, "y_mm": 70, "width_mm": 25.4, "height_mm": 6.35},
    \{"field": "address", "label": "Address", "kind": "address", "script": "any",
     "x_mm": 50, "y_mm": 90, "width_mm": 25.4, "height_mm": 12.7}]}
  """

pub fn sample_form() -> Form { Form.parse(sample_form_json, sample_widths()) }

pub const sample_header = "id,name,name_bn,born,address\n"

pub fn check_sample(text: Str) -> Checked {
  widths = sample_widths()
  records.check(text, sample_form(), widths, Abbreviations.parse("full,short\nRoad,Rd\n", widths))
}

pub fn sample_certificate(row: Str) -> Certificate { check_sample(sample_header + row).passed[0] }

// Returns the contents of each piece of measured text in a drawing.
pub fn printed_lines(drawing: Str) -> List<Text> {
  pieces = drawing.split_text(`lengthAdjust="spacingAndGlyphs">`).list()
  pieces[1..].map(piece => "{piece.cut('<').0}")
}
