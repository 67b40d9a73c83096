// Helpers that the tests of several modules share.
import csv
import ./clusters
import ./widths { Cluster, Widths, spelling }
import ./wrapping { Line, inked }

// Measures text as if every cluster were half an em wide.
pub fn monospaced(text: Str) -> List<Cluster> {
  clusters.split(clusters.tidy(text)).map(cluster => Cluster { text: cluster, width: 500 })
}

pub fn shown(lines: [Line]) -> Text { lines.map(line => spelling(inked(line))).join("|") }

// A table in which printable ASCII, and each cluster of `bengali`, is half an em wide.
pub fn monospaced_widths(bengali: Str) -> Widths {
  var known = Set.of(clusters.split(clusters.tidy(bengali)))
  for code in u8(' ')..=u8('~') { known.add("{Char(code)}") }

  var file = csv.Writer.for_programs(',')
  file.write_row(["cluster", "width"])
  for cluster in known {
    file.write_row([if cluster == " " { "space" } else { cluster }, "500"])
  }

  Widths.parse(file.take_text())
}
