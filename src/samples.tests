// Helpers that the tests of several modules share.
import ./clusters
import ./widths { Cluster, spelling }
import ./wrapping { Line, inked }

// Measures text as if every cluster were half an em wide.
pub fn monospaced(text: Str) -> List<Cluster> {
  clusters.split(clusters.tidy(text)).map(cluster => Cluster { text: cluster, width: 500 })
}

pub fn shown(lines: [Line]) -> Text { lines.map(line => spelling(inked(line))).join("|") }
