// The table of letter cluster widths that staff supply, and text that has been measured by it.
import csv
import ./clusters
import ./csv_files
import ./problem { Problem }

// In thousandths of the type size, as font files give it.
pub type Width = Int where 0 <= it <= 10_000

pub data Cluster { text: Text, width: Width }

pub fn Cluster.is_space(self) -> Bool { @text == " " }

pub spec fn letters(measured: [Cluster]) -> [u8] {
  measured.flat_map(cluster => cluster.text.bytes)
}

pub fn spelling(measured: [Cluster]) -> Text {
  claim result == letters(measured)

  measured.map(cluster => cluster.text).join("")
}

pub fn total_width(measured: [Cluster]) -> Int { measured.sum(cluster => cluster.width) }

pub type Widths { by_cluster: Map<Text, Width> }

pub data Unmeasured { clusters: List<Text> }

Unmeasured is Shown {
  fn text(self) -> Text {
    "widths.csv has no width for {@clusters.map(describe).join(", ")}"
  }
}

// Gives the code points too, since the trouble may be a character that can't be seen.
fn describe(cluster: Text) -> Text {
  codes = cluster.char_list().map(char => "U+{Int(char).hex(4).upper_ascii()}")
  "{cluster} ({codes.join(" ")})"
}

data Row { cluster: Text, width: Width }
Row is csv.Csv

// Reads widths.csv. The word "space" stands for a space, which a spreadsheet would hide.
pub fn Widths.parse(text: Str) -> Widths {
  rows = csv_files.decode<Row>(text)
  var by_cluster = Map<Text, Width>()
  for row in rows {
    cluster = if row.cluster == "space" { " " } else { clusters.tidy(row.cluster) }
    if cluster != " " and clusters.split(cluster).size != 1 {
      fail Problem { message: "\"{row.cluster}\" isn't one letter cluster" }
    }

    if by_cluster.has(cluster) {
      fail Problem { message: "\"{row.cluster}\" is listed twice" }
    }

    by_cluster[cluster] = row.width
  }

  Widths { by_cluster }
}

pub spec fn Widths.covers(self, pieces: [Text]) -> Bool {
  every piece in pieces { @by_cluster.has(piece) }
}

// Says that `measured` is these pieces, each with its own width from the table.
pub spec fn Widths.gives(self, pieces: [Text], measured: [Cluster]) -> Bool {
  measured.size == pieces.size and every at, cluster in measured {
    cluster.text == pieces[at] and @by_cluster.get(cluster.text) == cluster.width
  }
}

// A conjunct's width can't be worked out from its letters, so a missing one is never guessed.
pub fn Widths.measure(self, text: Str) -> List<Cluster> {
  claim succeeds == @covers(clusters.split(clusters.tidy(text)))
  claim if succeeds { @gives(clusters.split(clusters.tidy(text)), result) }
  claim if succeeds { letters(result) == clusters.tidy(text) }

  var measured = List<Cluster>(), missing = Set<Text>()
  pieces = clusters.split(clusters.tidy(text))
  for at, cluster in pieces {
    invariant missing.is_empty() == @covers(pieces[..at])
    invariant if missing.is_empty() {
      @gives(pieces[..at], measured) and letters(measured) == clusters.joined(pieces[..at])
    }

    if @by_cluster.get(cluster) is some(width) {
      measured.push(Cluster { text: cluster, width })
    } else {
      missing.add(cluster)
    }
  }

  if not missing.is_empty() { fail Unmeasured { clusters: missing.keys() } }
  measured
}
