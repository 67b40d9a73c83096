// The office's approved abbreviations for addresses.
import csv
import unicode
import ./clusters
import ./problem { Problem }
import ./widths { Cluster, Widths, total_width }

type Abbreviation { full: List<Text>, short: List<Cluster> }

// Longer phrases come first, so that "Post Office" wins over "Post".
pub type Abbreviations { approved: List<Abbreviation> }

data Row { full: Text, short: Text }
Row is csv.Csv

pub fn Abbreviations.parse(text: Str, widths: Widths) -> Abbreviations {
  rows = csv.decode<Row>(text, ',') catch e { fail Problem { message: "{e}" } }
  var approved = List<Abbreviation>(), seen = Set<Text>()
  for row in rows {
    full = clusters.tidy(row.full)
    short = widths.measure(row.short) catch e { fail Problem { message: "{e}" } }
    if full.is_empty() or short.is_empty() {
      fail Problem { message: "\"{row.full},{row.short}\" needs both a full and a short form" }
    }

    if not seen.add(full) { fail Problem { message: "\"{full}\" is listed twice" } }
    approved.push(Abbreviation { full: clusters.split(full), short })
  }

  approved.sort_by(abbreviation => -abbreviation.full.size)
  Abbreviations { approved }
}

fn is_word_at(text: [Cluster], at: Int) -> Bool {
  text.get(at) is some(cluster)
    and cluster.text.decode_char(0) is some((first, _))
    and (unicode.is_letter(first) or unicode.is_digit(first) or first is '\'' | '\u{2019}')
}

// An abbreviation replaces only whole words, and only if that saves room.
fn Abbreviation.applies(self, text: [Cluster], at: Size) -> Bool {
  end = at + @full.size
  end <= text.size
    and (every offset, cluster in @full { text[at + offset].text == cluster })
    and not is_word_at(text, at - 1)
    and not is_word_at(text, end)
    and total_width(@short) < total_width(text[at..end])
}

pub fn Abbreviations.shorten(self, address: [Cluster]) -> List<Cluster> {
  var shortened = List<Cluster>(), at = 0
  while at < address.size {
    if @approved.first_where(abbreviation => abbreviation.applies(address, at)) is some(found) {
      shortened.extend(found.short)
      at += found.full.size

      // "Road." becomes "Rd.", and not "Rd..".
      if found.short.last()?.text == "." and address.get(at)?.text == "." { at += 1 }
    } else {
      shortened.push(address[at])
      at += 1
    }
  }

  shortened
}
