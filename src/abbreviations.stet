// The office's approved abbreviations.
import csv
import unicode
import ./clusters
import ./csv_files
import ./problem { Problem }
import ./widths { Cluster, Widths, letters, total_width }

type Abbreviation { full: List<Text>, short: List<Cluster> }
  claim not @full.is_empty() and not @short.is_empty()

// Longer phrases come first, so that "Post Office" wins over "Post".
pub type Abbreviations { approved: List<Abbreviation> }

data Row { full: Text, short: Text }
Row is csv.Csv

pub fn Abbreviations.parse(text: Str, widths: Widths) -> Abbreviations {
  rows = csv_files.decode<Row>(text)

  // Only these two columns count, so a row that has just a remark is passed over too.
  Abbreviations.of(rows.filter(row => not csv_files.is_empty([row.full, row.short])), widths)
}

spec fn Abbreviation.is_from(self, row: Row) -> Bool {
  clusters.joined(@full) == clusters.tidy(row.full) and letters(@short) == clusters.tidy(row.short)
}

fn Abbreviations.of(rows: [Row], widths: Widths) -> Abbreviations {
  // An abbreviation is approved if, and only if, staff listed it.
  claim if succeeds {
    (every one in result.approved {
      any row in rows { one.is_from(row) }
    })
      and every row in rows {
        any one in result.approved { one.is_from(row) }
      }
  }

  var approved = List<Abbreviation>(), seen = Set<Text>()
  for at, row in rows {
    invariant approved.size == at and every i, one in approved { one.is_from(rows[i]) }

    full = clusters.tidy(row.full)
    short = widths.measure(row.short) catch e { fail Problem { message: "{e}" } }
    if full.is_empty() or short.is_empty() {
      fail Problem { message: "\"{row.full},{row.short}\" needs both a full and a short form" }
    }

    if not seen.add(full) { fail Problem { message: "\"{full}\" is listed twice" } }
    approved.push(Abbreviation { full: clusters.split(full), short })
  }

  approved.sort_by(abbreviation => -abbreviation.full.size)
  Abbreviations { approved }
}

fn is_word_at(text: [Cluster], at: Int) -> Bool {
  text.get(at) is some(cluster)
    and cluster.text.decode_char(0) is some((first, _))
    and (unicode.is_letter(first) or unicode.is_digit(first) or first is '\'' | '\u{2019}')
}

// An abbreviation replaces only whole words, and only if that saves room.
fn Abbreviation.applies(self, text: [Cluster], at: Size) -> Bool {
  end = at + @full.size
  end <= text.size
    and (every offset, cluster in @full { text[at + offset].text == cluster })
    and not is_word_at(text, at - 1)
    and not is_word_at(text, end)
    and total_width(@short) < total_width(text[at..end])
}

// Says that the phrase's full form is in the text, as whole words that end at `end`.
spec fn Abbreviation.is_written_before(self, text: [Cluster], end: Int) -> Bool {
  start = end - @full.size
  0 <= start < end <= text.size
    and (every offset, cluster in @full { text[start + offset].text == cluster })
    and not is_word_at(text, start - 1)
    and not is_word_at(text, end)
}

// Says that `short` is the text as far as `end`, with no change but approved abbreviations.
pub spec fn Abbreviations.allow(self, text: [Cluster], end: Int, short: [Cluster]) -> Bool {
  decreases end

  if end <= 0 or end > text.size { return end == 0 and short.is_empty() }
  is_kept = short.last() == text[end - 1] and @allow(text, end - 1, short[..short.size - 1])
  is_kept or any one in @approved {
    rest = short.size - one.short.size
    rest >= 0
      and short[rest..] == one.short
      and ((one.is_written_before(text, end) and @allow(text, end - one.full.size, short[..rest]))
        or (text[end - 1].text == "."
          and one.short.last()?.text == "."
          and one.is_written_before(text, end - 1)
          and @allow(text, end - 1 - one.full.size, short[..rest])))
  }
}

pub fn Abbreviations.shorten(self, text: [Cluster]) -> List<Cluster> {
  claim @allow(text, text.size, result)
  claim total_width(result) <= total_width(text)

  var shortened = List<Cluster>(), at = 0
  while at < text.size {
    // What's been written so far stands for the text as far as `at`.
    invariant at <= text.size and @allow(text, at, shortened)
    invariant total_width(shortened) <= total_width(text[..at])

    if @approved.first_where(abbreviation => abbreviation.applies(text, at)) is some(found) {
      shortened.extend(found.short)
      at += found.full.size

      // "Road." becomes "Rd.", and not "Rd..".
      if found.short.last()?.text == "." and text.get(at)?.text == "." { at += 1 }
    } else {
      shortened.push(text[at])
      at += 1
    }
  }

  shortened
}
