// Catches misplaced quotes in the files that staff supply, where what's left is still valid CSV.
import csv
import ./problem { Problem }

// A quote that's opened in the header and closed in a row makes a column's name of all between.
pub fn check_header(names: [Text]) {
  if names.any(name => name.has(',') and (name.has('\n') or name.has('\r'))) {
    fail Problem { message: "a stray quote seems to have merged the header with the next row" }
  }
}

// Returns the number of cells up to the last that has text.
fn extent(cells: [Text]) -> Int {
  if cells.find_last_where(cell => not cell.is_blank()) is some(last) { last + 1 } else { 0 }
}

// A spreadsheet may end the header with commas. A row whose quotes were forgotten then has the
// right number of cells, and the end of its text is in a column with no name.
pub fn is_spilled(cells: [Text], header: [Text]) -> Bool { extent(cells) > extent(header) }

// Reads a file that's no use unless all of its rows are sound.
pub fn decode<T: csv.Csv + Owned>(text: Str) -> List<T> {
  {
    var reader = csv.named_reader(text, ',')
    check_header(reader.names)
    while reader.next() {
      if is_spilled(reader.row, reader.names) {
        fail Problem {
          message: "a row has text after the last named column, on line {reader.line}",
        }
      }
    }
  } catch csv.ParseError(e) {
    fail Problem { message: "{e}" }
  }

  csv.decode<T>(text, ',') catch e { fail Problem { message: "{e}" } }
}
