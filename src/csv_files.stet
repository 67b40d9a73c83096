// Reads the four CSV files that staff supply. They all go through Reader, which passes over empty
// rows, and each is refused for broken CSV or a merged header. They differ in these ways:
//
//                              The records      The pile             Widths and abbreviations
//   Read by                    `read`           Reader alone         `decode`
//   A row of the wrong length  refuses the row  refuses the file     refuses it, even if empty
//   A spilled row              refuses the row  is the wrong length  refuses the file
//   A merged row               refuses the row  isn't looked for     isn't looked for
//   A column's name            is tidied        is trimmed           is taken as it is
//   A repeated name            may be unused    refuses the file     refuses the file
//   The fault that's named     broken CSV, if   the first in the     the first in the file, but
//                              there is any     file                 columns and values come last
import csv
import ./problem { Problem }

// Spaces alone, even no-break or zero-width ones, aren't text.
pub fn is_empty(cells: [Text]) -> Bool { cells.all(cell => cell.is_blank()) }

// Two stray quotes make one cell of all that's between them, with its line breaks and its commas.
fn spans_rows(cell: Str, min_commas: Int) -> Bool {
  (cell.has('\n') or cell.has('\r')) and cell.count(",") >= min_commas
}

// An address may have a line break and a few commas, so it takes a whole row's worth.
pub fn is_merged(cells: [Text], header: [Text]) -> Bool {
  cells.any(cell => spans_rows(cell, min_commas: header.size - 1))
}

// A merged header doesn't show how many columns there should be, so one comma is enough.
pub fn check_header(header: [Text]) {
  if header.any(name => spans_rows(name, min_commas: 1)) {
    fail Problem { message: "a stray quote seems to have merged the header with the next row" }
  }
}

// Returns the number of cells up to the last that has text.
fn extent(cells: [Text]) -> Int {
  if cells.find_last_where(cell => not cell.is_blank()) is some(last) { last + 1 } else { 0 }
}

// A spreadsheet may end the header with commas. A row whose quotes were forgotten then has the
// right number of cells, and the end of its text is in a column with no name.
pub fn is_spilled(cells: [Text], header: [Text]) -> Bool { extent(cells) > extent(header) }

spec fn is_filled(cells: [List<u8>]) -> Bool {
  any cell in cells {
    any char in utf8_chars(cell) { not is_blank_char(char) }
  }
}

// Gives a file's rows one at a time, as text. An empty file has a header with no cells.
pub type Reader { pub readonly header: List<Text>, body: csv.Reader }
  claim @body.separator_byte() == ',' and not @body.is_exact()

// The rows that are still to come, apart from the empty ones.
spec fn Reader.ahead(self) -> [List<List<u8>>] {
  csv.table_of(@body.remaining(), ',').filter(is_filled)
}

// Its rows may have any length.
pub fn Reader.open(text: Str) -> Reader {
  spec whole = csv.table_of(csv.without_bom(text, true), ',')
  claim if succeeds {
    if whole.is_empty() {
      result.header.is_empty() and result.ahead().is_empty()
    } else {
      csv.has_same_cells([result.header], whole[..1])
        and result.ahead() == whole[1..].filter(is_filled)
    }
  }

  var body = csv.reader(text, ',')
  has_header = body.next() catch e { fail Problem { message: "{e}" } }
  header: List<Text> = if has_header { body.row } else { [] }
  Reader { header, body }
}

// Its header can't repeat a name, and each row has to be as long as the header.
fn Reader.open_strictly(text: Str) -> Reader {
  body = csv.named_reader(text, ',') catch e { fail Problem { message: "{e}" } }
  Reader { header: body.names, body }
}

// The line that the current row starts on.
pub fn Reader.line(self) -> Size { @body.line }

pub fn Reader.cells(self) -> [Text] { @body.row }

// Moves to the next row that isn't empty, or returns false if there's none.
pub fn Reader.next(edit self) -> Bool {
  spec ahead = (old self).ahead()
  claim if succeeds { result == not ahead.is_empty() }
  claim if succeeds and result {
    csv.has_same_cells([@body.row], ahead[..1]) and @ahead() == ahead[1..]
  }

  loop {
    invariant @ahead() == ahead

    has_row = @body.next() catch e { fail Problem { message: "{e}" } }
    if not has_row or not is_empty(@body.row) { return has_row }
  }
}

pub data Row { line: Size, cells: List<Text> }
pub data Table { header: List<Text>, rows: List<Row> }

// Reads a whole file, and leaves it to the caller to judge each row alone.
pub fn read(text: Str) -> Table {
  // The first line names the columns, and every other that has anything in it is a row.
  spec whole = csv.table_of(csv.without_bom(text, true), ',')
  claim if succeeds {
    if whole.is_empty() {
      result.header.is_empty() and result.rows.is_empty()
    } else {
      csv.has_same_cells([result.header], whole[..1])
        and csv.has_same_cells(result.rows.map(row => row.cells), whole[1..].filter(is_filled))
    }
  }

  // No row is hidden inside a column's name.
  claim if succeeds {
    every name in result.header { not (name.has(',') and (name.has('\n') or name.has('\r'))) }
  }

  var reader = Reader.open(text), rows = List<Row>()
  spec all = reader.ahead()
  while reader.next() {
    invariant rows.size <= all.size and reader.ahead() == all[rows.size..]
    invariant csv.has_same_cells(rows.map(done => done.cells), all[..rows.size])

    rows.push(Row { line: reader.line(), cells: reader.cells() })
  }

  check_header(reader.header)
  Table { header: reader.header, rows }
}

// Reads a file that's no use unless all of its rows are sound.
//
// The text is parsed twice. csv.decode finds the columns and words a faulty value's message, but it
// shows neither the header nor the cells that T has no field for, so Reader checks those first.
//
// csv.decode has its own rule for an empty row. If T's fields are all text, as an abbreviation's
// are, it's returned as a T, which the caller has to drop. Otherwise, as for a width, it's passed
// over, but a row of spaces is a faulty value.
pub fn decode<T: csv.Csv + Owned>(text: Str) -> List<T> {
  var reader = Reader.open_strictly(text)
  check_header(reader.header)
  while reader.next() {
    if is_spilled(reader.cells(), reader.header) {
      fail Problem {
        message: "a row has text after the last named column, on line {reader.line()}",
      }
    }
  }

  csv.decode<T>(text, ',') catch e { fail Problem { message: "{e}" } }
}
