// What staff found when they checked a batch's printed pile, and how that corrects the register.
import csv
import ./problem { Problem }
import ./register { Blank, Confirmation, Correction, Issue, Range, Refusal, Register }

// The first blank carries `page`, and each later one the next page. With none, they're all clean.
pub data Row { line: Size, blanks: Range, page: Size? }

fn faulty(line: Size, why: Str) -> Problem { Problem { message: "the pile: line {line}: {why}" } }

fn blank_in(cell: Str, line: Size) -> Blank {
  if cell.parse_digits(10) is some(number) and Blank.of(number) is some(blank) { return blank }
  fail faulty(line, "\"{cell}\" isn't a blank's number")
}

fn page_in(cell: Str, line: Size) -> Size? {
  if cell == "clean" { return none }
  if cell.parse_digits(10) is some(number) and Size.of(number) is some(page) { return page }
  fail faulty(line, "\"{cell}\" isn't a page's number, or clean")
}

fn Row.of(cells: [Str], line: Size) -> Row {
  [first_cell, last_cell, page_cell] = cells else fail faulty(
    line,
    "it has {cells.size.with_noun("cell", "cells")}, and there are 3 columns",
  )
  (first, last) = (blank_in(first_cell, line), blank_in(last_cell, line))
  if first > last {
    fail faulty(line, "the first blank's number is above the last's")
  }

  Row { line, blanks: Range { first, last }, page: page_in(page_cell, line) }
}

// Cells are read as text, since a number such as 1.23457E+14 has lost digits in a spreadsheet.
pub fn parse(text: Str) -> List<Row> {
  var reader = csv.reader(text, ','), rows = List<Row>()
  {
    if not reader.next() or reader.row.map(cell => cell.trim()) != ["first", "last", "page"] {
      fail Problem { message: "the pile: its header has to be first,last,page" }
    }

    while reader.next() {
      if reader.row.all(cell => cell.is_blank()) { continue }
      rows.push(Row.of(reader.row.map(cell => cell.trim()), reader.line))
    }
  } catch csv.ParseError(e) {
    fail Problem { message: "the pile: {e}" }
  }

  rows
}

// Returns the rows in the order of their blanks.
fn checked_rows(rows: [Row], page_count: Size) -> List<Row> {
  sorted = rows.sorted_by(row => row.blanks.first)
  for at, row in sorted {
    if at > 0 and row.blanks.first <= sorted[at - 1].blanks.last {
      fail faulty(row.line, "blank {row.blanks.first} is on line {sorted[at - 1].line} too")
    }

    if row.page is some(page)
        and (page == 0 or page + (row.blanks.last - row.blanks.first) > page_count) {
      missing = if page == 0 { 0 } else { max(page, page_count + 1) }
      fail faulty(row.line, "the batch has no page {missing}")
    }
  }

  sorted
}

fn within(ascending: [Blank], range: Range) -> [Blank] {
  rest = ascending[ascending.partition_point(blank => blank < range.first)..]
  rest[..rest.partition_point(blank => blank <= range.last)]
}

// Fails at the lowest blank that can't be in the batch's pile. `used` is those in the range that
// are issued or spoiled. A mistyped range may have 15 digits, so this doesn't try each number.
fn check_blanks(register: Register, batch: Size, range: Range, used: [Blank]) {
  gap = register.next_gap(range.first)
  for blank in used {
    if blank < gap { register.check_in_pile(blank, batch) }
  }

  if gap <= range.last { fail Refusal.not_received(gap) }
}

// Returns a correction for each of the row's blanks that isn't as the register has it.
fn Row.corrections(self, register: Register, pages: [Issue], used: [Blank]) -> List<Correction> {
  first_page = @page else return used.map(blank => {
    Correction { blank, was: register.issues.get(blank)?.record, page: none }
  })

  var corrections = List<Correction>()
  for blank in @blanks.first..=@blanks.last {
    had = register.issues.get(blank)
    correction = Correction { blank, was: had?.record, page: first_page + (blank - @blanks.first) }
    if correction.issue(pages) != had { corrections.push(correction) }
  }

  corrections
}

fn corrections_for(register: Register, batch: Size, rows: [Row]) -> List<Correction> {
  pages = register.unconfirmed_pages(batch)
  used = register.used_blanks()
  var corrections = List<Correction>()
  for row in checked_rows(rows, pages.size) {
    in_row = within(used, row.blanks)
    check_blanks(register, batch, row.blanks, in_row)
    corrections.append(row.corrections(register, pages, in_row))
  }

  corrections
}

pub fn confirm(edit register: Register, batch: Size, rows: [Row], at: Moment) {
  register.confirm(Confirmation { batch, corrections: corrections_for(register, batch, rows), at })
}
