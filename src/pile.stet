// What staff found when they checked a batch's printed pile, and how that corrects the register.
import ./corrections { corrects, goes_upward, issue_after, placed }
import ./csv_files
import ./events { Confirmation, Correction, Issue }
import ./problem { Problem }
import ./ranges { Blank, Range, is_ascending, next_gap, within }
import ./register { Refusal, Register }

// The first blank carries `page`, and each later one the next page. With none, they're all clean.
pub data Row { line: Size, blanks: Range, page: Size? }

fn faulty(line: Size, why: Str) -> Problem { Problem { message: "line {line}: {why}" } }

fn in_pile(problem: Problem) -> Problem { Problem { message: "the pile: {problem.message}" } }

fn blank_in(cell: Str, line: Size) -> Blank {
  if cell.parse_digits(10) is some(number) and Blank.of(number) is some(blank) { return blank }
  fail faulty(line, "\"{cell}\" isn't a blank's number")
}

fn page_in(cell: Str, line: Size) -> Size? {
  if cell == "clean" { return none }
  if cell.parse_digits(10) is some(number) and Size.of(number) is some(page) { return page }
  fail faulty(line, "\"{cell}\" isn't a page's number, or clean")
}

fn Row.of(cells: [Str], line: Size) -> Row {
  [first_cell, last_cell, page_cell] = cells else fail faulty(
    line,
    "it has {cells.size.with_noun("cell", "cells")}, and there are 3 columns",
  )
  (first, last) = (blank_in(first_cell, line), blank_in(last_cell, line))
  if first > last {
    fail faulty(line, "the first blank's number is above the last's")
  }

  Row { line, blanks: Range { first, last }, page: page_in(page_cell, line) }
}

// Cells are read as text, since a number such as 1.23457E+14 has lost digits in a spreadsheet.
fn read_rows(text: Str) -> List<Row> {
  var reader = csv_files.Reader.open(text), rows = List<Row>()
  csv_files.check_header(reader.header)
  if reader.header.map(cell => cell.trim()) != ["first", "last", "page"] {
    fail Problem { message: "its header has to be first,last,page" }
  }

  while reader.next() {
    rows.push(Row.of(reader.cells().map(cell => cell.trim()), reader.line()))
  }

  rows
}

pub fn parse(text: Str) -> List<Row> {
  read_rows(text) catch problem { fail in_pile(problem) }
}

spec fn Row.has_its_pages(self, page_count: Int) -> Bool {
  if @page is some(page) {
    1 <= page and page + @blanks.last - @blanks.first <= page_count
  } else {
    true
  }
}

spec fn are_apart(rows: [Row]) -> Bool {
  every i, one in rows {
    every j, other in rows {
      i == j or one.blanks.last < other.blanks.first or other.blanks.last < one.blanks.first
    }
  }
}

spec fn is_listed(rows: [Row], blank: Int) -> Bool {
  any row in rows { row.blanks.has(blank) }
}

// What the row says is on one of its blanks.
spec fn Row.says(self, blank: Blank, pages: [Issue]) -> Issue? {
  first_page = @page else return none
  page = pages.get(first_page - 1 + blank - @blanks.first) else return none
  Issue { ..page, blank }
}

// Says that the correction is one that the row calls for, and that it changes something.
spec fn Row.calls_for(self, correction: Correction, register: Register, pages: [Issue]) -> Bool {
  had = register.issues.get(correction.blank)
  @blanks.has(correction.blank)
    and correction.was == had?.record
    and (if correction.page is some(page) { 1 <= page <= pages.size })
    and placed(correction, pages) == @says(correction.blank, pages)
    and placed(correction, pages) != had
}

// Returns the rows in the order of their blanks.
fn checked_rows(rows: [Row], page_count: Size) -> List<Row> {
  claim succeeds == (are_apart(rows) and every row in rows { row.has_its_pages(page_count) })
  claim if succeeds {
    (every row in rows { result.has(row) })
      and (every row in result { rows.has(row) })
      and every i, one in result {
        every j, other in result { i >= j or one.blanks.last < other.blanks.first }
      }
  }

  sorted = rows.sorted_by(row => row.blanks.first)
  for at, row in sorted {
    invariant every i, one in sorted[..at] {
      every j, other in sorted[..at] { i >= j or one.blanks.last < other.blanks.first }
    }

    if at > 0 and row.blanks.first <= sorted[at - 1].blanks.last {
      fail faulty(row.line, "blank {row.blanks.first} is on line {sorted[at - 1].line} too")
    }

    if row.page is some(page)
        and (page == 0 or page + (row.blanks.last - row.blanks.first) > page_count) {
      missing = if page == 0 { 0 } else { max(page, page_count + 1) }
      fail faulty(row.line, "the batch has no page {missing}")
    }
  }

  sorted
}

// Fails at the lowest blank that can't be in the batch's pile. `used` is those in the range that
// are issued or spoiled. A mistyped range may have 15 digits, so this doesn't try each number.
fn check_blanks(register: Register, batch: Size, range: Range, used: [Blank]) {
  proved require every blank: Blank {
    used.has(blank) == (register.is_used(blank) and range.has(blank))
  }

  claim succeeds == every blank: Blank {
    if range.has(blank) { register.may_be_in_pile(blank, batch) }
  }

  gap = next_gap(register.stock, range.first)
  for blank in used {
    if blank < gap { register.check_in_pile(blank, batch) }
  }

  if gap <= range.last { fail Refusal.not_received(gap) }
}

// Returns a correction for each of the row's blanks that isn't as the register has it.
fn Row.corrections(self, register: Register, pages: [Issue], used: [Blank]) -> List<Correction> {
  proved require @has_its_pages(pages.size) and is_ascending(used)
  proved require every blank: Blank {
    used.has(blank) == (register.issues.has(blank) and @blanks.has(blank))
  }

  claim goes_upward(result)
  claim every correction in result { @calls_for(correction, register, pages) }
  claim every blank: Blank {
    if @blanks.has(blank) {
      corrects(result, blank) or register.issues.get(blank) == @says(blank, pages)
    }
  }

  first_page = @page else return used.map(blank => {
    Correction { blank, was: register.issues.get(blank)?.record, page: none }
  })

  var corrections = List<Correction>()
  for blank in @blanks.first..=@blanks.last {
    invariant every done in corrections { done.blank < blank and @calls_for(done, register, pages) }
    invariant every below: Blank {
      if @blanks.first <= below < blank {
        corrects(corrections, below) or register.issues.get(below) == @says(below, pages)
      }
    }

    had = register.issues.get(blank)
    correction = Correction { blank, was: had?.record, page: first_page + (blank - @blanks.first) }
    if issue_after(correction, pages) != had { corrections.push(correction) }
  }

  corrections
}

spec fn could_be_the_pile(rows: [Row], register: Register, batch: Size) -> Bool {
  register.batches.get(batch) is some(pages)
    and not register.confirmed.has(batch)
    and are_apart(rows)
    and (every row in rows { row.has_its_pages(pages.size) })
    and every blank: Blank {
      if is_listed(rows, blank) { register.may_be_in_pile(blank, batch) }
    }
}

// Says that these are the corrections that the rows call for, and no others.
spec fn are_called_for(
  corrections: [Correction],
  rows: [Row],
  register: Register,
  pages: [Issue],
) -> Bool {
  goes_upward(corrections)
    and (every correction in corrections {
      any row in rows { row.calls_for(correction, register, pages) }
    })
    and every row in rows {
      every blank: Blank {
        if row.blanks.has(blank) {
          corrects(corrections, blank) or register.issues.get(blank) == row.says(blank, pages)
        }
      }
    }
}

fn corrections_for(register: Register, batch: Size, rows: [Row]) -> List<Correction> {
  claim succeeds == could_be_the_pile(rows, register, batch)
  claim if succeeds {
    are_called_for(result, rows, register, register.batches[batch])
  }

  pages = register.unconfirmed_pages(batch)
  used = register.used_blanks()
  var corrections = List<Correction>()
  sorted = checked_rows(rows, pages.size) catch problem { fail in_pile(problem) }
  for at, row in sorted {
    invariant are_called_for(corrections, sorted[..at], register, pages)
    invariant every correction in corrections {
      at > 0 and correction.blank <= sorted[at - 1].blanks.last
    }

    invariant every blank: Blank {
      if is_listed(sorted[..at], blank) { register.may_be_in_pile(blank, batch) }
    }

    in_row = within(used, row.blanks)
    check_blanks(register, batch, row.blanks, in_row)
    corrections.append(row.corrections(register, pages, in_row))
  }

  corrections
}

// What's on a blank if the rows are right.
spec fn found_on(blank: Blank, rows: [Row], register: Register, pages: [Issue]) -> Issue? {
  row = rows.first_where(one => one.blanks.has(blank)) else return register.issues.get(blank)
  row.says(blank, pages)
}

spec fn shows_a_record_twice(rows: [Row], register: Register, pages: [Issue]) -> Bool {
  any one: Blank, other: Blank {
    one != other
      and not register.spoils.has(one)
      and not register.spoils.has(other)
      and found_on(one, rows, register, pages) is some(first)
      and found_on(other, rows, register, pages) is some(second)
      and first.record == second.record
  }
}

// Returns true if a blank has changed.
pub fn confirm(edit register: Register, batch: Size, rows: [Row], at: Moment) -> Bool {
  spec pages = (old register).batches.get(batch) else []
  claim succeeds
    == (could_be_the_pile(rows, old register, batch)
      and not shows_a_record_twice(rows, old register, pages))
  claim if fails { identical(register, old register) }

  // Each listed blank has what its row says, and every other is as it was.
  claim if succeeds {
    every blank: Blank {
      register.issues.get(blank) == found_on(blank, rows, old register, pages)
    }
  }

  // The history gains one confirmation, with a correction for just the blanks that changed.
  claim if succeeds {
    register.history.last() is some(:confirmed(confirmation))
      and register.history == (old register).history + [:confirmed(confirmation)]
      and confirmation.batch == batch
      and confirmation.at == at
      and every blank: Blank {
        corrects(confirmation.corrections, blank)
          == (register.issues.get(blank) != (old register).issues.get(blank))
      }
  }

  corrections = corrections_for(register, batch, rows)
  prove every correction in corrections {
    found_on(correction.blank, rows, register, pages) == placed(correction, pages)
  }

  prove every blank: Blank {
    corrects(corrections, blank)
      or found_on(blank, rows, register, pages) == register.issues.get(blank)
  }

  has_changed = not corrections.is_empty()
  register.confirm(Confirmation { batch, corrections, at })
  has_changed
}
