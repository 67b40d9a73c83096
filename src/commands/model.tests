// Generated days of work, on both the program and a plain list of blanks. The model is written from
// the rules, and shares no code with the program.
import csv
import server/scenarios { CommandResult, read_file, run_command, write_file }
import ../main { confirm_pile, pages_of, print_from, sheet_owners, with_office }
import ../offices { example_lines, example_office }
import ../samples { printed_lines }

// Rows of the example's records. `anny` is a respelling of `annie`, and `faulty` fails its checks.
table Person | row: Int | name: Str {
  lakshmi    | 1        | "Lakshmi Rani Das"
  mohammad   | 2        | "Mohammad Abdullah Al Mamun Chowdhury"
  annie      | 3        | "Annie Akter"
  anny       | 3        | "Anny Akter"
  faulty     | 4        | "Ali"
}

fn Person.id(self) -> Text { "2026269250100010{@row}" }

fn Person.line(self) -> Text {
  line = example_lines()[@row].replace("Annie Akter", @name)
  "{line}\n"
}

const blank_count = 8
type Few = u8 where it < blank_count
type People = List<Person> where it.size <= 4
type BatchNumber = u8 where 1 <= it <= 3
type PageNumber = u8 where it <= 4
data PileRow { first: Few, last: Few, page: PageNumber? }
type Pile = List<PileRow> where it.size <= 3

// Few piles are sound by chance, so `misfeed` draws the blank that each page landed on, if any.
type Action =
  | receive(Few, Few)
  | withdraw(Few, Few)
  | spoil(Few)
  | print(Few, People)
  | confirm(BatchNumber, Pile)
  | misfeed(BatchNumber, [Few?; 3])
  | sheets(BatchNumber, People)

type Actions = List<Action> where it.size <= 8

data ModelBlank {
  is_received: Bool = false,
  is_spoiled: Bool = false,
  holder: Person? = none,
  batch: Int = 0,
}

fn ModelBlank.status(self) -> Str {
  if @is_spoiled { "spoiled" } else if @holder is none { "unused" } else { "issued" }
}

fn ModelBlank.is_good_for(self, person: Person) -> Bool {
  not @is_spoiled and @holder?.row == person.row
}

// `blank` is the one that the page was meant for.
data ModelPage { person: Person, blank: Int }
data ModelBatch { pages: List<ModelPage>, is_confirmed: Bool = false }

data Model {
  blanks: List<ModelBlank>,
  batches: List<ModelBatch> = [],
  withdrawals: List<Text> = [],
  corrections: List<Text> = [],
}

// Each of these returns the exit code that the command should have.
fn Model.receive(edit self, first: Few, last: Few) -> Int {
  if first > last or @blanks[first..last + 1].any(blank => blank.is_received) { return 2 }
  for number in first..=last { @blanks[number].is_received = true }
  0
}

fn Model.withdraw(edit self, first: Few, last: Few) -> Int {
  if first > last { return 2 }
  if @blanks[first..last + 1].any(blank => not blank.is_received or blank.status() != "unused") {
    return 2
  }

  for number in first..=last { @blanks[number].is_received = false }
  @withdrawals.push("{first},{last},withdrawn,,,,,,mistyped")
  0
}

fn Model.spoil(edit self, number: Few) -> Int {
  if not @blanks[number].is_received or @blanks[number].is_spoiled { return 2 }
  @blanks[number].is_spoiled = true
  0
}

fn Model.print(edit self, first: Few, people: [Person]) -> Int {
  var waiting = List<Person>(), exit_code = 0
  for person in people {
    good = @blanks.first_where(blank => blank.is_good_for(person))
    if person is :faulty or people.count(other => other.row == person.row) > 1 {
      exit_code = 1
    } else if good is some(blank) {
      if blank.holder != person { exit_code = 1 }
    } else {
      waiting.push(person)
    }
  }

  if waiting.is_empty() { return exit_code }
  var stack = List<Int>()
  for number in Int(first)..blank_count {
    if @blanks[number].is_received and @blanks[number].status() == "unused" { stack.push(number) }
  }

  if stack.size < waiting.size or stack[0] != first { return 2 }
  @batches.push(ModelBatch {
    pages: List.filled_by(waiting.size, at => ModelPage { person: waiting[at], blank: stack[at] }),
  })

  for at, person in waiting {
    @blanks[stack[at]].holder = person
    @blanks[stack[at]].batch = @batches.size
  }

  exit_code
}

// These two return what the command should print, or none if it should be refused.
fn Model.confirm(edit self, batch: Int, pile: [PileRow]) -> List<Text>? {
  if batch > @batches.size or @batches[batch - 1].is_confirmed { return none }
  pages = copy @batches[batch - 1].pages
  var after = copy @blanks, listed = Set<Int>()
  for row in pile {
    if row.first > row.last { return none }
    for number in Int(row.first)..=Int(row.last) {
      blank = @blanks[number]
      if not listed.add(number) or not blank.is_received or blank.is_spoiled { return none }
      if blank.holder is not none and blank.batch != batch { return none }
      after[number] = ModelBlank { is_received: true }
      if row.page is some(first_page) {
        page = try pages.get(Int(first_page) - 1 + number - Int(row.first))
        after[number] = ModelBlank { is_received: true, holder: page.person, batch }
      }
    }
  }

  if Person.all.any(person => after.count(blank => blank.is_good_for(person)) > 1) { return none }
  for number, blank in @blanks {
    if blank.holder == after[number].holder { continue }
    was = if blank.holder is some(person) { "'{person.id()}" } else { "" }
    @corrections.push("{number},{number},corrected,{was},{batch},,,,")
  }

  has_changed = after != @blanks
  @blanks = after
  @batches[batch - 1].is_confirmed = true
  var lines = List<Text>()
  for page in pages {
    if @blanks.find_where(blank => blank.is_good_for(page.person)) is some(number) {
      if @blanks[number].batch != batch or number == page.blank { continue }
      lines.push("{page.person.id()}: blank {number}, not {page.blank}")
    } else {
      lines.push("{page.person.id()}: needs to be printed again")
    }
  }

  lines.push(@totals())
  if has_changed and pages.any(page => page.person.row == 3) {
    lines.push("Its continuation sheets may name the wrong blanks: run sheets.")
  }

  lines
}

fn Model.sheets(self, batch: Int, people: [Person]) -> List<Text>? {
  if batch > @batches.size { return none }
  var lines = List<Text>()
  for page in @batches[batch - 1].pages {
    number = @blanks.find_where(blank => blank.batch == batch and blank.is_good_for(page.person))
      else continue
    if people.filter(person => person.row == page.person.row) != [page.person] { return none }
    if page.person.row == 3 { lines.push("{page.person.id()}: blank {number}") }
  }

  lines + ["Wrote o/batches/{batch}/continuation.html"]
}

// The batch's other blanks are clean, unless they're spoiled.
fn Model.misfed_pile(self, batch: Int, landings: [Few?]) -> List<PileRow> {
  var pile = List<PileRow>()
  for at, page in (@batches.get(batch - 1)?.pages else []) {
    if landings[at] is some(blank) {
      pile.push(PileRow { first: blank, last: blank, page: u8(at + 1) })
    }

    meant = u8(page.blank)
    if not landings.has(meant) and not @blanks[meant].is_spoiled {
      pile.push(PileRow { first: meant, last: meant, page: none })
    }
  }

  pile
}

fn Model.totals(self) -> Text {
  received = @blanks.filter(blank => blank.is_received)
  counts = ["unused", "issued", "spoiled"].map(status => {
    "{received.count(blank => blank.status() == status)} {status}"
  })

  "{received.size} received: {counts.join(", ")}"
}

fn Model.expect_register(self) {
  var expected = List<Text>(), listed = List<Text>()
  for number, blank in @blanks {
    issue = if blank.holder is some(person) { "'{person.id()} {blank.batch}" } else { " " }
    if blank.is_received { expected.push("{number} {blank.status()} {issue}") }
  }

  run = run_command("register o")
  rows = csv.rows(run.stdout, ',')[1..]
  lasting = @withdrawals + @corrections
  expect rows.last_items(lasting.size).map(row => row.join(",")) == lasting
  for row in rows[..rows.size - lasting.size] {
    for number in (row[0].to_int() else panic("not a number"))..=(row[1].to_int()
        else panic("not a number")) {
      listed.push("{number} {row[2..5].join(" ")}")
    }
  }

  expect listed == expected
  expect run.stderr == "{@totals()}\n"
}

// Feeds each batch's blanks through a printer, lowest first, and reads what's on them.
fn Model.expect_pages(self) {
  var statuses = List<Text>()
  for at, batch in @batches {
    overlays = pages_of("o/batches/{at + 1}/overlays.html")
    expect overlays.size == batch.pages.size
    for place, page in batch.pages {
      lines = printed_lines(overlays[place])
      expect lines[0] == page.person.id() and lines.has(page.person.name)
    }

    status = if batch.is_confirmed { "confirmed" } else { "not confirmed" }
    statuses.push("Batch {at + 1}, for desk: {status}\n")
  }

  expect read_file("o/batches/{@batches.size + 1}/overlays.html") is none
  expect run_command("batches o").stdout == statuses.join("")
}

// `sheets` may replace these later, so they're read as soon as the batch is printed.
fn Model.expect_new_sheets(self) {
  sheets = read_file("o/batches/{@batches.size}/continuation.html") else ""
  for page in @batches[@batches.size - 1].pages {
    expect sheets.count("for certificate no. {page.blank}</text>") == Int(page.person.row == 3)
  }
}

// The page that `spoil` names has to be the one that was drawn for that blank.
fn Model.expect_advice(self, number: Few, stdout: Str) {
  batch = @blanks[number].batch
  if batch == 0 or @batches[batch - 1].is_confirmed {
    expect stdout.lines().size == 1
    return
  }

  overlays = pages_of("o/batches/{batch}/overlays.html")
  at = overlays.find_where(overlay => overlay.contains(": blank {number},"))
    else panic("an issued blank has an overlay")
  expect stdout.lines()[1..]
    == ["If batch {batch} hasn't been printed yet, leave out its page {at + 1}."]
}

fn write_records(people: [Person]) {
  header = example_lines()[0]
  write_file("records.csv", "{header}\n{people.map(person => person.line()).join("")}")
}

fn expect_outcome(run: CommandResult, lines: List<Text>?) {
  expect run.exit_code == if lines is none { 2 } else { 0 }
  expect run.stdout.lines().map(line => "{line}") == (lines else [])
}

fn Model.try_pile(edit self, batch: Int, pile: [PileRow]) {
  rows = pile.map(row => "{row.first},{row.last},{row.page.map(page => "{page}") else "clean"}")
  expect_outcome(confirm_pile(batch, rows.join("\n")), @confirm(batch, pile))
}

// Has the program and the model do the same thing, and compares what they say.
fn Model.follow(edit self, action: Action) {
  match action {
    :receive(first, last) => {
      expect run_command("receive o {first} {last}").exit_code == @receive(first, last)
    }
    :withdraw(first, last) => {
      run = run_command("withdraw o {first} {last} --reason mistyped")
      expect run.exit_code == @withdraw(first, last)
    }
    :spoil(blank) => {
      run = run_command("spoil o {blank} --reason jam")
      expect run.exit_code == @spoil(blank)
      if run.exit_code == 0 { @expect_advice(blank, run.stdout) }
    }
    :print(first, people) => {
      batch_count = @batches.size
      write_records(people)
      expect run_command(print_from(first)).exit_code == @print(first, people)
      if @batches.size > batch_count { @expect_new_sheets() }
    }
    :confirm(batch, pile) => @try_pile(batch, pile)
    :misfeed(batch, landings) => @try_pile(batch, @misfed_pile(batch, landings))
    :sheets(batch, people) => {
      write_records(people)
      lines = @sheets(batch, people)
      expect_outcome(run_command("sheets o {batch} records.csv"), lines)
      if lines is some(said) {
        expect sheet_owners(batch)
          == said[..said.size - 1].map(line => line.replace(": blank", " on"))
      }
    }
  }
}

fn expect_day_agrees(actions: [Action]) {
  with_office(example_office(), () => {
    var model = Model { blanks: List.filled(blank_count, ModelBlank {}) }
    for action in actions {
      model.follow(action)
      model.expect_register()
    }

    // Few days spoil an issued blank by chance, so spoil all that are left.
    for number in 0..blank_count {
      if model.spoil(u8(number)) == 0 {
        model.expect_advice(u8(number), run_command("spoil o {number} --reason jam").stdout)
      }
    }

    model.expect_pages()
  })
}

test "any day's work agrees with a plain list of blanks" (actions: Actions) with scenarios {
  set_time_limit(120s)
  expect_day_agrees([Action.receive(4, 6), :receive(0, 2)] + actions)
}

test "so does a day with a misfeed" (before: Action, landings: [Few?; 3], after: Actions)
    with scenarios {
  set_time_limit(120s)
  people: People = [:lakshmi, :annie, :mohammad]
  morning: List<Action> = [
    :receive(0, 7),
    :print(1, people),
    before,
    :misfeed(1, landings),
    :sheets(1, people),
  ]
  expect_day_agrees(morning + after)
}
