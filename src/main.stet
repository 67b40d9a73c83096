// The command line, and what each command prints.
import cli
import io
import system
import ./batch { Job, Order }
import ./batch_pages
import ./batch_sheets
import ./continuation
import ./drawing { document }
import ./events { Spoil, Withdrawal }
import ./office { Office }
import ./pile
import ./problem { Problem }
import ./proof_sheet
import ./ranges { Blank, Range }
import ./records { Certificate, Refused }
import ./register { Refusal, Register }
import ./statement
import ./storage
import ./test_page

// A batch's pages appear only after the register that gives out its blanks has been saved.
claim before storage.publish(_, register) { storage.save(_, register) returned _ }

// No command drops or alters anything that the saved history had.
claim before storage.save(_, now) {
  last storage.load returned was and was.history.is_prefix_of(now.history)
}

// Files are changed only through the register's lock, apart from test pages and proofs.
claim never uses files except [
  files.read,
  storage.read_register,
  storage.change_with_batch,
  storage.replace_sheets,
  write_test_page,
  write_proofs,
]

// Fits Bengali and English entries onto numbered, preprinted certificates.
type Command =
  | test_page(office: cli.File, TestPage)  // write test-page.html, for measuring a printer
  | proof(office: cli.File, records: cli.File)  // check records and write proofs, using no blanks
  | receive(office: cli.File, first: Blank, last: Blank)  // add new blanks to the register
  | withdraw(office: cli.File, first: Blank, last: Blank, Withdrawing)  // take blanks out of stock
  | print(office: cli.File, records: cli.File, Printing)  // give out blanks, and write overlays
  | confirm(office: cli.File, batch: Size, Confirming)  // record that a pile has been checked
  | sheets(office: cli.File, batch: Size, records: cli.File)  // write continuation sheets again
  | spoil(office: cli.File, blank: Blank, Spoiling)  // record that a blank is spoiled
  | batches(office: cli.File)  // list the batches, and say which are confirmed
  | register(office: cli.File)  // print what became of every blank, as CSV

data TestPage {
  printer: Text?,  // apply this printer's correction, to confirm it
}

data Printing {
  printer: Text,       // the printer that the overlays are for
  first_blank: Blank,  // the number of the first blank in its tray
}

data Confirming {
  pile: cli.File?,  // after a misfeed, a CSV of what's really on the blanks: first,last,page
}

data Spoiling {
  reason: Reason,  // what happened to it
}

data Withdrawing {
  reason: Reason,  // why they shouldn't be in stock
}

type Reason = Text where not it.is_blank(), "can't be blank"

Command is cli.Cli

Printing is cli.Cli {
  printer as "--printer NAME", first_blank as "--first-blank NUMBER"
}

Confirming is cli.Cli { pile as "--pile FILE" }
Spoiling is cli.Cli { reason as "--reason TEXT" }
Withdrawing is cli.Cli { reason as "--reason TEXT" }
TestPage is cli.Cli { printer as "--printer NAME" }

fn write_test_page(folder: cli.File, options: TestPage) -> u8 {
  office = Office.load(folder.path())
  correction = if options.printer is some(name) { some(office.correction(name)) } else { none }
  io.save("{office.folder}/test-page.html", test_page.draw(office.form.paper, correction))
  Console.print("Wrote {folder.text()}/test-page.html")
  0
}

// Returns the exit code.
fn report_refused(refused: [Refused]) -> u8 {
  for record in refused { io.print_error("certs: refused {record.message()}") }
  if refused.is_empty() { 0 } else { 1 }
}

fn write_proofs(folder: cli.File, records_file: cli.File) -> u8 {
  claim storage.save never called

  office = Office.load(folder.path())
  checked = office.check_records(records_file.path())
  (paper, font) = (office.form.paper, office.form.font)
  proofs = checked.passed.map(certificate => {
    proof_sheet.draw(certificate, paper, "Record {certificate.record}")
  })

  sheets = checked.passed.flat_map(certificate => continuation.draw(certificate, "a PROOF only"))
  io.save("{office.folder}/proof.html", document("Proofs", paper, font, proofs))
  io.save(
    "{office.folder}/proof-continuation.html",
    document("Proofs of continuation sheets", continuation.paper, font, sheets),
  )

  for certificate in checked.passed {
    Console.print("{certificate.record}: {proof_sheet.summary(certificate)}")
  }

  Console.print("Wrote proof.html and proof-continuation.html in {folder.text()}")
  report_refused(checked.refused)
}

fn range_of(first: Blank, last: Blank) -> Range {
  if first > last {
    fail Problem { message: "the first blank's number is above the last's" }
  }

  Range { first, last }
}

fn receive(folder: cli.File, first: Blank, last: Blank) -> u8 {
  claim if succeeds {
    last storage.save(_, saved) returned _
      and saved.history.last() is some(:received(range))
      and range.first == first
      and range.last == last
  }

  range = range_of(first, last)
  (register, _) = storage.change_register(folder.path(), (edit register) => register.receive(range))

  Console.print(statement.totals(register))
  0
}

fn withdraw(folder: cli.File, first: Blank, last: Blank, reason: Reason) -> u8 {
  claim if succeeds {
    last storage.save(_, saved) returned _
      and saved.history.last() is some(:withdrawn(withdrawal))
      and withdrawal.range.first == first
      and withdrawal.range.last == last
      and withdrawal.reason == reason
  }

  range = range_of(first, last)
  (register, _) = storage.change_register(folder.path(), (edit register) => {
    register.withdraw(Withdrawal { range, reason, at: Clock.now() })
  })

  Console.print(statement.totals(register))
  0
}

// Says which blank each record has. Returns false if one has changed since it was printed.
fn report_blanks(register: Register, certificates: [Certificate], jobs: [Job]) -> Bool {
  new_blanks = Set.of(jobs.map(job => job.blank))
  var all_match = true
  for certificate in certificates {
    issue = register.issues[register.good_blanks[certificate.record]]
    if new_blanks.has(issue.blank) {
      Console.print("{issue.record}: blank {issue.blank}, {proof_sheet.summary(certificate)}")
    } else if issue.fingerprint == certificate.fingerprint() {
      Console.print("{issue.record}: already has blank {issue.blank}, from batch {issue.batch}")
    } else {
      io.print_error(
        "certs: refused record {issue.record}: it has blank {issue.blank}, with different entries. "
          + "To correct it, spoil that blank first"
      )
      all_match = false
    }
  }

  all_match
}

fn print_batch(folder: cli.File, records_file: cli.File, options: Printing) -> u8 {
  // Blanks go just to the records that passed, starting from the one that the clerk named.
  claim before batch.assign(_, certificates, order) {
    last records.check returned checked
      and certificates == checked.passed
      and order.first_blank == options.first_blank
  }

  // A batch's number is never used again.
  claim before batch.assign(_, _, order) {
    last storage.load returned loaded and every event in loaded.history {
      if event is :issued(issue) { issue.batch < order.batch }
    }
  }

  // The pages are drawn for those same jobs, and are corrected for the printer that was named.
  claim before batch_pages.draw(jobs, certificates, _, _, correction) {
    last batch.assign(_, assigned, _) returned given
      and jobs == given
      and certificates == assigned
      and last office.Office.correction(_, name) returned found
      and name == options.printer
      and identical(correction, found)
  }

  claim before storage.stage(_, _, files) {
    last batch_pages.draw returned drawn and files == drawn
  }

  // The saved register has each overlay's blank down for its record.
  claim if succeeds {
    last batch.assign(_, certificates, _) returned jobs
      and last storage.save(_, saved) returned _
      and (jobs.is_empty() or storage.stage returned _)
      and every job in jobs {
        saved.good_blanks.get(certificates[job.certificate].record) == job.blank
      }
  }

  office = Office.load(folder.path())
  correction = office.correction(options.printer)
  checked = office.check_records(records_file.path())
  (register, jobs) = storage.change_with_batch(office.folder, (edit register) => {
    order = Order {
      batch: register.last_batch() + 1,
      printer: options.printer,
      first_blank: options.first_blank,
      at: Clock.now(),
    }

    jobs = batch.assign(edit register, checked.passed, order)
    files = batch_pages.draw(jobs, checked.passed, order, office.form, correction)
    (jobs, files)
  })

  all_match = report_blanks(register, checked.passed, jobs)
  if jobs.is_empty() {
    Console.print("There's nothing to print")
  } else {
    Console.print(
      "Wrote {folder.text()}/batches/{register.last_batch()}, for {jobs.size.with_noun("blank", "blanks")}"
    )
  }

  max(report_refused(checked.refused), if all_match { 0 } else { 1 })
}

// Says which of a batch's pages have moved, and which records have no good blank.
fn report_pages(register: Register, batch_number: Size) {
  for page in register.batches[batch_number] {
    if not register.good_blanks.has(page.record) {
      Console.print("{page.record}: needs to be printed again")
    } else if register.blank_with(page) is some(blank) and blank != page.blank {
      Console.print("{page.record}: blank {blank}, not {page.blank}")
    }
  }
}

fn confirm(folder: cli.File, batch_number: Size, options: Confirming) -> u8 {
  claim if succeeds {
    last storage.save(_, saved) returned _
      and saved.history.last() is some(:confirmed(confirmation))
      and confirmation.batch == batch_number
  }

  // The rows are the ones that were read from the pile's file.
  claim before pile.confirm(_, _, listed, _) {
    (options.pile is none and listed.is_empty())
      or (last pile.parse returned parsed and listed == parsed)
  }

  rows = if options.pile is some(file) { pile.parse(io.read_text(file.path())) } else { [] }

  // This looks at the sheets under the register's lock, so that `sheets` can't replace them first.
  (register, has_stale_sheets) = storage.change_register(folder.path(), (edit register) => {
    has_changed = pile.confirm(edit register, batch_number, rows, Clock.now())
    has_changed and batch_sheets.were_printed(register, batch_number, folder.path())
  })

  report_pages(register, batch_number)
  Console.print(statement.totals(register))
  if has_stale_sheets {
    Console.print("Its continuation sheets may name the wrong blanks: run sheets.")
  }

  0
}

fn write_sheets(folder: cli.File, batch_number: Size, records_file: cli.File) -> u8 {
  claim batch.assign never called and storage.stage never called

  // The sheets are for this batch's blanks, as the register has them, and the records that passed.
  claim before batch_sheets.draw(jobs, certificates, _, _, _) {
    last batch_sheets.recall(source, recalled, checked) returned found
      and recalled == batch_number
      and jobs == found
      and certificates == checked.passed
      and last storage.load returned loaded
      and identical(source, loaded)
  }

  office = Office.load(folder.path())
  checked = office.check_records(records_file.path())
  (register, blanks) = storage.replace_sheets(office.folder, batch_number, register => {
    jobs = batch_sheets.recall(register, batch_number, checked)
    printer = register.printer_of(batch_number)
    sheets = batch_sheets.draw(jobs, checked.passed, batch_number, printer, office.form.font)
    (sheets.blanks, sheets.document)
  })

  for blank in blanks {
    Console.print("{register.issues[blank].record}: blank {blank}")
  }

  Console.print("Wrote {folder.text()}/batches/{batch_number}/continuation.html")
  0
}

fn spoil(folder: cli.File, blank: Blank, reason: Reason) -> u8 {
  claim if succeeds {
    last storage.save(_, saved) returned _
      and saved.history.last() is some(:spoiled(spoiled))
      and spoiled.blank == blank
      and spoiled.reason == reason
  }

  (register, _) = storage.change_register(folder.path(), (edit register) => {
    register.spoil(Spoil { blank, reason, at: Clock.now() })
  })

  if register.issues.get(blank) is some(issue) {
    Console.print("Blank {blank} is spoiled. Record {issue.record} needs to be printed again.")
    if not register.confirmed.has(issue.batch) {
      page = register.page_of(issue)
      Console.print("If batch {issue.batch} hasn't been printed yet, leave out its page {page}.")
    }
  } else {
    Console.print("Blank {blank} is spoiled. It hadn't been issued.")
  }

  0
}

fn list_batches(folder: cli.File) -> u8 {
  for line in statement.batch_lines(storage.read_register(folder.path())) { Console.print(line) }
  0
}

fn print_register(folder: cli.File) -> u8 {
  claim if succeeds {
    last storage.load returned register and io.printed() == statement.as_csv(register)
  }

  register = storage.read_register(folder.path())
  io.write_stdout(statement.as_csv(register))
  io.print_error(statement.totals(register))
  0
}

fn run(command: Command) -> u8 {
  match command {
    :test_page(folder, options) => write_test_page(folder, options)
    :proof(folder, records_file) => write_proofs(folder, records_file)
    :receive(folder, first, last) => receive(folder, first, last)
    :withdraw(folder, first, last, options) => withdraw(folder, first, last, options.reason)
    :print(folder, records_file, options) => print_batch(folder, records_file, options)
    :confirm(folder, batch_number, options) => confirm(folder, batch_number, options)
    :sheets(folder, batch_number, records_file) => write_sheets(folder, batch_number, records_file)
    :spoil(folder, blank, options) => spoil(folder, blank, options.reason)
    :batches(folder) => list_batches(folder)
    :register(folder) => print_register(folder)
  }
}

fn main() -> u8 {
  command = cli.read<Command>("certs") catch e { return cli.report(e) }
  run(command) catch e {
    match e {
      Problem(problem) => io.report(2, "certs: {system.unquoted_line(problem.message)}")
      Refusal(refusal) => io.report(2, "certs: {system.unquoted_line(refusal.message())}")
      io.Error(failure) => io.report(2, "certs: {failure}")
    }
  }
}
