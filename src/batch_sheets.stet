// A batch's continuation sheets. `print` draws them, and since each names its blank, `confirm` says
// when a pile may have made them wrong, and `sheets` finds their records and draws them again.
import ./batch { Job, continues_the_same, title }
import ./continuation
import ./drawing { Page, document }
import ./events { Issue }
import ./problem { Problem }
import ./ranges { Blank }
import ./records { Certificate, Checked }
import ./register { Register }
import ./storage

// `blanks` are those whose records have sheets, in the order of the sheets.
pub data Sheets { document: Text, blanks: List<Blank> }

// Each job's sheets, in order, naming its blank.
pub spec fn sheets_for(jobs: [Job], certificates: [Certificate]) -> [Page] {
  jobs.flat_map(
    job => continuation.draw(certificates[job.certificate], "certificate no. {job.blank}")
  )
}

// If the batch needs no sheets, the document has no pages.
pub fn draw(
  jobs: [Job],
  certificates: [Certificate],
  batch: Size,
  printer: Str,
  font: Str,
) -> Sheets {
  spec drawn = sheets_for(jobs, certificates)
  claim drawn.size <= Size.max_items()
    and result.document
      == document(title("continuation", batch, printer), continuation.paper, font, drawn)
  claim result.blanks.is_empty() == drawn.is_empty()

  var pages = List<Page>(), blanks = List<Blank>()
  for at, job in jobs {
    invariant pages == sheets_for(jobs[..at], certificates)

    sheets = continuation.draw(certificates[job.certificate], "certificate no. {job.blank}")
    if not sheets.is_empty() { blanks.push(job.blank) }
    pages.append(sheets)
  }

  Sheets {
    document: document(title("continuation", batch, printer), continuation.paper, font, pages),
    blanks,
  }
}

// Goes by how the file ends, since a document has nothing in its body but its pages. An earlier
// version may have written it, so this ending has to be known even if `document` changes.
fn has_pages(html: [u8]) -> Bool { not html.ends_with("</head><body>\n</body></html>\n") }

// Says whether the batch was printed with a continuation sheet. Its file is no sure guide, since it
// may have been lost, or written again with no pages after a spoil. But an earlier version didn't
// save which fields were continued, so for its batches the file is all that there is to go by.
pub fn were_printed(register: Register, batch: Size, folder: Path) -> Bool {
  for page in register.batches[batch] {
    fields = page.continued
      else return storage.read_sheets(folder, batch) is some(html) and has_pages(html)
    if not fields.is_empty() { return true }
  }

  false
}

// Why a page's sheets can't be drawn again from today's records.
type Fault =
  | missing
  | faulty(why: List<Text>)
  | changed
  | fits_differently(printed: List<Text>, now: List<Text>)

fn listed(fields: [Text]) -> Text {
  if fields.is_empty() { "nothing" } else { fields.join(" and ") }
}

table Fault.message(self) -> Text {
  :missing                    => "is missing"
  :faulty(why)                => "is faulty ({why.join("; ")})"
  :changed                    => "has changed since it was printed"
  :fits_differently(was, now) => "had {listed(was)} continued, and would now have {listed(now)}"
}

// Words each record's fault.
fn explain(faults: [(Text, Fault)]) -> Problem {
  var parts = faults.map(((record, fault)) => "record {record} {fault.message()}")
  if faults.any(((_, fault)) => fault is :fits_differently(_, _)) {
    parts.push("the form, widths or abbreviations have changed since the batch was printed")
  }

  Problem { message: parts.join("; ") }
}

// Today's records by id: where each that passed is in their list, and why each other was refused.
data Index { positions: Map<Text, Size>, refusals: Map<Text, List<Text>> }

fn Index.of(checked: Checked) -> Index {
  claim every record, at in result.positions {
    at < checked.passed.size and checked.passed[at].record == record
  }

  var positions = Map<Text, Size>()
  for at, certificate in checked.passed { positions[certificate.record] = at }

  Index {
    positions,
    refusals: Map.of(checked.refused, refused => (refused.record, refused.faults)),
  }
}

fn Index.find(self, record: Str) -> Size {
  if @positions.get(record) is some(at) { return at }
  fail if @refusals.get(record) is some(why) { Fault.faulty(why) } else { Fault.missing }
}

// An earlier version's issue doesn't say what was continued, so only its entries are compared.
fn check_unchanged(certificate: Certificate, issue: Issue) {
  if certificate.fingerprint() != issue.fingerprint { fail Fault.changed }

  now = certificate.continued_fields()
  if issue.continued is some(printed) and printed != now {
    fail Fault.fits_differently(printed, now)
  }
}

spec fn jobs_have(jobs: [Job], blank: Int) -> Bool {
  any job in jobs { job.blank == blank }
}

// Says that the job's blank is a good one of this batch, and carries these very entries, with
// the same ones continued.
spec fn is_as_printed(
  job: Job,
  register: Register,
  batch: Size,
  certificates: [Certificate],
) -> Bool {
  certificates.get(job.certificate) is some(certificate)
    and register.issues.get(job.blank) is some(issue)
    and not register.spoils.has(job.blank)
    and issue.batch == batch
    and issue.record == certificate.record
    and issue.fingerprint == certificate.fingerprint()
    and continues_the_same(issue, certificate)
}

// Returns a job for each of the batch's good blanks, in page order, with its record among those
// that passed. Fails unless each of those records is just as it was printed, and continues the same
// fields.
pub fn recall(register: Register, batch: Size, checked: Checked) -> List<Job> {
  // Every good blank of the batch has a job, and no other blank has.
  claim if succeeds {
    every blank, issue in register.issues {
      if issue.batch == batch and not register.spoils.has(blank) { jobs_have(result, blank) }
    }
  }

  claim if succeeds {
    every job in result { is_as_printed(job, register, batch, checked.passed) }
  }

  index = Index.of(checked)
  var jobs = List<Job>(), faults = List<(Text, Fault)>()
  pages = register.pages(batch)
  for place, page in pages {
    invariant every job in jobs { is_as_printed(job, register, batch, checked.passed) }
    invariant if faults.is_empty() {
      every done in pages[..place] {
        if register.blank_with(done) is some(blank) { jobs_have(jobs, blank) }
      }
    }

    blank = register.blank_with(page) else continue
    {
      at = index.find(page.record)
      check_unchanged(checked.passed[at], register.issues[blank])
      jobs.push(Job { certificate: at, blank })
    } catch fault {
      faults.push((page.record, fault))
    }
  }

  if not faults.is_empty() { fail explain(faults) }
  jobs
}
