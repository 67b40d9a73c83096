// A batch's continuation sheets. `print` draws them, and since each names its blank, `confirm` says
// when a pile may have made them wrong, and `sheets` finds their records and draws them again.
import ./batch { Job, title }
import ./continuation
import ./drawing { Page, document }
import ./ranges { Blank }
import ./records { Certificate }

// `blanks` are those whose records have sheets, in the order of the sheets.
pub data Sheets { document: Text, blanks: List<Blank> }

// Each job's sheets, in order, naming its blank.
pub spec fn sheets_for(jobs: [Job], certificates: [Certificate]) -> [Page] {
  jobs.flat_map(
    job => continuation.draw(certificates[job.certificate], "certificate no. {job.blank}")
  )
}

// If the batch needs no sheets, the document has no pages.
pub fn draw(
  jobs: [Job],
  certificates: [Certificate],
  batch: Size,
  printer: Str,
  font: Str,
) -> Sheets {
  spec drawn = sheets_for(jobs, certificates)
  claim drawn.size <= Size.max_items()
    and result.document
      == document(title("continuation", batch, printer), continuation.paper, font, drawn)
  claim result.blanks.is_empty() == drawn.is_empty()

  var pages = List<Page>(), blanks = List<Blank>()
  for at, job in jobs {
    invariant pages == sheets_for(jobs[..at], certificates)

    sheets = continuation.draw(certificates[job.certificate], "certificate no. {job.blank}")
    if not sheets.is_empty() { blanks.push(job.blank) }
    pages.append(sheets)
  }

  Sheets {
    document: document(title("continuation", batch, printer), continuation.paper, font, pages),
    blanks,
  }
}
