// The files of a batch: overlays for the blanks, and proofs and continuation sheets for plain
// paper.
import ./batch { Job, Order }
import ./continuation
import ./drawing { Page, document, transformed }
import ./form { Form, Paper }
import ./overlay
import ./printer { Transform }
import ./proof_sheet
import ./ranges { Blank }
import ./records { Certificate }
import ./storage { BatchFile }

data Pages { overlays: List<Page> = [], proofs: List<Page> = [], sheets: List<Page> = [] }

fn Pages.of(
  jobs: [Job],
  certificates: [Certificate],
  paper: Paper,
  correction: Transform,
) -> Pages {
  // Each blank has exactly one overlay, in the same order, and it's its own record's.
  claim result.overlays.size == jobs.size and every at, job in jobs {
    result.overlays[at].drawing.text()
      == transformed(correction, overlay.draw(certificates[job.certificate])).text()
  }

  claim result.proofs.size == jobs.size
  claim result.sheets == jobs.flat_map(
    job => continuation.draw(certificates[job.certificate], "certificate no. {job.blank}")
  )

  var pages = Pages {}
  for at, job in jobs {
    certificate = certificates[job.certificate]
    caption = "Page {at + 1}: blank {job.blank}, record {certificate.record}"
    pages.overlays.push(Page {
      caption,
      drawing: transformed(correction, overlay.draw(certificate)),
    })

    pages.proofs.push(proof_sheet.draw(certificate, paper, caption))
    pages.sheets.append(continuation.draw(certificate, "certificate no. {job.blank}"))
  }

  pages
}

fn title(kind: Str, batch: Size, printer: Str) -> Text { "Batch {batch} {kind}, for {printer}" }

fn file(kind: Str, order: Order, paper: Paper, font: Str, pages: [Page]) -> BatchFile {
  claim result.name == kind + ".html"
  claim result.contents == document(title(kind, order.batch, order.printer), paper, font, pages)

  BatchFile {
    name: "{kind}.html",
    contents: document(title(kind, order.batch, order.printer), paper, font, pages),
  }
}

// A file that would have no pages is left out.
pub fn draw(
  jobs: [Job],
  certificates: [Certificate],
  order: Order,
  form: Form,
  correction: Transform,
) -> List<BatchFile> {
  spec drawn = Pages.of(jobs, certificates, form.paper, correction)
  claim result.size == if jobs.is_empty() { 0 } else if drawn.sheets.is_empty() { 2 } else { 3 }
  claim jobs.is_empty()
    or result[0] == file("overlays", order, form.paper, form.font, drawn.overlays)
  claim jobs.is_empty() or result[1] == file("proof", order, form.paper, form.font, drawn.proofs)
  claim jobs.is_empty()
    or drawn.sheets.is_empty()
    or result[2] == file("continuation", order, continuation.paper, form.font, drawn.sheets)

  if jobs.is_empty() { return [] }
  pages = Pages.of(jobs, certificates, form.paper, correction)
  var files = List<BatchFile>()
  files.push(file("overlays", order, form.paper, form.font, pages.overlays))
  files.push(file("proof", order, form.paper, form.font, pages.proofs))
  if not pages.sheets.is_empty() {
    files.push(file("continuation", order, continuation.paper, form.font, pages.sheets))
  }

  files
}

// `blanks` are those whose records have sheets, in the order of the sheets.
pub data Sheets { document: Text, blanks: List<Blank> }

// Draws a batch's continuation sheets again. If it needs none, the document has no pages.
pub fn redraw_sheets(
  jobs: [Job],
  certificates: [Certificate],
  batch: Size,
  printer: Str,
  font: Str,
) -> Sheets {
  spec drawn = jobs.flat_map(
    job => continuation.draw(certificates[job.certificate], "certificate no. {job.blank}")
  )
  claim drawn.size <= Size.max_items()
    and result.document
      == document(title("continuation", batch, printer), continuation.paper, font, drawn)

  var pages = List<Page>(), blanks = List<Blank>()
  for at, job in jobs {
    invariant pages == jobs[..at].flat_map(
      done => continuation.draw(certificates[done.certificate], "certificate no. {done.blank}")
    )

    sheets = continuation.draw(certificates[job.certificate], "certificate no. {job.blank}")
    if not sheets.is_empty() { blanks.push(job.blank) }
    pages.append(sheets)
  }

  Sheets {
    document: document(title("continuation", batch, printer), continuation.paper, font, pages),
    blanks,
  }
}
