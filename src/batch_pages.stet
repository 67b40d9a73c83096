// The files of a batch: overlays for the blanks, and proofs and continuation sheets for plain
// paper.
import ./batch { Job, Order, title }
import ./batch_sheets
import ./drawing { Page, document, transformed }
import ./form { Form, Paper }
import ./overlay
import ./printer { Transform }
import ./proof_sheet
import ./records { Certificate }
import ./storage { BatchFile }

data Pages { overlays: List<Page> = [], proofs: List<Page> = [] }

fn Pages.of(
  jobs: [Job],
  certificates: [Certificate],
  paper: Paper,
  correction: Transform,
) -> Pages {
  // Each blank has exactly one overlay, in the same order, and it's its own record's.
  claim result.overlays.size == jobs.size and every at, job in jobs {
    result.overlays[at].drawing.text()
      == transformed(correction, overlay.draw(certificates[job.certificate])).text()
  }

  claim result.proofs.size == jobs.size

  var pages = Pages {}
  for at, job in jobs {
    certificate = certificates[job.certificate]
    caption = "Page {at + 1}: blank {job.blank}, record {certificate.record}"
    pages.overlays.push(Page {
      caption,
      drawing: transformed(correction, overlay.draw(certificate)),
    })

    pages.proofs.push(proof_sheet.draw(certificate, paper, caption))
  }

  pages
}

fn file(kind: Str, order: Order, paper: Paper, font: Str, pages: [Page]) -> BatchFile {
  claim result.name == kind + ".html"
  claim result.contents == document(title(kind, order.batch, order.printer), paper, font, pages)

  BatchFile {
    name: "{kind}.html",
    contents: document(title(kind, order.batch, order.printer), paper, font, pages),
  }
}

// A file that would have no pages is left out.
pub fn draw(
  jobs: [Job],
  certificates: [Certificate],
  order: Order,
  form: Form,
  correction: Transform,
) -> List<BatchFile> {
  spec drawn = Pages.of(jobs, certificates, form.paper, correction)
  spec continued = batch_sheets.sheets_for(jobs, certificates)
  claim result.size == if jobs.is_empty() { 0 } else if continued.is_empty() { 2 } else { 3 }
  claim jobs.is_empty()
    or result[0] == file("overlays", order, form.paper, form.font, drawn.overlays)
  claim jobs.is_empty() or result[1] == file("proof", order, form.paper, form.font, drawn.proofs)
  claim jobs.is_empty()
    or continued.is_empty()
    or (result[2].name == "continuation.html"
      and result[2].contents
        == batch_sheets.draw(jobs, certificates, order.batch, order.printer, form.font).document)

  if jobs.is_empty() { return [] }
  pages = Pages.of(jobs, certificates, form.paper, correction)
  var files = List<BatchFile>()
  files.push(file("overlays", order, form.paper, form.font, pages.overlays))
  files.push(file("proof", order, form.paper, form.font, pages.proofs))
  sheets = batch_sheets.draw(jobs, certificates, order.batch, order.printer, form.font)
  if not sheets.blanks.is_empty() {
    files.push(BatchFile { name: "continuation.html", contents: take sheets.document })
  }

  files
}
