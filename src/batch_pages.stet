// The files of a batch: overlays for the blanks, and proofs and continuation sheets for plain
// paper.
import ./batch { Job, Order }
import ./continuation
import ./drawing { Page, document, transformed }
import ./form { Form }
import ./overlay
import ./printer { Transform }
import ./proof_sheet
import ./records { Certificate }
import ./storage { BatchFile }

// A file that would have no pages is left out.
pub fn draw(
  jobs: [Job],
  certificates: [Certificate],
  order: Order,
  form: Form,
  correction: Transform,
) -> List<BatchFile> {
  var overlays = List<Page>(), proofs = List<Page>(), sheets = List<Page>()
  for at, job in jobs {
    certificate = certificates[job.certificate]
    caption = "Page {at + 1}: blank {job.blank}, record {certificate.record}"
    overlays.push(Page { caption, drawing: transformed(correction, overlay.draw(certificate)) })
    proofs.push(proof_sheet.draw(certificate, form.paper, caption))
    sheets.append(continuation.draw(certificate, "certificate no. {job.blank}"))
  }

  var files = List<BatchFile>()
  for (name, paper, pages) in [
    ("overlays", form.paper, overlays[..]),
    ("proof", form.paper, proofs[..]),
    ("continuation", continuation.paper, sheets[..]),
  ] {
    if pages.is_empty() { continue }
    title = "Batch {order.batch} {name}, for {order.printer}"
    files.push(BatchFile {
      name: "{name}.html",
      contents: document(title, paper, form.font, pages),
    })
  }

  files
}
