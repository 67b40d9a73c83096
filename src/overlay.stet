// What's printed on the numbered blank.
import markup
import ./drawing { lettered }
import ./records { Certificate }

// Draws the entries where they belong on the paper, before any correction for a printer.
pub fn draw(certificate: Certificate) -> Html {
  Html.join(certificate.entries.map(entry => {
    middle = F64(entry.box.y) + F64(entry.box.area.height) / 2.0
    lettered(entry.layout(), F64(entry.box.x), middle)
  }))
}
