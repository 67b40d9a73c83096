// What's printed on the numbered blank.
import markup
import ./drawing { lettered, lines_text }
import ./entries { Entry }
import ./page_text { shows }
import ./records { Certificate }
import ./wrapping { inked, only_spaces_are_left_out, without_spaces }

// What's in the entry's box: its own layout, or the note that says it's continued.
spec fn entry_text(entry: Entry) -> [u8] {
  match entry.placement {
    :in_full(layout) | :abbreviated(layout) => lines_text(layout.lines)
    :continued => lines_text(entry.box.note.lines)
  }
}

pub spec fn overlay_text(certificate: Certificate) -> [u8] {
  certificate.entries.flat_map(entry => entry_text(entry))
}

// Draws the entries where they belong on the paper, before any correction for a printer.
pub fn draw(certificate: Certificate) -> Html {
  claim shows(result.text(), overlay_text(certificate))

  var drawn: Html = ""
  for at, entry in certificate.entries {
    spec done = certificate.entries[..at].flat_map(one => entry_text(one))

    // The markup so far shows the entries so far.
    invariant shows(drawn.text(), done)

    middle = F64(entry.box.y) + F64(entry.box.area.height) / 2.0
    lines = lettered(entry.layout(), F64(entry.box.x), middle)
    proof page_text.shows_both(drawn.text(), done, lines.text(), entry_text(entry))
    drawn.add(lines)
  }

  drawn
}

// A name is on the blank with every cluster but the spaces between its lines, or else is continued.
pub proof fn no_name_is_shortened(entry: Entry) {
  require entry.box.kind is :name
  claim entry.placement is :continued
    or (entry.placement is :in_full(layout)
      and entry_text(entry) == lines_text(layout.lines)
      and layout.lines.flat_map(line => without_spaces(inked(line))) == without_spaces(entry.text))

  if entry.placement is :in_full(layout) { only_spaces_are_left_out(layout.lines) }
}
