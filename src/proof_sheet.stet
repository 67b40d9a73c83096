// A proof sheet shows a certificate on plain paper, with its boxes and what was done to fit them.
import markup
import ./drawing { Page, remark }
import ./entries { Entry }
import ./fitting { Layout }
import ./form { Paper }
import ./overlay
import ./records { Certificate }
import ./wrapping { Breaks }

fn splits_a_word(layout: Layout, breaks: Breaks) -> Bool {
  any at in 1..layout.lines.size {
    layout.lines[at - 1].last() is some(last)
      and not last.is_space()
      and not breaks.ends_word_with(last)
  }
}

// Lists what was done to an entry, for the proofreader to look at.
fn changes(entry: Entry) -> List<Text> {
  var made = List<Text>()
  match entry.placement {
    :continued => return ["on a continuation sheet"]
    :abbreviated(_) => made.push("abbreviated")
    :in_full(_) => {}
  }

  layout = entry.layout()
  if layout.size < entry.box.lettering.size_pt { made.push("{layout.size} pt") }
  if layout.scale < 100 { made.push("{layout.scale}% wide") }
  if splits_a_word(layout, entry.box.kind.breaks) { made.push("a word is split") }
  made
}

fn annotation(entry: Entry) -> Text {
  made = changes(entry)
  if made.is_empty() { entry.box.field } else { "{entry.box.field}: {made.join(", ")}" }
}

pub fn summary(certificate: Certificate) -> Text {
  changed = certificate.entries.filter(entry => not changes(entry).is_empty())
  if changed.is_empty() { "fits as it is" } else { changed.map(annotation).join("; ") }
}

fn outline(entry: Entry) -> Html {
  box = entry.box
  color = if changes(entry).is_empty() { "#666" } else { "#c30" }
  """
    <rect x="{box.x}" y="{box.y}" width="{box.area.width}" height="{box.area.height}" fill="none" stroke="{color}" stroke-width="0.15"/>
    <text x="{box.x}" y="{box.y - 0.6}" font-family="sans-serif" font-size="2" fill="{color}">{annotation(entry)}</text>

    """
}

pub fn draw(certificate: Certificate, paper: Paper, caption: Str) -> Page {
  width = paper.width
  drawing: Html = """
    <text x="{width.div(2, :down)}" y="{paper.height - 25}" text-anchor="middle" font-family="sans-serif" font-size="20" fill="#ddd">PROOF</text>
    {remark(10, 12, "{caption}. Not a certificate.")}{certificate.entries.map(outline)}{overlay.draw(certificate)}
    """
  Page { caption, drawing }
}
