// Pages are SVG in an HTML file, for a browser to print. The browser shapes the Bengali letters,
// and everything else is fixed here, in millimeters.
import markup
import ./fitting { Layout }
import ./form { Paper }
import ./page_text { attribute, shows }
import ./printer { Transform }
import ./units { Mm }
import ./widths { Cluster, letters, spelling, total_width }
import ./wrapping { Line, inked }

// `caption` is shown above the page on screen, and isn't printed.
pub data Page { caption: Text, drawing: Html }

// A page that's exactly as tall as the paper can round up and spill onto a second sheet, which here
// would be a numbered blank. So each is declared a little shorter, and draws past its end.
const spill_allowance: Mm = 1

// Html takes no values inside a style, but these are only numbers.
fn page_size(paper: Paper) -> Html {
  markup.any_html("<style>@page \{ size: {paper.width}mm {paper.height}mm; margin: 0 }</style>")
}

// Html escapes an attribute's value, but knows nothing of a CSS string that's in it.
fn css_escaped(text: Str) -> Text {
  escaped = text.char_list().map(char => {
    if char is '\'' | '\\' or char < ' ' { "\\{Int(char).hex(2)} " } else { "{char}" }
  })

  escaped.join("")
}

// Each section is printed on a sheet of its own.
fn section(page: Page, paper: Paper, font: Str) -> Html {
  claim result.text().starts_with("<section>")
  claim result.text().ends_with(">\n" + page.drawing.text() + "</svg></section>\n")

  height = paper.height - spill_allowance
  """
    <section><p>{page.caption}</p>
    <svg xmlns="http://www.w3.org/2000/svg" width="{paper.width}mm" height="{height}mm" viewBox="0 0 {paper.width} {height}" font-family="'{css_escaped(font)}'">
    {page.drawing}</svg></section>

    """
}

pub fn document(title: Str, paper: Paper, font: Str, pages: [Page]) -> Text {
  // The body is one section for each page, in order, and nothing else.
  spec body = pages.map(page => section(page, paper, font)).flat_map(part => part.text().bytes)
  claim result.ends_with("</head><body>\n" + body + "</body></html>\n")

  sections = Html.join(pages.map(page => section(page, paper, font)))
  prove sections.text() == body
  head: Html = """
    <!doctype html>
    <html><head><meta charset="utf-8"><title>{title}</title>
    {page_size(paper)}
    <style>
    body \{ margin: 0 }
    svg \{ display: block; overflow: visible }
    section + section \{ break-before: page }
    @media print \{ p \{ display: none } }
    @media screen \{ body \{ margin: 1em; background: #ddd } svg \{ background: white } }
    </style>
    """
  html: Html = "{head}</head><body>\n{sections}</body></html>\n"
  html.into_text()
}

pub fn transformed(by: Transform, drawing: Html) -> Html {
  claim result.text().ends_with(">\n" + drawing.text() + "</g>\n")

  matrix = [by.a, by.b, by.c, by.d, by.e, by.f].map(part => part.to_fixed(6)).join(" ")
  "<g transform=\"matrix({matrix})\">\n{drawing}</g>\n"
}

// Draws the program's own words, which aren't measured, in a 3 mm sans-serif font.
pub fn remark(x: Mm, baseline: Mm, text: Str) -> Html {
  claim shows(result.text(), text.bytes.html_escaped() + "\n")

  (left, top) = ("{x}", "{baseline}")
  element: Html =
    "<text x=\"{left}\" y=\"{top}\" font-family=\"sans-serif\" font-size=\"3\">{text}</text>\n"
  spec font = ` font-family="sans-serif"` + ` font-size="3"`
  spec attributes = attribute("x", left) + attribute("y", top) + font
  proof page_text.element_shows_its_text(element.text(), attributes, text)
  element
}

const mm_per_point = 25.4 / 72.0

// How far the baseline is below the middle of a line, as a fraction of the type size.
const baseline_drop = 0.3

// What a page shows of these lines: each one's letters, escaped for HTML, and then a line break.
pub spec fn line_text(line: [Cluster]) -> [u8] {
  if line.is_empty() { "" } else { letters(inked(line)).html_escaped() + "\n" }
}

pub spec fn lines_text(lines: [Line]) -> [u8] { lines.flat_map(line => line_text(line)) }

// textLength holds a line to its measured width, so that it stays in its box even if the font
// differs from widths.csv.
fn text_element(text: Str, position: Str, size: Str, length: Str) -> Html {
  claim shows(result.text(), text.bytes.html_escaped() + "\n")

  element: Html = """
    <text transform="{position}" font-size="{size}" textLength="{length}" lengthAdjust="spacingAndGlyphs">{text}</text>

    """
  spec attributes = attribute("transform", position)
    + attribute("font-size", size)
    + attribute("textLength", length)
    + ` lengthAdjust="spacingAndGlyphs"`
  proof page_text.element_shows_its_text(element.text(), attributes, text)
  element
}

// Draws the lines from `left`, with the block centered on `middle`.
pub fn lettered(layout: Layout, left: F64, middle: F64) -> Html {
  claim shows(result.text(), lines_text(layout.lines))

  size = F64(layout.size) * mm_per_point
  pitch = size * F64(layout.spacing) / 100.0
  scale = F64(layout.scale) / 100.0
  var drawn: Html = ""
  for at, line in layout.lines {
    // The markup so far shows the lines so far.
    invariant shows(drawn.text(), lines_text(layout.lines[..at]))

    if line.is_empty() { continue }
    baseline = middle + pitch * (F64(at) - F64(layout.lines.size - 1) / 2.0) + size * baseline_drop
    position = "translate({left.to_fixed(3)} {baseline.to_fixed(3)}) scale({scale.to_fixed(2)} 1)"
    length = F64(total_width(inked(line))) * size / 1000.0
    element = text_element(spelling(inked(line)), position, size.to_fixed(3), length.to_fixed(3))
    proof page_text.shows_both(
      drawn.text(),
      lines_text(layout.lines[..at]),
      element.text(),
      line_text(line),
    )
    drawn.add(element)
  }

  drawn
}
