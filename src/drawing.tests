import html
import ./printer { Point }
import ./samples { numbers_after }

test "a browser moves each point as the printer's correction does" (x: u8, y: u8) {
  correction = Transform { a: 1.01, b: 0.02, c: -0.03, d: 0.96, e: 5.0, f: -6.0 }
  [a, b, c, d, e, f] = numbers_after(transformed(correction, "").text(), "matrix(", ')')
    else panic("a matrix has six numbers")
  wanted = correction.apply(Point { x: F64(x), y: F64(y) })
  expect (a * F64(x) + c * F64(y) + e - wanted.x).abs() < 0.001
  expect (b * F64(x) + d * F64(y) + f - wanted.y).abs() < 0.001
}

// A page that spills, or a break that's missing, would put every later record on the wrong blank.
test "each page takes one sheet, at full size, and its caption isn't printed" {
  pages = ["one", "two"].map(caption => Page { caption, drawing: "<g/>" })
  source = document("Batch", Paper { width: 210, height: 297 }, "Nikosh", pages)
  expect source.count("<section>") == 2
  expect source.count(
    `width="210.00mm" height="296.00mm" viewBox="0 0 210.00 296.00" font-family="'Nikosh'"`
  ) == 2
  for rule in [
    "@page \{ size: 210.00mm 297.00mm; margin: 0 }",
    "body \{ margin: 0 }",
    "svg \{ display: block; overflow: visible }",
    "section + section \{ break-before: page }",
    "@media print \{ p \{ display: none } }",
  ] {
    expect source.lines().any(line => line.replace("<style>", "").replace("</style>", "") == rule)
  }
}

// Returns the font that a browser would look for, or none if it isn't named by one CSS string.
fn font_asked_for(font: Str) -> Text? {
  page = Page { caption: "", drawing: "" }
  source = document("Batch", Paper { width: 210, height: 297 }, font, [page])
  value = html.unescape_attribute((try source.cut_text(`font-family="`).1).cut('"').0)
  var rest = try (try value.strip_prefix("'")).strip_suffix("'"), name = ""
  loop {
    (plain, escape) = rest.cut('\\')
    if plain.find_in(ascii_set("'\n\r\u{c}")) is not none { return none }
    name.add(plain)
    (digits, after) = (escape else return name).cut(' ')
    name.push_char(try Char.of(try u32.of(try digits.parse_digits(16))))
    rest = try after
  }
}

test "an apostrophe in the font's name doesn't end it" {
  expect font_asked_for("Nikosh") == "Nikosh"
  expect font_asked_for("Ador's Bangla") == "Ador's Bangla"
}

test "the pages ask for the form's font, whatever its name" (name: List<(Ascii, Char)>) {
  font = name.map(((ascii, char)) => "{Char(ascii)}{char}").join("")
  expect font_asked_for(font) == font
}
