import ./printer { Point }
import ./samples { numbers_after }

test "a browser moves each point as the printer's correction does" (x: u8, y: u8) {
  correction = Transform { a: 1.01, b: 0.02, c: -0.03, d: 0.96, e: 5.0, f: -6.0 }
  [a, b, c, d, e, f] = numbers_after(transformed(correction, "").text(), "matrix(", ')')
    else panic("a matrix has six numbers")
  wanted = correction.apply(Point { x: F64(x), y: F64(y) })
  expect (a * F64(x) + c * F64(y) + e - wanted.x).abs() < 0.001
  expect (b * F64(x) + d * F64(y) + f - wanted.y).abs() < 0.001
}

// A page that spills, or a break that's missing, would put every later record on the wrong blank.
test "each page takes one sheet, at full size, and its caption isn't printed" {
  pages = ["one", "two"].map(caption => Page { caption, drawing: "<g/>" })
  html = document("Batch", Paper { width: 210, height: 297 }, "Nikosh", pages)
  expect html.count("<section>") == 2
  expect html.count(
    `width="210.00mm" height="296.00mm" viewBox="0 0 210.00 296.00" font-family="'Nikosh'"`
  ) == 2
  for rule in [
    "@page \{ size: 210.00mm 297.00mm; margin: 0 }",
    "body \{ margin: 0 }",
    "svg \{ display: block; overflow: visible }",
    "section + section \{ break-before: page }",
    "@media print \{ p \{ display: none } }",
  ] {
    expect html.lines().any(line => line.replace("<style>", "").replace("</style>", "") == rule)
  }
}
