import ./samples { drawn_lines, printed_lines, sample_certificate, sample_form, shown }

test "each line is drawn in its box, at its size and width" {
  drawn = draw(sample_certificate("1,Md Abdul Karim,,1/2/2026,Savar Cantt Dhaka"))
  expect drawn.text().lines().map(line => "{line.replace(` lengthAdjust="spacingAndGlyphs"`, "")}")
    == [
      `<text transform="translate(50.000 54.445) scale(0.85 1)" font-size="4.233" textLength="29.633">Md Abdul Karim</text>`,
      `<text transform="translate(50.000 74.445) scale(1.00 1)" font-size="4.233" textLength="16.933">1/2/2026</text>`,
      `<text transform="translate(50.000 94.445) scale(1.00 1)" font-size="4.233" textLength="23.283">Savar Cantt</text>`,
      `<text transform="translate(50.000 100.795) scale(1.00 1)" font-size="4.233" textLength="10.583">Dhaka</text>`,
    ]
}

test "a continued entry leaves only its note, and markup in an entry is just text" {
  drawn = draw(sample_certificate("1,Mohammad Abdul Karim,লক্ষ্মী রানী,1/2/2026,<b>A&B"))
  expect printed_lines(drawn.text()) == ["See sheet", "লক্ষ্মী রানী", "1/2/2026", "&lt;b&gt;A&amp;B"]
}

type Letters = u8 where 1 <= it <= 20
type Words = List<Letters> where 1 <= it.size <= 5

fn spelled(words: Words, letter: Str) -> Text {
  words.map(length => letter.repeat(length)).join(" ")
}

test "each box has its own entry or its note, and there's no ink outside the boxes" (
  name: Words,
  name_bn: Words,
  address: Words,
) {
  cells = [spelled(name, "n"), spelled(name_bn, "ক্ষ্মী"), "1/2/2026", spelled(address, "a")]
  certificate = sample_certificate("1,{cells.join(",")}")
  lines = drawn_lines(draw(certificate).text())
  rounding = 0.002  // Positions are written to three places.
  var found = 0
  for at, box in sample_form().boxes {
    inside = lines.filter(line => {
      F64(box.x) - rounding <= line.left
        and line.right <= F64(box.right()) + rounding
        and F64(box.y) - rounding <= line.top
        and line.bottom <= F64(box.bottom()) + rounding
    })

    found += inside.size
    expect every i in 1..inside.size { inside[i - 1].bottom <= inside[i].top }
    is_continued = certificate.entries[at].placement is :continued
    wanted = if is_continued { shown(box.note.lines).replace("|", "") } else { cells[at] }
    expect inside.map(line => line.text).join("").replace(" ", "") == wanted.replace(" ", "")
  }

  expect found == lines.size
}
