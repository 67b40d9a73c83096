import ./samples { printed_lines, sample_certificate }

test "each line is drawn in its box, at its size and width" {
  drawn = draw(sample_certificate("1,Md Abdul Karim,,1/2/2026,Savar Cantt Dhaka"))
  expect drawn.text().lines().map(line => "{line.replace(` lengthAdjust="spacingAndGlyphs"`, "")}")
    == [
      `<text transform="translate(50.000 54.445) scale(0.85 1)" font-size="4.233" textLength="29.633">Md Abdul Karim</text>`,
      `<text transform="translate(50.000 74.445) scale(1.00 1)" font-size="4.233" textLength="16.933">1/2/2026</text>`,
      `<text transform="translate(50.000 94.445) scale(1.00 1)" font-size="4.233" textLength="23.283">Savar Cantt</text>`,
      `<text transform="translate(50.000 100.795) scale(1.00 1)" font-size="4.233" textLength="10.583">Dhaka</text>`,
    ]
}

test "a continued entry leaves only its note, and markup in an entry is just text" {
  drawn = draw(sample_certificate("1,Mohammad Abdul Karim,লক্ষ্মী রানী,1/2/2026,<b>A&B"))
  expect printed_lines(drawn.text()) == ["See sheet", "লক্ষ্মী রানী", "1/2/2026", "&lt;b&gt;A&amp;B"]
}
