import ./samples { printed_lines, sample_certificate, sample_form }

test "the summary says what was done to each entry" {
  expect summary(sample_certificate("1,Ali,,1/2/2026,Savar Cantt Dhaka")) == "fits as it is"
  expect summary(sample_certificate("1,Mohd Abdul Karim,,1/2/2026,Kasba/Brahmanbaria/3460"))
    == "name: 11.0 pt, 81% wide; address: a word is split"
}

test "a proof has every box, and the same text as the overlay" {
  certificate = sample_certificate("1,Mohammad Abdul Karim,,1/2/2026,Savar")
  drawn = draw(certificate, sample_form().paper, "Record 1").drawing
  expect drawn.text().count("<rect") == 4
  expect drawn.text().contains(">name: on a continuation sheet<")
  expect printed_lines(drawn.text()) == ["See sheet", "1/2/2026", "Savar"]
}
