import ./samples {
  check_sample, printed_lines, sample_certificate, sample_form, sample_form_json, sample_header,
  shown,
}

test "the summary says what was done to each entry" {
  expect summary(sample_certificate("1,Ali,,1/2/2026,Savar Cantt Dhaka")) == "fits as it is"
  expect summary(sample_certificate("1,Mohd Abdul Karim,,1/2/2026,Kasba/Brahmanbaria/3460"))
    == "name: 11.0 pt, 81% wide; address: a word is split"
}

test "a proof has every box, and the same text as the overlay" {
  certificate = sample_certificate("1,Mohammad Abdul Karim,,1/2/2026,Savar")
  drawn = draw(certificate, sample_form().paper, "Record 1").drawing
  expect drawn.text().count("<rect") == 4
  expect drawn.text().contains(">name: on a continuation sheet<")
  expect printed_lines(drawn.text()) == ["See sheet", "1/2/2026", "Savar"]
}

test "a break after a comma is a split word only outside an address" {
  tall = sample_form_json.replace(`"height_mm": 6.35`, `"height_mm": 12.7`)
  entry = "Mohammadpur,Chattogram"
  checked = check_sample("{sample_header}1,\"{entry}\",,1/2/2026,\"{entry}\"", tall)
  expect checked.passed[0].entries.filter(
    one => shown(one.layout().lines) == "Mohammadpur,|Chattogram"
  ).size == 2
  expect summary(checked.passed[0]) == "name: a word is split"
}
