import ./samples { sample_form, sample_form_json, sample_widths, shown, with_abbreviate }

fn problem_with(before: Str, after: Str) -> Text {
  _ = Form.parse(sample_form_json.replace(before, after), sample_widths()) catch e {
    return e.message
  }

  "none"
}

test "boxes may touch, and each has a note that fits it" {
  expect sample_form().boxes.map(box => shown(box.note.lines))
    == ["See sheet", "সংযুক্ত পাতা দেখুন", "*", "See continuation|sheet"]
}

test "a box may have its own lettering" {
  own = `"lettering": {"size_pt": 9, "min_size_pt": 9, "min_width_percent": 100,`
    + `"line_spacing_percent": 120}, "note": "*"`
  form = Form.parse(sample_form_json.replace(`"note": "*"`, own), sample_widths())
  expect form.boxes.map(box => box.lettering.size_pt.units) == [120, 120, 90, 120]
}

test "a faulty form is refused" {
  expect problem_with("75.4", "75.39") == "box name_bn: it overlaps name"
  expect problem_with("75.4", "184.6") == "none"
  expect problem_with("75.4", "184.61") == "box name_bn: it runs off the paper"
  expect problem_with(`"y_mm": 90`, `"y_mm": 285`) == "box address: it runs off the paper"
  expect problem_with(`, "note": "*"`, "").starts_with("box born: its continuation note")
  expect problem_with(`"*"`, `" "`) == "box born: its label or note is blank"
  expect problem_with("Born", "জ") == "box born: widths.csv has no width for জ (U+099C)"
  expect problem_with(`"field": "address"`, `"field": "name"`).contains("a different kind")
  expect problem_with(`"field": "address"`, `"field": "name "`).contains("a different kind")
  expect problem_with(`"min_size_pt": 10`, `"min_size_pt": 13`).contains("above size_pt")
  expect problem_with("optional", "optinal").contains("optinal")
}

fn abbreviated_labels(form_json: Str) -> List<Text> {
  boxes = Form.parse(form_json, sample_widths()).boxes
  boxes.filter(box => box.may_abbreviate).map(box => widths.spelling(box.label))
}

test "just an address may be abbreviated, unless a box says otherwise, and a name never may" {
  expect abbreviated_labels(sample_form_json) == ["Address"]
  expect abbreviated_labels(with_abbreviate(sample_form_json, "Address", "true")) == ["Address"]
  expect abbreviated_labels(with_abbreviate(sample_form_json, "Address", "false")).is_empty()
  expect abbreviated_labels(with_abbreviate(sample_form_json, "Born", "true"))
    == ["Born", "Address"]
  expect abbreviated_labels(with_abbreviate(sample_form_json, "Born", "false")) == ["Address"]
  expect abbreviated_labels(with_abbreviate(sample_form_json, "Name", "true")) == ["Address"]
}

test "abbreviate has to be true or false, in any kind of box" {
  value = each(`"yes"`, `"true"`, `""`, "1", "0", "null", "[]", "[true]", `{}`)
  label = each(`"Name"`, `"Born"`, `"Address"`)
  expect problem_with(label, "{label}, \"abbreviate\": {value}").contains("abbreviate")
}

test "an id may be given 1 to 30 digits" {
  digits = each(0, 1, 30, 31)
  problem = problem_with(`"font"`, "\"id_digits\": {digits}, \"font\"")
  expect (problem == "none") == (1 <= digits <= 30)
}
