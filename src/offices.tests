// The offices that the commands are tested in. Each is a whole set of files, and a test that needs
// another file says so where it starts, as in `TestOffice { ..example_office(), records }`.
import ./form { Kind }
import ./samples { monospaced_widths_csv }

// What the register has at the start: nothing, one receipt, or all that this register.json says.
pub type Blanks = none_yet | received(Int, Int) | saved(Text)

pub data TestOffice {
  form: Text,
  widths: Text,
  abbreviations: Text,
  printer: Text,
  records: Text,
  blanks: Blanks,
}

const example_form: [u8] = embed "../example/form.json"
const example_widths: [u8] = embed "../example/widths.csv"
const example_abbreviations: [u8] = embed "../example/abbreviations.csv"
const example_printer: [u8] = embed "../example/printers/front-desk.json"
const example_records: [u8] = embed "../example/records.csv"

// The files in example/. Its third record needs a continuation sheet, and its fourth is faulty.
pub fn example_office(blanks: Blanks = :none_yet) -> TestOffice {
  TestOffice {
    form: example_form.utf8_lossy(),
    widths: example_widths.utf8_lossy(),
    abbreviations: example_abbreviations.utf8_lossy(),
    printer: example_printer.utf8_lossy(),
    records: example_records.utf8_lossy(),
    blanks,
  }
}

// Returns the header of the example's records, and then its four rows.
pub fn example_lines() -> List<Text> { example_records.utf8_lossy().lines().map(line => "{line}") }

// The example, without its faulty record, and with blanks 101 to 105.
pub fn sound_example_office() -> TestOffice {
  TestOffice { ..example_office(:received(101, 105)), records: example_lines()[..4].join("\n") }
}

// A box whose lines each take 23 monospaced clusters as they are, and whose note is "*".
pub data TestBox {
  field: Text,
  kind: Kind,
  y_mm: Int,
  lines: Int = 1,
  is_optional: Bool = false,
  abbreviate: Text? = none,  // This is JSON, so that a test can give a faulty value.
}

fn TestBox.json(self) -> Text {
  optional = if @is_optional { `, "optional": true` } else { "" }
  abbreviate = if @abbreviate is some(value) { ", \"abbreviate\": {value}" } else { "" }
  """
    \{"field": "{@field}", "label": "{@field}", "kind": "{@kind}", "script": "any", "note": "*",
     "x_mm": 30, "y_mm": {@y_mm}, "width_mm": 50, "height_mm": {1 + 5 * @lines}{optional}{abbreviate}}
    """
}

pub fn form_with(boxes: [TestBox], id_digits: Int? = none) -> Text {
  digits = if id_digits is some(count) { " \"id_digits\": {count}," } else { "" }
  """
    \{"width_mm": 210, "height_mm": 297, "font": "Nikosh",{digits}
     "lettering": \{"size_pt": 12, "min_size_pt": 9, "min_width_percent": 80,
                   "line_spacing_percent": 120},
     "boxes": [{boxes.map(box => box.json()).join(",\n")}]}
    """
}

// An office with monospaced letters, the example's printer, and blanks 101 to 200.
pub fn made_up_office(form: Str, abbreviations: Str, records: Str) -> TestOffice {
  TestOffice {
    form,
    widths: monospaced_widths_csv("০১২৩৪৫৬৭৮৯"),
    abbreviations,
    printer: example_printer.utf8_lossy(),
    records,
    blanks: :received(101, 200),
  }
}

pub fn plain_records(rows: Str) -> Text { "id,born,name,father,address\n{rows}\n" }

// The name is too long for its box if the id is in `continued`.
pub fn plain_rows(ids: [Int], continued: [Int] = []) -> Text {
  rows = ids.map(id => {
    name = if continued.has(id) { "Abdullah ".repeat(14) } else { "Ali" }
    "{id},1/2/2020,{name.trim()},,Dhaka"
  })

  rows.join("\n")
}

// A date, two names and an address, with no abbreviations.
pub fn plain_office(rows: Str, id_digits: Int? = none) -> TestOffice {
  boxes = [
    TestBox { field: "born", kind: :date, y_mm: 40, lines: 2 },
    TestBox { field: "name", kind: :name, y_mm: 60, lines: 2 },
    TestBox { field: "father", kind: :name, y_mm: 80, lines: 2, is_optional: true },
    TestBox { field: "address", kind: :address, y_mm: 100, lines: 2 },
  ]
  made_up_office(form_with(boxes, id_digits), "full,short\n", plain_records(rows))
}

pub const place_abbreviations = """
  full,short
  Medical College Hospital,MCH
  Health Complex,H.C.
  Village,Vill.
  Upazila,Upz.
  District,Dist.
  """

// These two fit on one line only if they're abbreviated, and the third doesn't fit even then.
pub const hospital = "Sir Salimullah Medical College Hospital, Dhaka"
pub const village = "Village Char, Upazila Savar, District Dhaka"
pub const long_hospital = "Shaheed Ziaur Rahman Medical College Hospital, Silimpur, Bogura"

pub const long_place_rows = """
  1,"{hospital}",Dhaka
  2,Savar,"{village}"
  3,"{hospital}","{village}"
  """

// A place's text box and an address's box, each with this `abbreviate`, or with none.
pub fn place_boxes(place: Bool?, address: Bool?, lines: Int = 1) -> List<TestBox> {
  [
    TestBox { field: "place", kind: :text, y_mm: 40, lines, abbreviate: as_json(place) },
    TestBox { field: "address", kind: :address, y_mm: 60, lines, abbreviate: as_json(address) },
  ]
}

// Two boxes that both show the address, each with this `abbreviate`.
pub fn twin_boxes(first: Bool, second: Bool) -> List<TestBox> {
  [
    TestBox { field: "address", kind: :address, y_mm: 40, abbreviate: as_json(first) },
    TestBox { field: "address", kind: :address, y_mm: 60, abbreviate: as_json(second) },
  ]
}

fn as_json(abbreviate: Bool?) -> Text? { abbreviate.map(value => "{value}") }

// These boxes, with abbreviations for places.
pub fn place_office(boxes: [TestBox], rows: Str) -> TestOffice {
  made_up_office(form_with(boxes), place_abbreviations, "id,place,address\n{rows}\n")
}

// A name's box, and an address's box for the place of birth.
pub fn birth_form(abbreviate: Bool) -> Text {
  form_with([
    TestBox { field: "name", kind: :name, y_mm: 40 },
    TestBox { field: "place", kind: :address, y_mm: 60, abbreviate: as_json(abbreviate) },
  ])
}

const births = """
  id,name,place
  1,Ali,Savar
  7002,Rina,"{hospital}"
  3,Annie,"{long_hospital}"

  """

// That form with `abbreviate` false, so the places of records 7002 and 3 are continued.
pub fn birth_office() -> TestOffice {
  made_up_office(birth_form(abbreviate: false), place_abbreviations, births)
}

pub fn tall_name_boxes() -> List<TestBox> {
  [
    TestBox { field: "name", kind: :name, y_mm: 40, lines: 2 },
    TestBox { field: "place", kind: :address, y_mm: 60 },
  ]
}

// A name of two lines and a place of one, with widths for the two clusters of লক্ষ্মী.
pub fn tall_name_office(rows: Str) -> TestOffice {
  TestOffice {
    ..made_up_office(form_with(tall_name_boxes()), place_abbreviations, "id,name,place\n{rows}\n"),
    widths: monospaced_widths_csv("লক্ষ্মী"),
  }
}

// As it was saved before there were withdrawals. 2000000 should have been 200.
pub const mistyped_register = """
  \{"events": [
    \{"event": "received", "first": 101, "last": 2000000},
    \{"event": "spoiled", "blank": 102, "reason": "torn", "at": "2020-12-01T04:00:00Z"},
    \{"event": "issued", "blank": 101, "record": "7", "fingerprint": "{"0".repeat(64)}",
     "batch": 1, "printer": "p", "at": "2020-12-01T05:00:00Z"},
    \{"event": "issued", "blank": 103, "record": "8", "fingerprint": "{"0".repeat(64)}",
     "batch": 1, "printer": "p", "at": "2020-12-01T05:00:00Z"}]}
  """
