import ./samples { check_sample, sample_certificate, sample_form_json, sample_header }

fn refusals(rows: Str) -> List<Text> {
  check_sample("{sample_header}{rows}").refused.map(refused => refused.message())
}

test "columns are found by name, and a spreadsheet's extras are ignored" {
  checked = check_sample(
    "\u{feff}born,remarks,address,name_bn,name ,id\r\n1/2/2026,x,\"Savar,\nDhaka\",,Ali,b-১\r\n,,,,,\r\n"
  )

  expect checked.refused.is_empty()
  expect checked.passed.map(certificate => certificate.record) == ["B-1"]
  expect checked.passed[0].entries.map(entry => spelling(entry.text))
    == ["Ali", "", "1/2/2026", "Savar, Dhaka"]
}

test "every fault of a record is reported" {
  expect refusals("1,রানী,Rani,30/2/2026, \n") == [
    "line 2, record 1: name: it has Bengali characters; name_bn: it has English letters; "
      + "born: it isn't a date such as 31/12/2026; address: it's empty",
  ]
  expect refusals("1,Ali,আলী,1/2/2026,Savar\n")
    == ["line 2, record 1: name_bn: widths.csv has no width for আ (U+0986), লী (U+09B2 U+09C0)"]
  expect refusals(",Ali,,1/2/2026,Savar\n") == ["line 2, record : id: it's empty"]
  expect refusals("1\u{200b},Ali,,1/2/2026,Savar\n")[0].contains("U+200B")
}

test "a bad row doesn't hold up the others" {
  rows = "1,Ali,,1/2/2026,Savar, Dhaka\n2,Ali,,1/2/2026,Savar\n3,Ali\n"
  expect refusals(rows) == [
    "line 2, record 1: it has 6 cells, and there are 5 columns",
    "line 4, record 3: it has 2 cells, and there are 5 columns",
  ]
  expect check_sample(sample_header + rows).passed.size == 1
}

test "rows that share an id all fail" {
  expect refusals("a1,Ali,,1/2/2026,Savar\nA১,Rani,,1/2/2026,Savar\n") == [
    "line 2, record A1: id: another row has it too",
    "line 3, record A1: id: another row has it too",
  ]
}

test "a file that can't be understood fails as a whole" {
  text = each("", "id,name\n", "id,name,name,name_bn,born,address\n", "{sample_header}1,\"Ali\n")
  expect check_sample(text) fails Problem { .. }
}

test "a fingerprint changes with the entries, and not with stray spaces" {
  rows = "1,Ali,,1/2/2026,Savar\n2, Ali,,1/2/2026,Savar\n3,Savar,,1/2/2026,Ali\n"
  prints = check_sample(sample_header + rows).passed.map(certificate => certificate.fingerprint())
  expect prints[0] == prints[1] and prints[0] != prints[2]
}

test "a fingerprint changes with any one entry, and is still the one that registers have" {
  row = "1,Ali,রানী,1/2/2026,Savar"
  printed = sample_certificate(row).fingerprint()
  expect printed == "643197ca6984224802ddde20fa4d291d0f37b9ba7c99d2eb0f853113cd271b5a"

  (entry, correction) = each(("Ali", "Aly"), ("রানী", ""), ("1/2", "2/1"), ("Savar", "savar"))
  expect sample_certificate(row.replace(entry, correction)).fingerprint() != printed
}

table Cell | text: Str | has_latin: Bool | has_bengali: Bool | has_letter: Bool
    | is_measured: Bool {
  empty          | " "        | false | false | false | true
  english        | "Md  Ali"  | true  | false | true  | true
  bengali        | "রানী"     | false | true  | true  | true
  mixed          | "Ali রানী" | true  | true  | true  | true
  digits         | "12"       | false | false | false | true
  bengali_digits | "১২"       | false | true  | false | true
  unmeasured     | "আলী"      | false | true  | true  | false
  dash           | " - "      | false | false | false | true
  dashes         | "--"       | false | false | false | true
  vowel_sign     | "\u{9be}"  | false | true  | false | true
}

test "each box takes just the cells that the rules allow" {
  (name, name_bn, address) = (each(Cell.all), each(Cell.all), each(Cell.all))
  is_sound = name.has_letter
    and not name.has_bengali
    and (name_bn.has_letter or name_bn is :empty | :dash)
    and not name_bn.has_latin
    and name_bn.is_measured
    and address.has_letter
    and address.is_measured
  checked = check_sample("{sample_header}1,{name.text},{name_bn.text},1/2/2026,{address.text}\n")
  expect (checked.passed.size, checked.refused.size) == if is_sound { (1, 0) } else { (0, 1) }
}

test "other text needs no letter, and an optional date can't be a dash" {
  as_text = sample_form_json.replace(`"kind": "address"`, `"kind": "text"`)
  expect check_sample("{sample_header}1,Ali,,1/2/2026,1207", as_text).passed.size == 1

  optional = sample_form_json.replace(`"kind": "date"`, `"kind": "date", "optional": true`)
  checked = check_sample("{sample_header}1,Ali,,,Savar\n2,Ali,,-,Savar", optional)
  expect checked.passed.map(certificate => certificate.record) == ["1"]
}

test "a row that ends before its id is refused" {
  checked = check_sample("name,name_bn,born,address,id\nAli,,1/2/2026\n")
  expect checked.refused.map(refused => refused.message())
    == ["line 2, record : it has 3 cells, and there are 5 columns"]
}

// Gives the address's field and its column these names.
fn passes_with(field: Str, column: Str) -> Bool {
  renamed = sample_form_json.replace(`"field": "address"`, "\"field\": {json.encode(field)}")
  check_sample("id,name,name_bn,born,{column}\n1,Ali,,1/2/2026,Savar\n", renamed).passed.size == 1
}

// Bengali keyboards type antastha ya as the one character U+09DF, which NFC writes as two.
test "a column is found when it's named exactly as the form's field is" {
  field = "স্থা\u{9df}ী_ঠিকানা"
  expect passes_with(field, column: field)
}

// Pairs of spellings that look the same.
table Piece | one: Str   | other: Str {
  latin     | "a"        | "a"
  ya        | "\u{9df}"  | "য\u{9bc}"
  rra       | "\u{9dc}"  | "ড\u{9bc}"
  rha       | "\u{9dd}"  | "ঢ\u{9bc}"
  o_kar     | "ক\u{9cb}" | "ক\u{9c7}\u{9be}"
  au_kar    | "ক\u{9cc}" | "ক\u{9c7}\u{9d7}"
  accent    | "\u{e9}"   | "e\u{301}"
  space     | " "        | "\u{a0} "
}

fn Piece.typed(self, is_other: Bool) -> Str {
  if is_other { @other } else { @one }
}

test "a field finds its column, however each is typed" (pieces: List<(Piece, Bool, Bool)>) {
  field = pieces.map(((piece, in_form, _)) => piece.typed(in_form)).join("")
  column = pieces.map(((piece, _, in_records)) => piece.typed(in_records)).join("")
  expect passes_with("x{field}", column: "x{column}")
}

table IdPiece | text: Str {
  english     | "0"
  bengali     | "৭"
  arabic      | "٧"
  exponent    | "E+"
  lower_case  | "e+"
  letter      | "E"
  point       | "."
}

type IdPieces = List<IdPiece> where 1 <= it.size <= 5

test "just the ids that have the right shape pass" (pieces: IdPieces) {
  digits = each(0..=3)  // With 0, the form doesn't say.
  setting = if digits == 0 { "" } else { "\"id_digits\": {digits}, " }
  form_json = sample_form_json.replace(`"font"`, "{setting}\"font\"")

  is_sound = if digits > 0 {
    pieces.size == digits and pieces.all(piece => piece is :english | :bengali)
  } else if pieces.find_last_where(piece => piece is not :english | :bengali | :arabic)
      is some(at) {
    pieces[at] is :letter | :point or at == pieces.size - 1
  } else {
    true
  }

  row = " {pieces.map(piece => piece.text).join("")} ,Ali,,1/2/2026,Savar"
  expect check_sample(sample_header + row, form_json).passed.size == Int(is_sound)
}

test "stray quotes in any column spoil just the rows between them" {
  (column, first, span, line_end) = (each(0..6), each(0..3), each(1, 2), each("\n", "\r\n"))
  var rows = List.filled_by(5, id => ["{id}", "Ali", "", "1/2/2026", "Savar", "a remark"])
  rows[first][column] = "\"{rows[first][column]}"
  rows[first + span][column].add("\"")
  lines = ["id,name,name_bn,born,address,remarks"] + rows.map(row => row.join(","))
  checked = check_sample(lines.join(line_end))
  expect checked.refused.map(refused => refused.line) == [first + 2]
  expect checked.passed.map(certificate => certificate.record)
    == [0, 1, 2, 3, 4].filter(id => id < first or id > first + span).map(id => "{id}")
}

test "a cell may have a line break, or a row's worth of commas, but not both" {
  (commas, gap) = (each(0..=5), each(" ", "\n", "\r\n", "\r"))
  address = "Savar{", Dhaka".repeat(commas)}{gap}1340"
  checked = check_sample("{sample_header}1,\"Md,{gap}Ali\",,1/2/2026,\"{address}\"")
  expect checked.passed.size == Int(gap == " " or commas < 4)
}
