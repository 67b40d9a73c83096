// Faults in the files that staff supply, whichever command reads them.
import server/scenarios { CommandResult, read_file, run_command, write_file }
import ../main { expect_nothing_printed, print_from, refusal, register_rows, with_office, written }
import ../offices {
  TestOffice, birth_office, example_office, long_place_rows, place_boxes, place_office,
  tall_name_office,
}

test "a faulty file is named" with scenarios {
  with_office(example_office(), () => {
    expect run_command("test-page o --printer back")
      == refusal(`"o/printers/back.json": no such file or folder`)
    write_file("o/widths.csv", "cluster,width\nab,1\n")
    expect run_command("test-page o") == refusal(`widths.csv: "ab" isn't one letter cluster`)
  })
}

test "a faulty file stops a batch before any blank is used" with scenarios {
  (path, name) = each(
    ("o/form.json", "form.json"),
    ("o/abbreviations.csv", "abbreviations.csv"),
    ("o/printers/desk.json", "printers/desk.json"),
    ("records.csv", "the records"),
  )
  with_office(example_office(:received(101, 105)), () => {
    write_file(path, "\"")
    run = run_command(print_from(101))
    expect run.exit_code == 2 and run.stderr.starts_with("certs: {name}: ")
    expect register_rows() == ["101 105 unused"]
  })
}

test "a setting that isn't true or false stops every command that reads the form" with scenarios {
  command = each("test-page o", "proof o records.csv", print_from(101), "sheets o 1 records.csv")
  var boxes = place_boxes(none, none)
  boxes[0].abbreviate = `"yes"`
  with_office(place_office(boxes, long_place_rows), () => {
    before = written("o/register.json")
    run = run_command(command)
    expect run.exit_code == 2 and run.stdout == "" and run.stderr.contains("abbreviate")
    expect written("o/register.json") == before
    for name in ["test-page", "proof", "proof-continuation", "batches/1/overlays"] {
      expect read_file("o/{name}.html") is none
    }
  })
}

test "a spreadsheet's blank row changes nothing, in any file" (place: u8) with scenarios {
  path = each("o/widths.csv", "o/abbreviations.csv", "records.csv")
  with_office(example_office(), () => {
    before = run_command("proof o records.csv").stdout
    var rows = written(path).lines().map(row => "{row}")
    rows.insert(1 + Int(place) % rows.size, ",".repeat(rows[0].count(",")))
    write_file(path, rows.join("\n"))
    expect run_command("proof o records.csv").stdout == before
  })
}

test "each file has its own idea of an empty row" with scenarios {
  wrong_length = "a row has a different number of cells than the header, on line 2"
  (name, row, fault) = each(
    ("records.csv", ",,,,,", ""),
    ("records.csv", " , ", ""),
    ("o/abbreviations.csv", ",", ""),
    ("o/abbreviations.csv", " , ", ""),
    ("o/abbreviations.csv", ",,", "abbreviations.csv: {wrong_length}"),
    ("o/widths.csv", ",", ""),
    ("o/widths.csv", " , ", "widths.csv: width: must be a whole number, on line 2"),
    ("o/widths.csv", ",,", "widths.csv: {wrong_length}"),
  )
  with_office(tall_name_office("1,Ali,Savar"), () => {
    (header, some(rest)) = written(name).cut('\n') else panic("each file has rows")
    write_file(name, "{header}\n{row}\n{rest}")
    expect run_command("proof o records.csv")
      == if fault.is_empty() {
        CommandResult {
          stdout: "1: fits as it is\nWrote proof.html and proof-continuation.html in o\n",
        }
      } else {
        refusal(fault)
      }
  })
}

test "a record that spills past the last named column gets no blank" with scenarios {
  records = """
    ,id,name,place,"clerk
    remark",
    1,1,Ali,"Charpara, Savar",late,
    2,7002,Rina,Charpara,Savar,late
    3,3,Annie,Dhaka,,{" "}

    """
  with_office(TestOffice { ..birth_office(), records }, () => {
    expect run_command(print_from(101)) == CommandResult {
      exit_code: 1,
      stdout: """
        1: blank 101, fits as it is
        3: blank 102, fits as it is
        Wrote o/batches/1, for 2 blanks

        """,
      stderr: "certs: refused line 4, record 7002: it has text after the last named column\n",
    }
  })
}

test "an abbreviation or a width that spills past it stops a batch" with scenarios {
  (name, contents) = each(
    ("abbreviations.csv", "full,short,\nVillage,Vill.,\nUttar Charpara,Ashuganj,U.C.\n"),
    ("widths.csv", "cluster,width,\na,500,\nW,1,050\n"),
  )
  with_office(birth_office(), () => {
    write_file("o/{name}", contents)
    expect_nothing_printed("{name}: a row has text after the last named column, on line 3")
  })
}

table Filling | text: Str | is_text: Bool {
  empty       | ""        | false
  spaces      | "  "      | false
  no_break    | "\u{a0}"  | false
  word        | "Savar"   | true
  mark        | " - "     | true
}

// A column that the program doesn't use, and what one row has in it.
data Spare { name: Filling, cell: Filling }
type Spares = List<Spare> where it.size <= 4

// Adds these columns to the file. Only this line, which counts from 1, has anything in them.
fn add_columns(path: Str, spares: [Spare], line: Int) {
  var lines = written(path).lines().map(row => "{row}")
  for column, spare in spares {
    // Names differ, even if they're only spaces.
    lines[0].add(",{spare.name.text.repeat(column + 1)}")
    for at in 1..lines.size {
      lines[at].add(if at + 1 == line { ",{spare.cell.text}" } else { "," })
    }
  }

  write_file(path, lines.join("\n"))
}

test "in any file, a row is faulty just if it has text after the last named column" (spares: Spares)
    with scenarios {
  (path, line) = (each("o/widths.csv", "o/abbreviations.csv", "records.csv"), each(2, 4))
  var is_faulty = false
  for spare in spares {
    is_faulty = not spare.name.is_text and (is_faulty or spare.cell.is_text)
  }

  with_office(birth_office(), () => {
    sound = run_command("proof o records.csv")
    add_columns(path, spares, line)
    run = run_command("proof o records.csv")
    if not is_faulty {
      expect run == sound
    } else if path.strip_prefix("o/") is some(name) {
      expect run == refusal("{name}: a row has text after the last named column, on line {line}")
    } else {
      expect run.exit_code == 1 and run.stderr.starts_with("certs: refused line {line},")
      expect run.stdout == sound.stdout.replace("{sound.stdout.lines()[line - 2]}\n", "")
    }
  })
}

const merged_header = "a stray quote seems to have merged the header with the next row"

test "a stray quote in the header doesn't lose the first record" with scenarios {
  records = "id,name,place,\"remark\n1,Ali,Savar,late\"\n2,Rina,Dhaka,\n"
  with_office(TestOffice { ..birth_office(), records }, () => {
    expect_nothing_printed("the records: {merged_header}")
  })
}

table NamePiece | text: Str | is_break: Bool {
  letter        | "x"       | false
  comma         | ","       | false
  line_feed     | "\n"      | true
  windows       | "\r\n"    | true
  lone_return   | "\r"      | true
}

test "any file is refused just if a column's name has a line break and a comma" with scenarios {
  pieces = [each(NamePiece.all), NamePiece.letter, each(NamePiece.all)]
  (path, file) = each(
    ("o/widths.csv", "widths.csv"),
    ("o/abbreviations.csv", "abbreviations.csv"),
    ("records.csv", "the records"),
    ("pile.csv", "the pile"),
  )
  (name, is_first) = ("\"{pieces.map(piece => piece.text).join("")}\"", each(false, true))
  command = if path == "pile.csv" { "confirm o 1 --pile pile.csv" } else { "proof o records.csv" }
  with_office(birth_office(), () => {
    write_file("pile.csv", "first,last,page\n101,101,clean\n")
    sound = run_command("proof o records.csv")
    var lines = written(path).lines().map(line => "{line}")
    for at, edit line in lines {
      cell: Str = if at == 0 { name } else { "" }
      line = if is_first { "{cell},{line}" } else { "{line},{cell}" }
    }

    write_file(path, lines.join("\n"))
    expect run_command(command)
      == if pieces.has(:comma) and pieces.any(piece => piece.is_break) {
        refusal("{file}: {merged_header}")
      } else if path == "pile.csv" {
        refusal("the pile: its header has to be first,last,page")
      } else {
        sound
      }
  })
}

test "of two faults in a file, each file has its own that's named" with scenarios {
  unclosed = "a quote isn't closed, on line 3"
  (path, contents, message) = each(
    ("records.csv", "id,name,place,\"a,\nb\"\n1,\"Ali", "the records: {unclosed}"),
    ("pile.csv", "first,last,page,\"a,\nb\"\n1,\"2", "the pile: {merged_header}"),
    ("pile.csv", "first,last,page\nx,2,3\n1,\"2", `the pile: line 2: "x" isn't a blank's number`),
    ("o/widths.csv", "cluster,width,\"a,\nb\"\na,\"500", "widths.csv: {merged_header}"),
    ("o/widths.csv", "cluster,width\na,wide\nb,\"500", "widths.csv: {unclosed}"),
    (
      "o/widths.csv",
      "cluster,width,\na,wide,\nW,1,050\nb,\"500",
      "widths.csv: a row has text after the last named column, on line 3",
    ),
  )
  command = if path == "pile.csv" { "confirm o 1 --pile pile.csv" } else { "proof o records.csv" }
  with_office(birth_office(), () => {
    write_file(path, contents)
    expect run_command(command) == refusal(message)
  })
}
