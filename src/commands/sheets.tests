// The command `sheets`.
import server/scenarios { CommandResult, main_host, read_file, run_command, write_file }
import ../main {
  confirm_pile, pages_of, print_from, refusal, sheet_owners, sheets_advice, with_office,
  with_printed_batch, written,
}
import ../offices {
  TestOffice, birth_form, birth_office, form_with, hospital, long_hospital, long_place_rows,
  place_boxes, place_office, plain_records, plain_rows, tall_name_office, twin_boxes, village,
}
import ../samples { monospaced_widths_csv, printed_lines }

test "lost continuation sheets are written again, just as they were" with scenarios {
  with_printed_batch(() => {
    (sheets, register) = (written("o/batches/1/continuation.html"), written("o/register.json"))
    main_host().edit_disk((edit disk) => {
      disk.files.retain((path, _) => not path.starts_with("o/batches/"))
    })

    expect run_command("sheets o 1 records.csv") == CommandResult {
      stdout: "3: blank 103\n5: blank 105\nWrote o/batches/1/continuation.html\n",
    }

    expect written("o/batches/1/continuation.html") == sheets
    expect written("o/register.json") == register
    expect read_file("o/batches/1/overlays.html") is none
  })
}

test "continuation sheets go in page order, wherever the pages landed" with scenarios {
  with_printed_batch(() => {
    expect confirm_pile(1, "103,103,5\n105,105,3").exit_code == 0
    expect run_command("sheets o 1 records.csv").stdout.starts_with("3: blank 105\n5: blank 103\n")
    expect sheet_owners(1) == ["3 on 105", "5 on 103"]
  })
}

test "sheets needs every record on the batch's good blanks, as it was printed" with scenarios {
  with_printed_batch(() => {
    sheets = written("o/batches/1/continuation.html")
    expect run_command("sheets o 2 records.csv") == refusal("there's no batch 2")
    expect read_file("o/batches/2/continuation.html") is none

    rows = plain_rows([2, 3, 4, 4, 5], continued: [3])
    write_file("records.csv", plain_records(rows))
    expect run_command("sheets o 1 records.csv") == refusal(
      "record 1 is missing; record 4 is faulty (id: another row has it too); "
        + "record 5 has changed since it was printed"
    )
    expect written("o/batches/1/continuation.html") == sheets
  })
}

test "sheets names each record's fault, in page order" with scenarios {
  with_office(tall_name_office("1,Ali,Savar\n2,Rina,\"{long_hospital}\"\n3,Annie,Dhaka"), () => {
    expect run_command(print_from(101)).exit_code == 0
    write_file("records.csv", "id,name,place\n3,Anny,Dhaka\n2,,\"{long_hospital}\"\n")
    expect run_command("sheets o 1 records.csv") == refusal(
      "record 1 is missing; record 2 is faulty (name: it's empty); "
        + "record 3 has changed since it was printed"
    )
  })
}

test "a batch that no longer needs continuation sheets is left with none" with scenarios {
  with_printed_batch(() => {
    for command in ["spoil o 103 --reason jam", "spoil o 105 --reason jam", print_from(110)] {
      expect run_command(command).exit_code == 0
    }

    expect run_command("sheets o 1 records.csv")
      == CommandResult { stdout: "Wrote o/batches/1/continuation.html\n" }
    expect sheet_owners(1).is_empty()
    expect confirm_pile(1, "101,101,2\n102,102,1").stdout
      .ends_with("5 issued, 2 spoiled\n{sheets_advice}")
  })
}

const fitting_has_changed =
  "the form, widths or abbreviations have changed since the batch was printed"

test "sheets doesn't drop a sheet that a certificate refers to" with scenarios {
  with_office(birth_office(), () => {
    expect run_command(print_from(101)).exit_code == 0
    sheets = written("o/batches/1/continuation.html")
    write_file("o/form.json", birth_form(abbreviate: true))
    expect run_command("sheets o 1 records.csv") == refusal(
      "record 7002 had place continued, and would now have nothing; {fitting_has_changed}"
    )
    expect written("o/batches/1/continuation.html") == sheets

    // Once its blank is found clean, no certificate refers to that sheet.
    expect confirm_pile(1, "102,102,clean") == CommandResult {
      stdout: "7002: needs to be printed again\n100 received: 98 unused, 2 issued, 0 spoiled\n"
        + sheets_advice,
    }

    expect run_command("sheets o 1 records.csv")
      == CommandResult { stdout: "3: blank 103\nWrote o/batches/1/continuation.html\n" }
  })
}

// All that decides whether an entry of `long_place_rows` is continued, and one thing that doesn't.
data Fitting {
  abbreviates_place: Bool,
  abbreviates_address: Bool,
  has_tall_boxes: Bool,
  has_narrow_letters: Bool,
  lists_hospitals: Bool,
  has_boxes_swapped: Bool,
}

fn Fitting.office(self) -> TestOffice {
  lines = if @has_tall_boxes { 2 } else { 1 }
  var boxes = place_boxes(@abbreviates_place, @abbreviates_address, lines)
  if @has_boxes_swapped { boxes.reverse() }

  hospitals = if @lists_hospitals { "Medical College Hospital,MCH\n" } else { "" }
  TestOffice {
    ..place_office(boxes, long_place_rows),
    widths: monospaced_widths_csv("", width: if @has_narrow_letters { 300 } else { 500 }),
    abbreviations: "full,short\nVillage,Vill.\nUpazila,Upz.\nDistrict,Dist.\n{hospitals}",
  }
}

// Returns, for each page of the file, whether its place and its address have the note "*".
fn Fitting.notes_in(self, path: Str) -> List<(Bool, Bool)> {
  pages_of(path).map(page => {
    lines = printed_lines(page)
    (first, last) = (lines[0] == "*", lines[lines.size - 1] == "*")
    if @has_boxes_swapped { (last, first) } else { (first, last) }
  })
}

test "whatever has changed, sheets has just what the good certificates say is continued" (
  before: Fitting,
  after: Fitting,
  spoiled: [Bool; 3],
) with scenarios {
  with_office(before.office(), () => {
    expect run_command(print_from(101)).exit_code == 0
    printed = before.notes_in("o/batches/1/overlays.html")
    expect confirm_pile(1, "101,101,clean\n102,104,1").exit_code == 0
    for at in 0..3 {
      if spoiled[at] {
        expect run_command("spoil o {102 + at} --reason jam").exit_code == 0
      }
    }

    changed = after.office()
    write_file("o/form.json", changed.form)
    write_file("o/widths.csv", changed.widths)
    write_file("o/abbreviations.csv", changed.abbreviations)
    expect run_command("proof o records.csv").exit_code == 0
    today = after.notes_in("o/proof.html")
    had = (read_file("o/batches/1/continuation.html"), written("o/register.json"))
    run = run_command("sheets o 1 records.csv")
    good = [0, 1, 2].filter(at => not spoiled[at])
    differing = good.filter(at => printed[at] != today[at])
    expect [0, 1, 2].filter(at => run.stderr.contains("record {at + 1} ")) == differing
    if differing.is_empty() {
      expect run.exit_code == 0
      sheets = written("o/batches/1/continuation.html")
      expect sheets.count(hospital) == good.count(at => printed[at].0)
      expect sheets.count(village) == good.count(at => printed[at].1)
      expect sheet_owners(1)
        == good.filter(at => printed[at] != (false, false)).map(at => "{at + 1} on {102 + at}")
    } else {
      expect run.exit_code == 2 and run.stdout == "" and run.stderr.contains(fitting_has_changed)
      expect (read_file("o/batches/1/continuation.html"), written("o/register.json")) == had
    }
  })
}

test "a field counts as continued once, whichever of its boxes has the note" with scenarios {
  (first, second) = each((false, true), (true, false), (false, false))
  with_office(place_office(twin_boxes(false, true), "2,Savar,\"{village}\""), () => {
    expect run_command(print_from(101)).exit_code == 0
    write_file("o/form.json", form_with(twin_boxes(first, second)))
    expect run_command("sheets o 1 records.csv")
      == CommandResult { stdout: "2: blank 101\nWrote o/batches/1/continuation.html\n" }
  })
}
