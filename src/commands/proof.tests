// The command `proof`: which records pass, and how their entries are fitted.
import time
import server/scenarios { CommandResult, move_clock, run_command }
import ../main { fourth_is_refused, with_office, written }
import ../offices {
  TestOffice, example_lines, example_office, hospital, long_hospital, place_boxes, place_office,
  plain_office, tall_name_office, twin_boxes, village,
}
import ../samples { printed_lines }

test "proof reports on every record" with scenarios {
  with_office(example_office(), () => {
    expect run_command("proof o records.csv") == CommandResult {
      exit_code: 1,
      stdout: """
        20262692501000101: fits as it is
        20262692501000102: name_en: 11.5 pt, 83% wide; address_en: abbreviated, 9.0 pt, 84% wide
        20262692501000103: father: on a continuation sheet
        Wrote proof.html and proof-continuation.html in o

        """,
      stderr: fourth_is_refused,
    }

    expect written("o/proof.html").count("<svg") == 3
    expect written("o/proof-continuation.html").count("for a PROOF only</text>") == 1
  })
}

test "an id has as many digits as the form asks for" with scenarios {
  rows = ["0012", "12", "'012", "০০১৩", "00014", "A015"].map(id => "{id},1/2/2020,Ali,,Dhaka")
  with_office(plain_office(rows.join("\n"), id_digits: 4), () => {
    expect run_command("proof o records.csv") == CommandResult {
      exit_code: 1,
      stdout: """
        0012: fits as it is
        0013: fits as it is
        Wrote proof.html and proof-continuation.html in o

        """,
      stderr: """
        certs: refused line 3, record 12: id: it has to be exactly 4 digits
        certs: refused line 4, record '012: id: it has to be exactly 4 digits
        certs: refused line 6, record 00014: id: it has to be exactly 4 digits
        certs: refused line 7, record A015: id: it has to be exactly 4 digits

        """,
    }
  })
}

fn days_after(date: time.Date, days: Int) -> time.Date {
  date.plus_days(days) else panic("it's far from the calendar's ends")
}

test "just the dates from 1900 to today in Bangladesh pass" (days_on: u16, drawn: time.Date)
    with scenarios {
  // A test's clock starts at 09:00 UTC on 1 March 2027, which is nine hours before midnight there.
  (later, midnights) = each((0h, 0), (8h + 59m, 0), (9h, 1), (15h, 1))
  today = days_after(time.Date { year: 2027, month: 3, day: 1 }, Int(days_on) + midnights)
  earliest = time.Date { year: 1900, month: 1, day: 1 }
  dates = [days_after(earliest, -1), earliest, today, days_after(today, 1), drawn]
  rows = List.filled_by(dates.size, at => "{at},{dates[at]},Ali,,Dhaka")
  with_office(plain_office(rows.join("\n")), () => {
    move_clock(24h * Int(days_on) + later)
    report = run_command("proof o records.csv").stdout
    for at, date in dates {
      expect report.contains("{at}: fits as it is") == (earliest <= date <= today)
    }
  })
}

test "a Bengali name is measured and split in whole clusters" with scenarios {
  rows = """
    ১,{"ক্ষ্মী".repeat(39)},Savar
    2,{"লক্ষ্মী".repeat(20)},Savar
    3,লক্ষ,Savar
    a৪,Ali,Savar
    A4,Rina,Savar
    """
  with_office(tall_name_office(rows), () => {
    expect run_command("proof o records.csv") == CommandResult {
      exit_code: 1,
      stdout: """
        1: name: 9.0 pt, 80% wide
        2: name: a word is split
        Wrote proof.html and proof-continuation.html in o

        """,
      stderr: """
        certs: refused line 4, record 3: name: widths.csv has no width for ক্ষ (U+0995 U+09CD U+09B7)
        certs: refused line 5, record A4: id: another row has it too
        certs: refused line 6, record A4: id: another row has it too

        """,
    }
  })
}

test "a place name isn't cut in two for want of a space after a comma" with scenarios {
  address = "Charpara,Ashuganj-Bazar,Ashuganj,Brahmanbaria,Chattogram-3402,Bangladesh"
  records = example_lines()[..2].join("\n").replace("Charpara, Savar, Dhaka", address)
  with_office(TestOffice { ..example_office(), records }, () => {
    expect not run_command("proof o records.csv").stdout.contains("split")
    expect printed_lines(written("o/proof.html")).last_items(2)
      == ["Charpara,Ashuganj-Bazar,Ashuganj,", "Brahmanbaria,Chattogram-3402,Bangladesh"]
  })
}

test "only an address breaks after a comma, and at no other mark" with scenarios {
  rows = """
    1,1/2/2020,Ali,,"Charpara,Ashuganj,Brahmanbaria"
    2,1/2/2020,Ali,,"Charpara,Ashuganj,Brahmanbaria,Chattogram,3402"
    3,1/2/2020,"Abdullah,Mohammad,Shamsuzzaman",,Dhaka
    4,1/2/2020,Ali,,Charpara-Ashuganj-Brahmanbaria
    """
  with_office(plain_office(rows), () => {
    expect run_command("proof o records.csv") == CommandResult {
      stdout: """
        1: fits as it is
        2: address: 84% wide
        3: name: 11.5 pt, 82% wide
        4: address: 11.5 pt, 82% wide
        Wrote proof.html and proof-continuation.html in o

        """,
    }
  })
}

fn expect_proof_report(report: Str) {
  expect run_command("proof o records.csv")
    == CommandResult { stdout: "{report}\nWrote proof.html and proof-continuation.html in o\n" }
}

test "a box that says true is abbreviated as a last resort before a sheet" with scenarios {
  rows = """
    1,Savar Health Complex,Dhaka
    2,Dhaka Medical College Hospital,Dhaka
    3,"{hospital}",Dhaka
    4,"{long_hospital}",Dhaka
    5,"sir salimullah medical college hospital, dhaka",Dhaka
    """
  with_office(place_office(place_boxes(true, none), rows), () => {
    expect_proof_report("""
      1: fits as it is
      2: place: 11.5 pt, 82% wide
      3: place: abbreviated, 94% wide
      4: place: on a continuation sheet
      5: place: on a continuation sheet
      """)
    proofs = written("o/proof.html")
    expect proofs.contains(">place: abbreviated, 94% wide</text>")
    expect printed_lines(proofs)[4] == "Sir Salimullah MCH, Dhaka"
    expect printed_lines(written("o/proof-continuation.html"))[2] == long_hospital
  })
}

test "with no setting, just an address is abbreviated" with scenarios {
  with_office(place_office(place_boxes(none, none), "3,\"{hospital}\",\"{village}\""), () => {
    expect_proof_report(
      "3: place: on a continuation sheet; address: abbreviated, 10.0 pt, 80% wide"
    )
  })
}

test "two boxes that show the same field may differ" with scenarios {
  rows = "1,\"{hospital}\",Dhaka\n2,Savar,\"{village}\""
  with_office(place_office(twin_boxes(false, true), rows), () => {
    expect_proof_report("""
      1: fits as it is
      2: address: on a continuation sheet; address: abbreviated, 10.0 pt, 80% wide
      """)
  })
}

test "the setting doesn't change where a line may break" with scenarios {
  cell = `"Charpara,Ashuganj,Brahmanbaria,Chattogram"`
  with_office(place_office(place_boxes(true, false, lines: 2), "1,{cell},{cell}"), () => {
    expect_proof_report("1: place: a word is split")
  })
}
