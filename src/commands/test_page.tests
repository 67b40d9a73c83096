// The command `test-page`, and the measurements that staff take from it.
import server/scenarios { CommandResult, read_file, run_command }
import ../main { expect_nothing_printed, print_from, refusal, with_office, written }
import ../offices { TestOffice, birth_office, example_office }

test "the test page has four crosses, and is corrected only on request" with scenarios {
  with_office(example_office(), () => {
    expect run_command("test-page o") == CommandResult { stdout: "Wrote o/test-page.html\n" }
    plain = written("o/test-page.html")
    expect plain.contains("@page \{ size: 210.00mm 297.00mm; margin: 0 }")
    expect plain.contains("matrix(1.000000 0.000000 0.000000 1.000000 0.000000 0.000000)")
    for start in ["15.00 20.00", "185.00 20.00", "15.00 277.00", "185.00 277.00"] {
      expect plain.contains("d=\"M{start}h10m-5 -5v10\"")
    }

    expect run_command("test-page o --printer desk").exit_code == 0
    expect written("o/test-page.html")
      .contains("matrix(0.999966 -0.005882 0.005836 0.999966 -1.610153 1.127119)")
  })
}

// The births' office, with a printer whose crosses landed on these four lines.
fn office_with_crosses(left: Str, right: Str, top: Str, bottom: Str) -> TestOffice {
  printer = """
    \{"top_left": \{"x_mm": {left}, "y_mm": {top}}, "top_right": \{"x_mm": {right}, "y_mm": {top}},
     "bottom_left": \{"x_mm": {left}, "y_mm": {bottom}},
     "bottom_right": \{"x_mm": {right}, "y_mm": {bottom}}}
    """
  TestOffice { ..birth_office(), printer }
}

test "a test page that was printed with fit to page is refused" with scenarios {
  message = "printers/desk.json: top_left and top_right are 159.80 mm apart, which is over 2% from "
    + "the 170.00 mm that was drawn. Print the test page at 100%, and measure it again"
  with_office(office_with_crosses("25.1", "184.9", "27.7", "269.3"), () => {
    expect_nothing_printed(message)
    expect run_command("test-page o --printer desk") == refusal(message)
    expect read_file("o/test-page.html") is none
  })
}

test "a test page that's exactly 2% out is corrected" with scenarios {
  with_office(office_with_crosses("21.7", "188.3", "17.43", "279.57"), () => {
    expect run_command(print_from(101)) == CommandResult {
      stdout: """
        1: blank 101, fits as it is
        7002: blank 102, place: on a continuation sheet
        3: blank 103, place: on a continuation sheet
        Wrote o/batches/1, for 3 blanks

        """,
    }

    expect written("o/batches/1/overlays.html").contains("matrix(1.020408 ")
  })
}
