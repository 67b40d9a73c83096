// Two commands at once, and commands that meet a crash, a power cut or a failing disk.
import server/scenarios { check_all_or_nothing, check_concurrent, run_command, write_file }
import ../main { print_from, with_office, with_printed_batch, written }
import ../offices { plain_rows, sound_example_office }

table Writer | arguments: Str {
  print_low  | "print o records.csv --printer desk --first-blank 101"
  print_high | "print o records.csv --printer desk --first-blank 103"
  spoil      | "spoil o 102 --reason jam"
  receive    | "receive o 106 110"
  withdraw   | "withdraw o 102 104 --reason mistyped"
}

test "two commands at once act as if one ran after the other" (first: Writer, second: Writer)
    with scenarios {
  with_office(sound_example_office(), () => {
    check_concurrent(first.arguments, second.arguments, reads: ["register o"])
  })
}

test "whatever fails, a command happens completely or not at all" with scenarios {
  set_time_limit(120s)
  command = each(Writer.print_low, Writer.spoil, Writer.receive, Writer.withdraw)
  with_office(sound_example_office(), () => {
    check_all_or_nothing(command.arguments, reads: ["register o"])
  })
}

// Batch 1's pages have slipped by one from the second, and record 6 is waiting to be printed.
fn with_misfeed(scene: fn()) {
  with_printed_batch(() => {
    write_file("pile.csv", "first,last,page\n102,102,clean\n103,106,2\n")
    write_file("records.csv", written("records.csv") + plain_rows([6]))
    scene()
  })
}

const confirm_misfeed = "confirm o 1 --pile pile.csv"
const redo_sheets = "sheets o 1 records.csv"

test "a confirmation and another command at once act as if one ran after the other" with scenarios {
  other: Text = each(
    "confirm o 1",
    print_from(102),
    print_from(106),
    "spoil o 103 --reason jam",
    "withdraw o 106 200 --reason mistyped",
    redo_sheets,
  )
  (first, second) = each(("{confirm_misfeed}", other), (other, "{confirm_misfeed}"))
  with_misfeed(() => check_concurrent(first, second, reads: ["register o", "batches o"]))
}

test "whatever fails, a confirmation is saved whole or not at all" with scenarios {
  set_time_limit(120s)
  with_misfeed(() => check_all_or_nothing(confirm_misfeed, reads: ["register o", "batches o"]))
}

test "whatever fails, a batch has its old continuation sheets or its new ones" with scenarios {
  set_time_limit(120s)
  with_misfeed(() => {
    expect run_command(confirm_misfeed).exit_code == 0
    check_all_or_nothing(redo_sheets)
  })
}
