// The commands `receive`, `spoil`, `withdraw` and `register`.
import server/scenarios { CommandResult, run_command, write_file }
import ../main { print_from, refusal, register_rows, with_office, written }
import ../offices { example_office, mistyped_register }

test "blanks are received and spoiled" with scenarios {
  with_office(example_office(), () => {
    expect run_command("receive o 0101 105")
      == CommandResult { stdout: "5 received: 5 unused, 0 issued, 0 spoiled\n" }
    expect run_command("spoil o 102 --reason torn")
      == CommandResult { stdout: "Blank 102 is spoiled. It hadn't been issued.\n" }

    expect run_command("receive o 105 110")
      == refusal("blanks 101 to 105 are already in the register")
    expect run_command("receive o 120 110")
      == refusal("the first blank's number is above the last's")
    expect run_command("spoil o 102 --reason wet") == refusal("blank 102 is already spoiled")
    expect run_command("spoil o 106 --reason wet") == refusal("blank 106 was never received")
    expect run_command("spoil o 103").exit_code == 2
    expect run_command("receive o/printers 1 2")
      == refusal("that isn't an office's folder, since it has no form.json")

    expect register_rows() == ["101 101 unused", "102 102 spoiled", "103 105 unused"]
    expect run_command("register o").stderr == "5 received: 4 unused, 0 issued, 1 spoiled\n"
  })
}

test "a mistyped receipt is put right, and the register shows it" with scenarios {
  with_office(example_office(:saved(mistyped_register)), () => {
    expect run_command("withdraw o 103 2000000 --reason mistyped")
      == refusal("blank 103 has been used or spoiled")
    expect written("o/register.json") == mistyped_register

    expect run_command(`withdraw o 201 2000000 --reason "mistyped receipt"`)
      == CommandResult { stdout: "100 received: 97 unused, 2 issued, 1 spoiled\n" }
    expect run_command("receive o 301 400")
      == CommandResult { stdout: "200 received: 197 unused, 2 issued, 1 spoiled\n" }
    expect run_command("register o").stdout == """
      \u{feff}first,last,status,record,batch,printer,issued,spoiled,reason
      101,101,issued,7,1,p,2020-12-01T05:00:00.000Z,,
      102,102,spoiled,,,,,2020-12-01T04:00:00.000Z,torn
      103,103,issued,8,1,p,2020-12-01T05:00:00.000Z,,
      104,200,unused,,,,,,
      301,400,unused,,,,,,
      201,2000000,withdrawn,,,,,,mistyped receipt

      """

    // Blank 102 was passed over, so it has no page.
    expect run_command("spoil o 103 --reason torn") == CommandResult {
      stdout: """
        Blank 103 is spoiled. Record 8 needs to be printed again.
        If batch 1 hasn't been printed yet, leave out its page 2.

        """,
    }
  })
}

test "a withdrawal needs a range and a reason, and is saved with its time" with scenarios {
  with_office(example_office(:received(101, 105)), () => {
    before = written("o/register.json")
    expect run_command("withdraw o 103 102 --reason x")
      == refusal("the first blank's number is above the last's")
    expect run_command("withdraw o 104 107 --reason x") == refusal("blank 106 was never received")
    expect run_command(`withdraw o 102 103 --reason " "`).exit_code == 2
    expect run_command("withdraw o 102 103").exit_code == 2
    expect written("o/register.json") == before

    expect run_command("withdraw o 102 103 --reason x").exit_code == 0
    expect written("o/register.json").contains(`"at": "2027-03-01T09:00:`)
  })
}

test "withdrawals stay listed, oldest first, once their numbers are back in use" with scenarios {
  with_office(example_office(:received(101, 105)), () => {
    for command in [
      "withdraw o 104 105 --reason late",
      "withdraw o 101 103 --reason early",
      "receive o 101 101",
      "spoil o 101 --reason jam",
    ] {
      expect run_command(command).exit_code == 0
    }

    run = run_command("register o")
    expect run.stdout.lines()[2..]
      == ["104,105,withdrawn,,,,,,late", "101,103,withdrawn,,,,,,early"]
    expect run.stderr == "1 received: 0 unused, 0 issued, 1 spoiled\n"
  })
}

test "a damaged register is refused, and left as it is" with scenarios {
  received = `{"event": "received", "first": 1, "last": 2}`
  damaged = each("", "\{\"events\": [{received}", "\{\"events\": [{received}, {received}]}")
  with_office(example_office(:saved(damaged)), () => {
    run = run_command("receive o 7 8")
    expect run.exit_code == 2 and run.stderr.starts_with("certs: register.json is damaged: ")
    expect written("o/register.json") == damaged
  })
}

test "a register that's older than the batches is refused" with scenarios {
  with_office(example_office(:received(101, 105)), () => {
    backup = written("o/register.json")
    _ = run_command(print_from(101))
    write_file("o/register.json", backup)
    expect run_command(print_from(101))
      == refusal("register.json is missing or out of date: it doesn't have batch 1")
  })
}
