fn issue_of(blank: Blank, record: Str) -> Issue {
  Issue { blank, record, fingerprint: "", batch: 1, printer: "desk", at: Moment.epoch() }
}

fn spoil_of(blank: Blank) -> Spoil { Spoil { blank, reason: "jam", at: Moment.epoch() } }

test "a record gets a second blank only once its first is spoiled" {
  var register = Register.replay([:received(Range { first: 10, last: 12 })])
  register.issue(issue_of(10, "A"))
  expect register.issue(issue_of(11, "A")) fails :has_a_blank("A")
  expect register.issue(issue_of(10, "B")) fails :already_used(10)

  register.spoil(spoil_of(10))
  expect register.spoil(spoil_of(10)) fails :already_spoiled(10)
  expect register.issue(issue_of(10, "A")) fails :already_used(10)
  register.issue(issue_of(11, "A"))
  expect register.good_blanks == Map.of_pairs([("A", 11)])
}

test "blanks are received once, and before they're used" {
  var register = Register.replay([:received(Range { first: 10, last: 12 })])
  expect register.receive(Range { first: 12, last: 20 }) fails :already_received(_)
  expect register.receive(Range { first: 1, last: 20 }) fails :already_received(_)
  expect register.issue(issue_of(13, "A")) fails :not_received(13)
  expect register.spoil(spoil_of(9)) fails :not_received(9)
  register.receive(Range { first: 13, last: 13 })
  register.issue(issue_of(13, "A"))
}

type Few = u8 where it < 6
type Step = receive(Few, Few) | issue(Few, Bool) | spoil(Few)

test "a register's history rebuilds it" (steps: List<Step>) {
  var register = Register.new()
  for step in steps {
    {
      match step {
        :receive(a, b) => register.receive(Range { first: min(a, b), last: max(a, b) })
        :issue(blank, record) => register.issue(issue_of(blank, "{record}"))
        :spoil(blank) => register.spoil(spoil_of(blank))
      }
    } catch _ {}  // A step that's refused has to leave no trace.
  }

  expect Register.replay(json.decode<List<Event>>(json.encode(register.history))) == register
}
