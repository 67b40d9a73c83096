import json
import ./samples { issue_of }

fn spoil_of(blank: Blank) -> Spoil { Spoil { blank, reason: "jam", at: Moment.epoch() } }

test "a record gets a second blank only once its first is spoiled" {
  var register = Register.replay([:received(Range { first: 10, last: 12 })])
  register.issue(issue_of(10, "A"))
  expect register.issue(issue_of(11, "A")) fails :has_a_blank("A")
  expect register.issue(issue_of(10, "B")) fails :already_used(10)

  register.spoil(spoil_of(10))
  expect register.spoil(spoil_of(10)) fails :already_spoiled(10)
  expect register.issue(issue_of(10, "A")) fails :already_used(10)
  register.issue(issue_of(11, "A"))
  expect register.good_blanks == Map.of_pairs([("A", 11)])
}

test "blanks are received once, and before they're used" {
  var register = Register.replay([:received(Range { first: 10, last: 12 })])
  expect register.receive(Range { first: 12, last: 20 }) fails :already_received(_)
  expect register.receive(Range { first: 1, last: 20 }) fails :already_received(_)
  expect register.issue(issue_of(13, "A")) fails :not_received(13)
  expect register.spoil(spoil_of(9)) fails :not_received(9)
  register.receive(Range { first: 13, last: 13 })
  register.issue(issue_of(13, "A"))
}

fn withdrawal_of(first: Blank, last: Blank) -> Withdrawal {
  Withdrawal { range: Range { first, last }, reason: "mistyped", at: Moment.epoch() }
}

test "a withdrawal may span receipts, and is refused at the lowest number that's in the way" {
  top = 999_999_999_999_999
  var register = Register.replay([
    :received(Range { first: 20, last: top }),
    :received(Range { first: 10, last: 19 }),
    :received(Range { first: 0, last: 8 }),
    :issued(issue_of(40, "A")),
    :issued(issue_of(5, "B")),
    :spoiled(spoil_of(30)),
  ])
  expect register.withdraw(withdrawal_of(0, top)) fails :already_used(5)
  expect register.withdraw(withdrawal_of(6, top)) fails :not_received(9)
  expect register.withdraw(withdrawal_of(10, top)) fails :already_used(30)

  register.withdraw(withdrawal_of(15, 25))
  register.withdraw(withdrawal_of(41, top))
  register.withdraw(withdrawal_of(0, 0))
  expect register.stock.map(range => (range.first, range.last)).sorted()
    == [(1, 8), (10, 14), (26, 40)]
  expect register.withdraw(withdrawal_of(14, 15)) fails :not_received(15)
  expect register.issue(issue_of(15, "C")) fails :not_received(15)
  expect register.spoil(spoil_of(25)) fails :not_received(25)
}

fn confirmation_of(corrections: [(Blank, Str?, Size?)]) -> Confirmation {
  Confirmation {
    batch: 1,
    corrections: corrections.map(((blank, was, page)) => Correction { blank, was, page }),
    at: Moment.epoch(),
  }
}

// Batch 1 has A, B and C on blanks 10 to 12. C's was spoiled, and batch 2 has C on 13.
fn reprinted() -> Register {
  Register.replay([
    :received(Range { first: 10, last: 19 }),
    :issued(issue_of(10, "A")),
    :issued(issue_of(11, "B")),
    :issued(issue_of(12, "C")),
    :spoiled(spoil_of(12)),
    :issued(Issue { ..issue_of(13, "C"), batch: 2 }),
  ])
}

test "a confirmation may swap two records" {
  var register = reprinted()
  register.confirm(confirmation_of([(10, "A", 2), (11, "B", 1)]))
  expect register.good_blanks == Map.of_pairs([("A", 11), ("B", 10), ("C", 13)])
  expect register.issues[10] == issue_of(10, "B")
}

test "a clean blank is unused again, though its batch's number isn't" {
  var register = Register.replay([
    :received(Range { first: 10, last: 11 }),
    :issued(issue_of(10, "A")),
    :issued(issue_of(11, "B")),
    :confirmed(confirmation_of([(10, "A", none), (11, "B", none)])),
  ])
  expect register.last_batch() == 1
  register.withdraw(withdrawal_of(11, 11))
  register.issue(Issue { ..issue_of(10, "B"), batch: 2 })
}

test "a confirmation that breaks a rule is refused, and changes nothing" {
  var register = reprinted()
  expect register.confirm(confirmation_of([(12, "C", none)])) fails :already_spoiled(12)
  expect register.confirm(confirmation_of([(13, "C", none)])) fails :in_another_batch(13, 2)
  expect register.confirm(confirmation_of([(10, "A", none), (20, none, 1)])) fails :not_received(20)

  expect register.confirm(confirmation_of([(14, none, 1)])) fails :two_good_blanks("A")
  expect register.confirm(confirmation_of([(14, none, 3)])) fails :two_good_blanks("C")
  expect register.confirm(confirmation_of([
    (10, "A", none),
    (14, none, 1),
    (15, none, 1),
  ])) fails :two_good_blanks("A")

  expect register.confirm(confirmation_of([(10, "B", none)])) fails :bad_correction(10)
  expect register.confirm(confirmation_of([(10, "A", each(0, 4))])) fails :bad_correction(10)
  expect register.confirm(confirmation_of([
    (11, "B", none),
    (10, "A", none),
  ])) fails :bad_correction(10)
  expect register == reprinted()
}

type Few = u8 where it < 6

type Step =
  | receive(Few, Few)
  | issue(Few, Bool)
  | spoil(Few)
  | withdraw(Few, Few)
  | confirm(Few, Few?)

test "a register's history rebuilds it" (steps: List<Step>) {
  var register = Register.new()
  for step in steps {
    {
      match step {
        :receive(a, b) => register.receive(Range { first: min(a, b), last: max(a, b) })
        :issue(blank, record) => register.issue(issue_of(blank, "{record}"))
        :spoil(blank) => register.spoil(spoil_of(blank))
        :withdraw(a, b) => register.withdraw(withdrawal_of(min(a, b), max(a, b)))
        :confirm(blank, page) => {
          was = register.issues.get(blank)?.record
          register.confirm(confirmation_of([(blank, was, page)]))
        }
      }
    } catch _ {}  // A step that's refused has to leave no trace.
  }

  expect Register.replay(json.decode<List<Event>>(json.encode(register.history))) == register
}
