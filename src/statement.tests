import ./events { Confirmation, Issue, Spoil }
import ./samples { issue_of }

test "the statement lists blanks in order, and keeps a spoiled blank's record" {
  register = Register.replay([
    :received(Range { first: 20, last: 29 }),
    :received(Range { first: 1, last: 3 }),
    :issued(issue_of(22, "20262692501000101")),
    :spoiled(Spoil { blank: 22, reason: "jam, torn", at: Moment.epoch() + 1h }),
    :issued(issue_of(3, "20262692501000101")),
  ])
  expect as_csv(register) == """
    \u{feff}first,last,status,record,batch,printer,issued,spoiled,reason
    1,2,unused,,,,,,
    "3","3","issued","'20262692501000101","1","desk","1970-01-01T00:00:00.000Z","",""
    20,21,unused,,,,,,
    "22","22","spoiled","'20262692501000101","1","desk","1970-01-01T00:00:00.000Z","1970-01-01T01:00:00.000Z","jam, torn"
    23,29,unused,,,,,,

    """
  expect totals(register) == "13 received: 11 unused, 1 issued, 1 spoiled"
}

test "corrections come after the withdrawals, oldest confirmation first" {
  at = Moment.epoch()
  register = Register.replay([
    :received(Range { first: 1, last: 4 }),
    :issued(issue_of(1, "A")),
    :issued(Issue { ..issue_of(3, "20262692501000101"), batch: 2 }),
    :confirmed(Confirmation {
      batch: 2,
      corrections: [Correction { blank: 3, was: "20262692501000101", page: none }],
      at,
    }),
    :confirmed(Confirmation {
      batch: 1,
      corrections: [
        Correction { blank: 1, was: "A", page: none },
        Correction { blank: 2, was: none, page: 1 },
      ],
      at,
    }),
    :withdrawn(Withdrawal { range: Range { first: 3, last: 4 }, reason: "sent back", at }),
  ])
  expect as_csv(register).lines()[1..] == [
    "1,1,unused,,,,,,",
    "2,2,issued,A,1,desk,1970-01-01T00:00:00.000Z,,",
    "3,4,withdrawn,,,,,,sent back",
    `"3","3","corrected","'20262692501000101","2","","","",""`,
    "1,1,corrected,A,1,,,,",
    "2,2,corrected,,1,,,,",
  ]
}

data Fate { is_issued: Bool, is_spoiled: Bool }

test "every blank that was received is listed exactly once" (fates: List<Fate?>) {
  var register = Register.new(), expected = List<(Int, Status)>(), first = 0
  for blank in 0..=fates.size {
    if blank < fates.size and fates[blank] is not none { continue }
    if first < blank { register.receive(Range { first, last: blank - 1 }) }
    first = blank + 1
  }

  for blank, received in fates {
    fate = received else continue
    if fate.is_issued { register.issue(issue_of(blank, "{blank}")) }
    if fate.is_spoiled {
      register.spoil(Spoil { blank, reason: "jam", at: Moment.epoch() })
    }

    expected.push(
      (blank, if fate.is_spoiled { :spoiled } else if fate.is_issued { :issued } else { :unused })
    )
  }

  var listed = List<(Int, Status)>()
  for row in rows(register) {
    for blank in row.first..=row.last { listed.push((blank, row.status)) }
  }

  expect listed == expected
}
