import ./events { Spoil }
import ./ranges { Range }
import ./register { Refusal }
import ./samples { sample_certificate }

fn stocked() -> Register {
  Register.replay([
    :received(Range { first: 20, last: 21 }),
    :received(Range { first: 10, last: 13 }),
    :spoiled(Spoil { blank: 12, reason: "torn", at: Moment.epoch() }),
  ])
}

fn blanks_for(edit register: Register, ids: Str, first_blank: Blank) -> List<Int> {
  certificates = ids.words().map(id => sample_certificate("{id},Ali,,1/2/2026,Savar"))
  order = Order { batch: 1, printer: "desk", first_blank, at: Moment.epoch() }
  assign(edit register, certificates, order).map(job => Int(job.blank))
}

test "blanks go up from the first, past spoiled ones and on to the next range" {
  var register = stocked()
  expect blanks_for(edit register, "A B C", 11) == [11, 13, 20]
  expect blanks_for(edit register, "A D B E", 10) == [10, 21]
  expect blanks_for(edit register, "A B C D E", 10) == []
}

test "the first blank has to be unused, and there have to be enough" {
  var register = stocked()
  expect blanks_for(edit register, "A", 12) fails Refusal.already_used(12)
  expect blanks_for(edit register, "A", 14) fails Refusal.not_received(14)
  expect blanks_for(edit register, "A B C", 20) fails Problem {
    message: "only 2 unused blanks are left from 20, so none was used",
  }
}
