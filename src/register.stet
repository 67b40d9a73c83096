// The register of numbered blanks. It changes only by events, and is rebuilt from them whenever
// it's read, so a file that breaks these rules is refused too.
import json { Json }

pub type Blank = Int where 0 <= it <= 999_999_999_999_999

pub data Range { first: Blank, last: Blank } where first <= last, "the first is above the last"

pub fn Range.has(self, blank: Int) -> Bool { @first <= blank <= @last }

pub data Issue {
  blank: Blank,
  record: Text,
  fingerprint: Text,
  batch: Size,
  printer: Text,
  at: Moment,
}

pub data Spoil { blank: Blank, reason: Text, at: Moment }

pub type Event = received(Range) | issued(Issue) | spoiled(Spoil)
pub Event is Json { tag = :member("event") }

pub type Refusal =
  | already_received(Range)
  | not_received(Blank)
  | already_used(Blank)
  | already_spoiled(Blank)
  | has_a_blank(Text)

pub table Refusal.message(self) -> Text {
  :already_received(range) => "blanks {range.first} to {range.last} are already in the register"
  :not_received(blank)     => "blank {blank} was never received"
  :already_used(blank)     => "blank {blank} has been used or spoiled"
  :already_spoiled(blank)  => "blank {blank} is already spoiled"
  :has_a_blank(record)     => "record {record} already has a blank"
}

// A blank that was issued and then spoiled is in both `issues` and `spoils`.
pub type Register {
  pub readonly history: List<Event> = [],
  pub readonly stock: List<Range> = [],
  pub readonly issues: Map<Blank, Issue> = Map(),
  pub readonly spoils: Map<Blank, Spoil> = Map(),
  pub readonly good_blanks: Map<Text, Blank> = Map(),
}
  // No record has two good blanks.
  claim every one, first in @issues {
    every other, second in @issues {
      if one != other and first.record == second.record { @spoils.has(one) or @spoils.has(other) }
    }
  }
  // `good_blanks` lists exactly the blanks that were issued and not spoiled.
  claim every blank, issue in @issues {
    @spoils.has(blank) or @good_blanks.get(issue.record) == blank
  }
  claim every record, blank in @good_blanks {
    @issues.get(blank) is some(issue) and issue.record == record and not @spoils.has(blank)
  }
  // Only blanks that were received are used, and none was received twice.
  claim every blank, _ in @issues { @stock.any(range => range.has(blank)) }
  claim every blank, _ in @spoils { @stock.any(range => range.has(blank)) }
  claim every i, one in @stock {
    every j, other in @stock { i == j or one.last < other.first or other.last < one.first }
  }
  // A blank is never given out again, and a spoiled one is never forgotten.
  claim every method {
    (every blank, issue in old @issues { @issues.get(blank) == issue })
      and (every blank, spoil in old @spoils { @spoils.get(blank) == spoil })
  }

pub fn Register.new() -> Register { Register {} }

pub fn Register.is_received(self, blank: Blank) -> Bool { @stock.any(range => range.has(blank)) }

pub fn Register.is_used(self, blank: Blank) -> Bool { @issues.has(blank) or @spoils.has(blank) }

// Batches are numbered from 1, so this is 0 before the first.
pub fn Register.last_batch(self) -> Size { @issues.map((_, issue) => issue.batch).max() else 0 }

pub fn Register.receive(edit self, range: Range) {
  claim if fails { identical(self, old self) }

  if @stock.first_where(had => had.first <= range.last and range.first <= had.last) is some(had) {
    fail Refusal.already_received(had)
  }

  @stock.push(range)
  @history.push(:received(range))
}

pub fn Register.issue(edit self, issue: Issue) {
  claim succeeds
    == ((old self).is_received(issue.blank)
      and not (old self).is_used(issue.blank)
      and not (old @good_blanks).has(issue.record))
  claim if succeeds { @good_blanks.get(issue.record) == issue.blank }
  claim if fails { identical(self, old self) }

  if not @is_received(issue.blank) { fail Refusal.not_received(issue.blank) }
  if @is_used(issue.blank) { fail Refusal.already_used(issue.blank) }
  if @good_blanks.has(issue.record) { fail Refusal.has_a_blank(issue.record) }
  @issues[issue.blank] = issue
  @good_blanks[issue.record] = issue.blank
  @history.push(:issued(issue))
}

// A blank can be spoiled before or after it's issued. Its record may then have another.
pub fn Register.spoil(edit self, spoil: Spoil) {
  claim succeeds == ((old self).is_received(spoil.blank) and not (old @spoils).has(spoil.blank))
  claim if succeeds { @spoils.get(spoil.blank) == spoil }
  claim if fails { identical(self, old self) }

  if not @is_received(spoil.blank) { fail Refusal.not_received(spoil.blank) }
  if @spoils.has(spoil.blank) { fail Refusal.already_spoiled(spoil.blank) }
  @spoils[spoil.blank] = spoil
  if @issues.get(spoil.blank) is some(issue) { _ = @good_blanks.swap_remove(issue.record) }
  @history.push(:spoiled(spoil))
}

pub fn Register.replay(history: [Event]) -> Register {
  var register = Register.new()
  for event in history {
    match event {
      :received(range) => register.receive(range)
      :issued(issue) => register.issue(issue)
      :spoiled(spoil) => register.spoil(spoil)
    }
  }

  register
}
