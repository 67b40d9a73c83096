// The register of numbered blanks. It changes only by events, and is rebuilt from them whenever
// it's read, so a file that breaks the rules in history.stet is refused too.
import ./corrections {
  clear_blanks, corrects, goes_upward, issue_after, place_pages, placed, places_each_once,
}
import ./events { Confirmation, Correction, Event, Issue, Spoil, Withdrawal }
import ./history {
  is_good_for, is_in_stock, issue_on, keeps_the_rules, may_correct, may_follow, printed_in,
  takes_away, was_confirmed, was_spoiled, was_withdrawn,
}
import ./ranges { Blank, Range, is_ascending, is_disjoint, next_gap, without }

pub type Refusal =
  | already_received(Range)
  | not_received(Blank)
  | already_used(Blank)
  | already_spoiled(Blank)
  | has_a_blank(Text)
  | no_such_batch(Size)
  | already_confirmed(Size)
  | in_another_batch(Blank, Size)
  | two_good_blanks(Text)
  | bad_correction(Blank)

pub table Refusal.message(self) -> Text {
  :already_received(range)        => "blanks {range.first} to {range.last} are already in the register"
  :not_received(blank)            => "blank {blank} was never received"
  :already_used(blank)            => "blank {blank} has been used or spoiled"
  :already_spoiled(blank)         => "blank {blank} is already spoiled"
  :has_a_blank(record)            => "record {record} already has a blank"
  :no_such_batch(batch)           => "there's no batch {batch}"
  :already_confirmed(batch)       => "batch {batch} is already confirmed"
  :in_another_batch(blank, batch) => "blank {blank} was issued in batch {batch}"
  :two_good_blanks(record)        => "record {record} would have two good blanks"
  :bad_correction(blank)          => "the correction to blank {blank} doesn't agree with the history"
}

// `issues` says what's on each blank now, after any corrections. A blank that was issued and then
// spoiled is in both `issues` and `spoils`. One that was withdrawn is only in `history`, and counts
// as never received.
pub type Register {
  pub readonly history: List<Event> = [],
  pub readonly stock: List<Range> = [],
  pub readonly issues: Map<Blank, Issue> = Map(),
  pub readonly spoils: Map<Blank, Spoil> = Map(),
  pub readonly good_blanks: Map<Text, Blank> = Map(),
  pub readonly batches: Map<Size, List<Issue>> = Map(),  // Each one's pages, as they were printed.
  pub readonly confirmed: Set<Size> = Set(),
}
  // No record has two good blanks.
  claim every one, first in @issues {
    every other, second in @issues {
      if one != other and first.record == second.record { @spoils.has(one) or @spoils.has(other) }
    }
  }
  // `good_blanks` lists exactly the blanks that were issued and not spoiled.
  claim every blank, issue in @issues {
    @spoils.has(blank) or @good_blanks.get(issue.record) == blank
  }
  claim every record, blank in @good_blanks {
    @issues.get(blank) is some(issue) and issue.record == record and not @spoils.has(blank)
  }
  // Only blanks in stock are used, none that's in use leaves it, and none is in it twice.
  claim every blank, _ in @issues { @stock.any(range => range.has(blank)) }
  claim every blank, _ in @spoils { @stock.any(range => range.has(blank)) }
  claim is_disjoint(@stock)
  // The history has every receipt, withdrawal, issue, spoil and correction, and nothing else.
  claim every blank: Blank {
    @stock.any(range => range.has(blank)) == is_in_stock(@history, blank)
  }
  claim every blank: Blank { @issues.get(blank) == issue_on(@history, blank) }
  claim every blank, issue in @issues {
    issue.blank == blank
      and @batches.get(issue.batch) is some(pages)
      and any page in pages { issue == Issue { ..page, blank } }
  }
  claim every blank, spoil in @spoils { spoil.blank == blank and @history.has(:spoiled(spoil)) }
  claim every event in @history {
    match event {
      // No number leaves the stock without a withdrawal to show for it.
      :received(range) => every blank in range.first..=range.last {
        is_in_stock(@history, blank) or was_withdrawn(@history, blank)
      }
      :issued(issue) => @issues.get(issue.blank) == issue or @confirmed.has(issue.batch)
      :spoiled(spoil) => @spoils.get(spoil.blank) == spoil
      :withdrawn(_) | :confirmed(_) => true
    }
  }
  // `batches` has every batch that was ever printed, and `confirmed` those that were confirmed.
  claim every batch: Size { (@batches.get(batch) else []) == printed_in(@history, batch) }
  claim every batch, pages in @batches {
    not pages.is_empty() and every page in pages { page.batch == batch }
  }
  claim every batch: Size { @confirmed.has(batch) == was_confirmed(@history, batch) }
  // So that `replay` will accept it.
  claim keeps_the_rules(@history)
  // The history is only ever added to.
  claim every method { (old @history).is_prefix_of(@history) }
  // No blank changes or loses its record unless a correction that says so is added to the history.
  claim every method {
    every blank, issue in old @issues {
      @issues.get(blank) == issue
        or (@history.size > (old @history).size and takes_away(@history[@history.size - 1], issue))
    }
  }
  // A spoiled blank is never forgotten, and never changes.
  claim every method {
    every blank, spoil in old @spoils {
      @spoils.get(blank) == spoil and @issues.get(blank) == (old @issues).get(blank)
    }
  }

pub fn Register.new() -> Register { Register {} }

pub fn Register.is_received(self, blank: Blank) -> Bool { @stock.any(range => range.has(blank)) }

pub fn Register.is_used(self, blank: Blank) -> Bool { @issues.has(blank) or @spoils.has(blank) }

// This is spelled out, so that a slip in the two functions above can't change the claims too.
pub spec fn Register.is_unused(self, blank: Int) -> Bool {
  (any range in @stock { range.first <= blank <= range.last })
    and not @issues.has(blank)
    and not @spoils.has(blank)
}

// Returns the blanks that are issued or spoiled.
pub fn Register.used_blanks(self) -> List<Blank> {
  claim is_ascending(result)
  claim every blank: Blank { result.has(blank) == @is_used(blank) }

  var used = (@issues.keys() + @spoils.keys()).sorted()
  used.dedup()
  used
}

// Batches are numbered from 1, so this is 0 before the first.
pub fn Register.last_batch(self) -> Size {
  // So the next number is new, whatever has become of the earlier batches' blanks.
  claim every event in @history {
    if event is :issued(issue) { issue.batch <= result }
  }

  @batches.keys().max() else 0
}

pub fn Register.pages(self, batch: Size) -> [Issue] {
  @batches.get(batch) else fail Refusal.no_such_batch(batch)
}

// Returns the blank's page among its batch's overlays, counting from 1. One that has been spoiled
// still has its page. The batch mustn't be confirmed, since its pages may then have moved.
pub fn Register.page_of(self, issue: Issue) -> Int {
  at = @batches[issue.batch].find_where(page => page.blank == issue.blank)
    else panic("until a batch is confirmed, each of its blanks has the page that was meant for it")
  at + 1
}

pub fn Register.printer_of(self, batch: Size) -> Str { @batches[batch][0].printer }

// Returns the good blank that carries this page now. The record's blank from another batch doesn't.
pub fn Register.blank_with(self, page: Issue) -> Blank? {
  blank = try @good_blanks.get(page.record)
  if @issues[blank].batch == page.batch { blank } else { none }
}

pub fn Register.unconfirmed_pages(self, batch: Size) -> [Issue] {
  if @confirmed.has(batch) { fail Refusal.already_confirmed(batch) }
  @pages(batch)
}

pub fn Register.receive(edit self, range: Range) {
  claim succeeds == may_follow(old @history, :received(range))
  claim if succeeds { @history == old @history + [:received(range)] }
  claim if fails { identical(self, old self) }

  if @stock.first_where(had => had.first <= range.last and range.first <= had.last) is some(had) {
    fail Refusal.already_received(had)
  }

  @stock.push(range)
  @history.push(:received(range))
}

// Returns the lowest number in the range that isn't in stock and unused. A mistyped range may have
// 15 digits, so this doesn't try each number.
fn Register.lowest_unavailable(self, range: Range) -> Blank? {
  claim if result is some(lowest) { range.has(lowest) and not @is_unused(lowest) }
  claim every blank: Blank {
    if range.has(blank) and not @is_unused(blank) { result is some(lowest) and lowest <= blank }
  }

  gap = next_gap(@stock, range.first)
  used = (@issues.keys() + @spoils.keys()).filter(blank => range.first <= blank < gap)
  lowest: Int = used.min() else gap
  if lowest <= range.last { lowest } else { none }
}

pub fn Register.withdraw(edit self, withdrawal: Withdrawal) {
  claim succeeds == may_follow(old @history, :withdrawn(withdrawal))
  claim if succeeds { @history == old @history + [:withdrawn(withdrawal)] }
  claim if fails { identical(self, old self) }

  // A refusal names the lowest number that's in the way.
  claim if fails refusal {
    refusal is :not_received(named) | :already_used(named)
      and withdrawal.range.has(named)
      and not @is_unused(named)
      and every blank: Blank {
        if withdrawal.range.first <= blank < named { @is_unused(blank) }
      }
  }

  // The rule is about the history, and the code looks at the maps.
  prove every blank: Blank {
    @is_used(blank) == (issue_on(@history, blank) is not none or was_spoiled(@history, blank))
  }

  if @lowest_unavailable(withdrawal.range) is some(blank) {
    fail if @is_used(blank) { Refusal.already_used(blank) } else { Refusal.not_received(blank) }
  }

  @stock = without(@stock, withdrawal.range)
  @history.push(:withdrawn(withdrawal))
}

pub fn Register.issue(edit self, issue: Issue) {
  claim succeeds
    == ((old self).is_received(issue.blank)
      and not (old self).is_used(issue.blank)
      and not (old @good_blanks).has(issue.record))
  claim succeeds == may_follow(old @history, :issued(issue))
  claim if succeeds { @history == old @history + [:issued(issue)] }
  claim if succeeds { @good_blanks.get(issue.record) == issue.blank }
  claim if fails { identical(self, old self) }

  if not @is_received(issue.blank) { fail Refusal.not_received(issue.blank) }
  if @is_used(issue.blank) { fail Refusal.already_used(issue.blank) }
  if @good_blanks.has(issue.record) { fail Refusal.has_a_blank(issue.record) }
  @issues[issue.blank] = issue
  @good_blanks[issue.record] = issue.blank
  @batches.get_or_insert(issue.batch, []).push(issue)
  @history.push(:issued(issue))
}

// A blank can be spoiled before or after it's issued. Its record may then have another.
pub fn Register.spoil(edit self, spoil: Spoil) {
  claim succeeds == ((old self).is_received(spoil.blank) and not (old @spoils).has(spoil.blank))
  claim succeeds == may_follow(old @history, :spoiled(spoil))
  claim if succeeds { @history == old @history + [:spoiled(spoil)] }
  claim if succeeds { @spoils.get(spoil.blank) == spoil }
  claim if fails { identical(self, old self) }

  if not @is_received(spoil.blank) { fail Refusal.not_received(spoil.blank) }
  if @spoils.has(spoil.blank) { fail Refusal.already_spoiled(spoil.blank) }
  @spoils[spoil.blank] = spoil
  if @issues.get(spoil.blank) is some(issue) { _ = @good_blanks.swap_remove(issue.record) }
  @history.push(:spoiled(spoil))
}

pub spec fn Register.may_be_in_pile(self, blank: Blank, batch: Int) -> Bool {
  @is_received(blank)
    and not @spoils.has(blank)
    and if @issues.get(blank) is some(issue) { issue.batch == batch }
}

// Fails unless this blank could be in the batch's pile.
pub fn Register.check_in_pile(self, blank: Blank, batch: Size) {
  claim succeeds == @may_be_in_pile(blank, batch)

  if not @is_received(blank) { fail Refusal.not_received(blank) }
  if @spoils.has(blank) { fail Refusal.already_spoiled(blank) }
  if @issues.get(blank) is some(issue) and issue.batch != batch {
    fail Refusal.in_another_batch(blank, issue.batch)
  }
}

fn Register.check_corrections(self, confirmation: Confirmation, pages: [Issue]) {
  proved require pages == printed_in(@history, confirmation.batch)
  claim succeeds
    == (goes_upward(confirmation.corrections) and every correction in confirmation.corrections {
      may_correct(@history, confirmation.batch, correction)
    })

  for at, correction in confirmation.corrections {
    @check_in_pile(correction.blank, confirmation.batch)

    // Only a register.json that has been edited fails these.
    if (at > 0 and confirmation.corrections[at - 1].blank >= correction.blank)
        or correction.was != @issues.get(correction.blank)?.record
        or (correction.page is some(page) and not (1 <= page <= pages.size)) {
      fail Refusal.bad_correction(correction.blank)
    }
  }
}

// Says that the correction's record has a good blank that none of the corrections takes from it.
spec fn Register.keeps_another(
  self,
  correction: Correction,
  corrections: [Correction],
  pages: [Issue],
) -> Bool {
  placed(correction, pages) is some(issue)
    and @good_blanks.get(issue.record) is some(blank)
    and not corrects(corrections, blank)
}

fn Register.check_one_blank_each(self, corrections: [Correction], pages: [Issue]) {
  claim succeeds
    == (places_each_once(corrections, pages)
      and every correction in corrections { not @keeps_another(correction, corrections, pages) })

  corrected = Set.of(corrections.map(correction => correction.blank))
  prove every blank: Blank { corrected.has(blank) == corrects(corrections, blank) }
  var records = Set<Text>()
  for at, correction in corrections {
    invariant places_each_once(corrections[..at], pages)
    invariant every done in corrections[..at] { not @keeps_another(done, corrections, pages) }
    invariant every record: Text {
      records.has(record) == any done in corrections[..at] {
        placed(done, pages) is some(had) and had.record == record
      }
    }

    issue = issue_after(correction, pages) else continue
    keeps_another = @good_blanks.get(issue.record) is some(blank) and not corrected.has(blank)
    if keeps_another or not records.add(issue.record) { fail Refusal.two_good_blanks(issue.record) }
  }
}

fn Register.check_confirmation(self, confirmation: Confirmation) {
  claim succeeds == may_follow(@history, :confirmed(confirmation))
  claim if succeeds {
    @batches.get(confirmation.batch) is some(pages)
      and (every correction in confirmation.corrections {
        @may_be_in_pile(correction.blank, confirmation.batch)
          and not @keeps_another(correction, confirmation.corrections, pages)
      })
  }

  prove every blank: Blank { @spoils.has(blank) == was_spoiled(@history, blank) }
  prove every blank: Blank, record: Text {
    is_good_for(@history, blank, record) == (@good_blanks.get(record) == blank)
  }

  pages = @unconfirmed_pages(confirmation.batch)
  @check_corrections(confirmation, pages)
  @check_one_blank_each(confirmation.corrections, pages)
}

pub fn Register.confirm(edit self, confirmation: Confirmation) {
  claim succeeds == may_follow(old @history, :confirmed(confirmation))
  claim if succeeds { @history == old @history + [:confirmed(confirmation)] }
  claim if fails { identical(self, old self) }

  // Each corrected blank has its page, or nothing, and every other is as it was.
  claim if succeeds {
    (old @batches).get(confirmation.batch) is some(pages)
      and every correction in confirmation.corrections {
        @issues.get(correction.blank) == placed(correction, pages)
      }
  }

  claim every blank: Blank {
    corrects(confirmation.corrections, blank) or @issues.get(blank) == (old @issues).get(blank)
  }

  @check_confirmation(confirmation)

  // Every blank is cleared first, since a record may move onto one that another is leaving.
  clear_blanks(edit @issues, edit @good_blanks, confirmation.corrections)
  place_pages(
    edit @issues,
    edit @good_blanks,
    confirmation.corrections,
    @batches[confirmation.batch],
  )
  @confirmed.add(confirmation.batch)
  @history.push(:confirmed(confirmation))
}

pub fn Register.replay(history: [Event]) -> Register {
  claim succeeds == keeps_the_rules(history)
  claim if succeeds { result.history == history }

  var register = Register.new()
  for at, event in history {
    invariant register.history == history[..at]

    prove if keeps_the_rules(history) { keeps_the_rules(history[..at + 1]) }
    match event {
      :received(range) => register.receive(range)
      :issued(issue) => register.issue(issue)
      :spoiled(spoil) => register.spoil(spoil)
      :withdrawn(withdrawal) => register.withdraw(withdrawal)
      :confirmed(confirmation) => register.confirm(confirmation)
    }
  }

  register
}
