// The register's rules in terms of the history alone, which is all that's saved. None of this
// runs: the register's claims say that its code agrees with it.
import ./corrections { corrects, goes_upward, placed, places_each_once }
import ./events { Confirmation, Correction, Event, Issue }
import ./ranges { Blank }

pub spec fn may_follow(earlier: [Event], event: Event) -> Bool {
  match event {
    :received(range) => every blank in range.first..=range.last { not is_in_stock(earlier, blank) }
    :issued(issue) => is_in_stock(earlier, issue.blank)
      and not was_spoiled(earlier, issue.blank)
      and issue_on(earlier, issue.blank) is none
      and every blank: Blank { not is_good_for(earlier, blank, issue.record) }
    :spoiled(spoil) => is_in_stock(earlier, spoil.blank) and not was_spoiled(earlier, spoil.blank)
    :withdrawn(withdrawal) => every blank in withdrawal.range.first..=withdrawal.range.last {
      is_in_stock(earlier, blank)
        and issue_on(earlier, blank) is none
        and not was_spoiled(earlier, blank)
    }
    :confirmed(confirmation) => not printed_in(earlier, confirmation.batch).is_empty()
      and not was_confirmed(earlier, confirmation.batch)
      and goes_upward(confirmation.corrections)
      and (every correction in confirmation.corrections {
        may_correct(earlier, confirmation.batch, correction)
      })
      and not gives_two_blanks(earlier, confirmation)
  }
}

pub spec fn may_correct(earlier: [Event], batch: Int, correction: Correction) -> Bool {
  had = issue_on(earlier, correction.blank)
  is_in_stock(earlier, correction.blank)
    and not was_spoiled(earlier, correction.blank)
    and (if had is some(issue) { issue.batch == batch })
    and correction.was == had?.record
    and if correction.page is some(page) { 1 <= page <= printed_in(earlier, batch).size }
}

// Says that a record is placed twice, or is placed while it keeps a good blank that it had.
spec fn gives_two_blanks(earlier: [Event], confirmation: Confirmation) -> Bool {
  pages = printed_in(earlier, confirmation.batch)
  not places_each_once(confirmation.corrections, pages)
    or any correction in confirmation.corrections {
      placed(correction, pages) is some(issue) and any blank: Blank {
        is_good_for(earlier, blank, issue.record) and not corrects(confirmation.corrections, blank)
      }
    }
}

// Says that the blank was received, and hasn't been withdrawn since.
pub spec fn is_in_stock(history: [Event], blank: Int) -> Bool {
  last = history.last() else return false
  if last is :received(range) and range.first <= blank <= range.last { return true }
  if last is :withdrawn(withdrawal) and withdrawal.range.first <= blank <= withdrawal.range.last {
    return false
  }

  is_in_stock(history[..history.size - 1], blank)
}

pub spec fn was_withdrawn(history: [Event], blank: Int) -> Bool {
  any event in history {
    event is :withdrawn(withdrawal) and withdrawal.range.first <= blank <= withdrawal.range.last
  }
}

// What the blank is down for, by the latest issue or correction that names it.
pub spec fn issue_on(history: [Event], blank: Int) -> Issue? {
  last = history.last() else return none
  earlier = history[..history.size - 1]
  if last is :issued(issue) and issue.blank == blank { return issue }
  if last is :confirmed(confirmation)
      and confirmation.corrections.first_where(one => one.blank == blank) is some(correction) {
    return placed(correction, printed_in(earlier, confirmation.batch))
  }

  issue_on(earlier, blank)
}

pub spec fn is_good_for(history: [Event], blank: Int, record: Str) -> Bool {
  issue_on(history, blank) is some(issue)
    and issue.record == record
    and not was_spoiled(history, blank)
}

// Says that the event is a confirmation that corrects this issue's blank, and names its record.
pub spec fn takes_away(event: Event, issue: Issue) -> Bool {
  event is :confirmed(confirmation)
    and confirmation.batch == issue.batch
    and any correction in confirmation.corrections {
      correction.blank == issue.blank and correction.was == issue.record
    }
}

pub spec fn was_spoiled(history: [Event], blank: Int) -> Bool {
  any event in history { event is :spoiled(spoil) and spoil.blank == blank }
}

pub spec fn was_confirmed(history: [Event], batch: Int) -> Bool {
  any event in history {
    event is :confirmed(confirmation) and confirmation.batch == batch
  }
}

// The issues that `print` made for a batch, which are its pages in order.
pub spec fn printed_in(history: [Event], batch: Int) -> [Issue] {
  last = history.last() else return []
  earlier = printed_in(history[..history.size - 1], batch)
  if last is :issued(issue) and issue.batch == batch { earlier + [issue] } else { earlier }
}

pub spec fn keeps_the_rules(history: [Event]) -> Bool {
  last = history.last() else return true
  earlier = history[..history.size - 1]
  keeps_the_rules(earlier) and may_follow(earlier, last)
}
