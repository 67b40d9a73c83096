// What a confirmation's corrections put on each blank. The register checks them before it uses
// these to change its maps.
import ./events { Correction, Issue }
import ./ranges { Blank }

// A corrected blank takes all but its number from its page.
pub spec fn placed(correction: Correction, pages: [Issue]) -> Issue? {
  page = correction.page else return none
  if 1 <= page <= pages.size { Issue { ..pages[page - 1], blank: correction.blank } } else { none }
}

// Returns what the blank is down for afterwards, given its batch's pages.
pub fn issue_after(correction: Correction, pages: [Issue]) -> Issue? {
  claim result == placed(correction, pages)

  number = try correction.page
  page = try pages.get(number - 1)
  Issue { ..page, blank: correction.blank }
}

pub spec fn corrects(corrections: [Correction], blank: Int) -> Bool {
  any correction in corrections { correction.blank == blank }
}

pub spec fn goes_upward(corrections: [Correction]) -> Bool {
  every i, one in corrections {
    every j, other in corrections { i >= j or one.blank < other.blank }
  }
}

pub spec fn places_each_once(corrections: [Correction], pages: [Issue]) -> Bool {
  every i, one in corrections {
    every j, other in corrections {
      if i < j and placed(one, pages) is some(first) and placed(other, pages) is some(second) {
        first.record != second.record
      }
    }
  }
}

// Leaves each corrected blank with no record.
pub fn clear_blanks(
  edit issues: Map<Blank, Issue>,
  edit good_blanks: Map<Text, Blank>,
  corrections: [Correction],
) {
  proved require every correction in corrections {
    if issues.get(correction.blank) is some(issue) {
      good_blanks.get(issue.record) == correction.blank
    }
  }

  proved require every record, blank in good_blanks {
    issues.get(blank) is some(issue) and issue.record == record
  }

  claim every blank: Blank {
    issues.get(blank) == if corrects(corrections, blank) { none } else { (old issues).get(blank) }
  }

  claim every record: Text {
    good_blanks.get(record)
      == if (old good_blanks).get(record) is some(blank) and not corrects(corrections, blank) {
        some(blank)
      } else {
        none
      }
  }

  for correction in corrections {
    if issues.swap_remove(correction.blank) is some(issue) {
      _ = good_blanks.swap_remove(issue.record)
    }
  }
}

// Gives each corrected blank its page, if it has one.
pub fn place_pages(
  edit issues: Map<Blank, Issue>,
  edit good_blanks: Map<Text, Blank>,
  corrections: [Correction],
  pages: [Issue],
) {
  proved require goes_upward(corrections) and places_each_once(corrections, pages)
  proved require every correction in corrections {
    not issues.has(correction.blank)
      and if placed(correction, pages) is some(issue) { not good_blanks.has(issue.record) }
  }

  claim every correction in corrections {
    issues.get(correction.blank) == placed(correction, pages)
      and if placed(correction, pages) is some(issue) {
        good_blanks.get(issue.record) == correction.blank
      }
  }

  claim every blank: Blank {
    corrects(corrections, blank) or issues.get(blank) == (old issues).get(blank)
  }

  claim every record, blank in old good_blanks { good_blanks.get(record) == blank }
  claim every record, blank in good_blanks {
    (old good_blanks).get(record) == blank
      or (corrects(corrections, blank)
        and issues.get(blank) is some(issue)
        and issue.record == record)
  }

  for at, correction in corrections {
    invariant every done in corrections[..at] {
      issues.get(done.blank) == placed(done, pages)
        and if placed(done, pages) is some(issue) { good_blanks.get(issue.record) == done.blank }
    }

    invariant every blank: Blank {
      corrects(corrections[..at], blank) or issues.get(blank) == (old issues).get(blank)
    }

    invariant every record, blank in good_blanks {
      (old good_blanks).get(record) == blank
        or (corrects(corrections[..at], blank)
          and issues.get(blank) is some(issue)
          and issue.record == record)
    }

    issue = issue_after(correction, pages) else continue
    good_blanks[issue.record] = issue.blank
    issues[issue.blank] = issue
  }
}
