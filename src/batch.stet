// Matches records to blanks, in the order that the blanks lie in the printer's tray.
import ./problem { Problem }
import ./records { Certificate }
import ./register { Blank, Issue, Register }

// `certificate` is a position in the list that was assigned.
pub data Job { certificate: Size, blank: Blank }

pub data Order { batch: Size, printer: Text, first_blank: Blank, at: Moment }

// Blanks that were used or spoiled have left the stack, so they're passed over.
fn next_unused(register: Register, from: Blank) -> Blank? {
  for range in register.stock.sorted_by(range => range.first) {
    for blank in max(from, range.first)..=range.last {
      if not register.is_used(blank) { return blank }
    }
  }

  none
}

// Gives a blank to each certificate that has none. If this fails, `register` has to be discarded.
pub fn assign(edit register: Register, certificates: [Certificate], order: Order) -> List<Job> {
  // Each of these records ends up with a good blank, and no other record is given one.
  claim if succeeds {
    every certificate in certificates { register.good_blanks.has(certificate.record) }
  }

  claim every blank, issue in register.issues {
    (old register).issues.has(blank)
      or certificates.any(certificate => certificate.record == issue.record)
  }

  // Each job is for a blank that was unused, and that the register now has down for its record.
  claim if succeeds {
    every job in result {
      job.certificate < certificates.size
        and not (old register).is_used(job.blank)
        and register.good_blanks.get(certificates[job.certificate].record) == job.blank
    }
  }

  // Every blank that's issued has a job.
  claim if succeeds {
    register.issues.size == (old register).issues.size + result.size
  }

  var jobs = List<Job>()
  for at, certificate in certificates {
    invariant register.issues.size == (old register).issues.size + jobs.size
    invariant every blank, _ in (old register).issues { register.issues.has(blank) }
    invariant every job in jobs {
      job.certificate < certificates.size
        and not (old register).is_used(job.blank)
        and register.good_blanks.get(certificates[job.certificate].record) == job.blank
    }

    if register.good_blanks.has(certificate.record) { continue }

    // The first is never passed over: if it can't be used, the clerk has misread the stack.
    blank = if jobs.last() is some(last) {
      next_unused(register, last.blank) else fail Problem {
        message: "only {jobs.size} unused blanks are left from {order.first_blank}, so none was used",
      }
    } else {
      order.first_blank
    }

    register.issue(Issue {
      blank,
      record: certificate.record,
      fingerprint: certificate.fingerprint(),
      batch: order.batch,
      printer: order.printer,
      at: order.at,
    })

    jobs.push(Job { certificate: at, blank })
  }

  jobs
}
