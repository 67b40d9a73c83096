// Matches records to blanks, in the order that the blanks lie in the printer's tray.
import ./events { Issue }
import ./problem { Problem }
import ./ranges { Blank }
import ./records { Certificate }
import ./register { Register }

// `certificate` is a position in the list that was assigned.
pub data Job { certificate: Size, blank: Blank }

pub data Order { batch: Size, printer: Text, first_blank: Blank, at: Moment }

// What each of a batch's files is called in a browser.
pub fn title(kind: Str, batch: Size, printer: Str) -> Text { "Batch {batch} {kind}, for {printer}" }

fn next_unused(register: Register, from: Blank) -> Blank? {
  claim if result is some(next) { from <= next and register.is_unused(next) }
  claim every blank: Blank {
    if from <= blank and register.is_unused(blank) { result is some(next) and next <= blank }
  }

  ranges = register.stock.sorted_by(range => range.first)

  // Ranges don't overlap, so the first unused blank that's found is the lowest.
  prove every i, one in ranges {
    every j, other in ranges { i >= j or one.last < other.first }
  }

  for at, range in ranges {
    invariant every passed in ranges[..at] {
      every blank: Blank {
        if from <= blank and passed.has(blank) { register.is_used(blank) }
      }
    }

    for blank in max(from, range.first)..=range.last {
      invariant every below in max(from, range.first)..blank { register.is_used(below) }

      if not register.is_used(blank) { return blank }
    }
  }

  none
}

spec fn are_the_next_unused(jobs: [Job], register: Register, first: Blank) -> Bool {
  (jobs.is_empty() or jobs[0].blank == first)
    and (every job in jobs { register.is_unused(job.blank) })
    and every at in 1..jobs.size {
      jobs[at - 1].blank < jobs[at].blank
        and every between in jobs[at - 1].blank + 1..jobs[at].blank {
          not register.is_unused(between)
        }
    }
}

// Says that the register has just these fields down as continued, if it says at all.
pub spec fn continues_the_same(issue: Issue, certificate: Certificate) -> Bool {
  if issue.continued is some(fields) {
    every field: Text { fields.has(field) == certificate.continues(field) }
  }
}

// Gives a blank to each certificate that has none. If this fails, `register` has to be discarded.
pub fn assign(edit register: Register, certificates: [Certificate], order: Order) -> List<Job> {
  // Each of these records ends up with a good blank, and no other record is given one.
  claim if succeeds {
    every certificate in certificates { register.good_blanks.has(certificate.record) }
  }

  claim every blank, issue in register.issues {
    (old register).issues.has(blank)
      or certificates.any(certificate => certificate.record == issue.record)
  }

  // Each job is for a blank that was unused, and that the register now has down for its record.
  claim if succeeds {
    every job in result {
      job.certificate < certificates.size
        and not (old register).is_used(job.blank)
        and register.good_blanks.get(certificates[job.certificate].record) == job.blank
    }
  }

  // No blank is spoiled to make way, so a record that had one keeps it.
  claim identical(register.spoils, (old register).spoils)

  // Every blank that's issued has a job.
  claim if succeeds {
    register.issues.size == (old register).issues.size + result.size
  }

  // The blanks are the next unused ones: they go up from the first, and none is skipped.
  claim if succeeds { are_the_next_unused(result, old register, order.first_blank) }

  // The records keep their order, and are put down as this batch's.
  claim if succeeds {
    every at, job in result {
      (at == 0 or result[at - 1].certificate < job.certificate)
        and register.issues.get(job.blank) is some(issue)
        and issue.batch == order.batch
    }
  }

  // The register says which fields each new page continues.
  claim if succeeds {
    every job in result {
      register.issues.get(job.blank) is some(issue)
        and issue.continued is not none
        and continues_the_same(issue, certificates[job.certificate])
    }
  }

  // It refuses only a first blank that isn't unused, or when the unused ones run out.
  claim if fails {
    (any certificate in certificates { not register.good_blanks.has(certificate.record) })
      and (not (old register).is_unused(order.first_blank)
        or every blank: Blank { blank < order.first_blank or not register.is_unused(blank) })
  }

  var jobs = List<Job>()
  for at, certificate in certificates {
    invariant register.issues.size == (old register).issues.size + jobs.size
    invariant are_the_next_unused(jobs, old register, order.first_blank)
    invariant register.stock == (old register).stock
    invariant every blank: Blank {
      register.is_unused(blank)
        == ((old register).is_unused(blank)
          and not (jobs.last() is some(last) and order.first_blank <= blank <= last.blank))
    }

    invariant every blank, _ in (old register).issues { register.issues.has(blank) }
    invariant every job in jobs {
      job.certificate < certificates.size
        and not (old register).is_used(job.blank)
        and register.good_blanks.get(certificates[job.certificate].record) == job.blank
    }

    // The jobs so far are for earlier certificates, so the next one keeps them in order.
    invariant every job in jobs { job.certificate < at }
    invariant every place in 1..jobs.size { jobs[place - 1].certificate < jobs[place].certificate }

    if register.good_blanks.has(certificate.record) { continue }

    // The first is never passed over: if it can't be used, the clerk has misread the stack.
    blank = if jobs.last() is some(last) {
      next_unused(register, last.blank) else fail Problem {
        message: "only {jobs.size} unused blanks are left from {order.first_blank}, so none was used",
      }
    } else {
      order.first_blank
    }

    register.issue(Issue {
      blank,
      record: certificate.record,
      fingerprint: certificate.fingerprint(),
      continued: certificate.continued_fields(),
      batch: order.batch,
      printer: order.printer,
      at: order.at,
    })

    jobs.push(Job { certificate: at, blank })
  }

  jobs
}
