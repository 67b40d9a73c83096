// What register.json holds. Earlier versions' files have to stay readable, so saved/ has a copy of
// these types that each change is checked against.
import json { Json }
import ./ranges { Blank, Range }

pub data Issue {
  blank: Blank,
  record: Text,
  fingerprint: Text,
  continued: List<Text>?,  // The fields that its page says are continued. Older issues don't say.
  batch: Size,
  printer: Text,
  at: Moment,
}

pub data Spoil { blank: Blank, reason: Text, at: Moment }

pub data Withdrawal { range: Range, reason: Text, at: Moment }

// A blank that was found with another of its batch's pages on it, or with none. `was` is the record
// that it was down for, if any. Pages count from 1.
pub data Correction { blank: Blank, was: Text?, page: Size? }

// Staff have checked a batch's printed pile. The corrections go upward by blank.
pub data Confirmation { batch: Size, corrections: List<Correction>, at: Moment }

pub type Event =
  | received(Range)
  | issued(Issue)
  | spoiled(Spoil)
  | withdrawn(Withdrawal)
  | confirmed(Confirmation)

pub Event is Json { tag = :member("event") }
