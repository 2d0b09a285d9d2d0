// Who pays for a run of a wagon's hours.
import ./hours { Period }
import ./names { lessor, Party }

// Why hours are disputed.
pub type Reason =
  | unreported  // Nobody has reported anything yet.
  | unconfirmed  // Only one side has reported the latest handover.
  | times_differ  // One side says that the handover has happened, and the other that it was later.
  | places_differ  // The two sides name different places.
  | conflict  // Both sides agree, but a third party's report contradicts them.
  | missing_link  // The wagon next turned up with someone that its holder never gave it to.
  | impossible_journey  // The holder couldn't have got the wagon to its next handover in time.
  | returned  // The wagon is back with the leasing firm, though its lease is still running.
  | contested  // An offer or a ruling is at odds with who would otherwise pay.

pub type Custody =
  | held(Party)  // by the reports
  | disputed(reason: Reason, parties: List<Party>)
  | settled(Party)  // by an offer from each party to the dispute
  | ruled(Party)    // by the leasing firm

pub data Span { period: Period, custody: Custody }

// The parties are sorted, so that equal disputes compare equal.
pub fn dispute(reason: Reason, parties: [Party]) -> Custody {
  var sorted = parties.sorted()
  sorted.dedup()
  :disputed(reason, sorted)
}

// Returns none if the hours are disputed.
pub fn Custody.payer(self) -> read Party? {
  match self {
    :held(railway) | :settled(railway) | :ruled(railway) => railway
    :disputed(_, _) => none
  }
}

// All of a wagon's hours concern the leasing firm.
pub fn Custody.concerns(self, party: Party) -> Bool {
  party == lessor or match self {
    :held(railway) | :settled(railway) | :ruled(railway) => railway == party
    :disputed(_, parties) => parties.has(party)
  }
}

// Returns the part of the span that's inside the period.
pub fn Span.within(self, period: Period) -> Span? {
  Span { period: try @period.overlap(period), custody: @custody }
}

pub spec fn has_hour(spans: [Span], hour: Int) -> Bool {
  any span in spans { span.period.has(hour) }
}

// No two different spans overlap.
pub spec fn are_apart(spans: [Span]) -> Bool {
  every a in spans {
    every b in spans {
      a == b or a.period.end <= b.period.start or b.period.end <= a.period.start
    }
  }
}

// Each span ends by the time that any later one starts.
pub spec fn are_in_order(spans: [Span]) -> Bool {
  every j in 0..spans.size {
    every i in 0..j { spans[i].period.end <= spans[j].period.start }
  }
}
