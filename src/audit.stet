// What's true of the stored data after every request. This is only for proofs.
import ./accounts
import ./consent
import ./custody { Span }
import ./geography { Atlas }
import ./hours { Hour }
import ./liability { are_placed_alike, are_same_reports }
import ./names { Party, Reference, Wagon }
import ./payment { Evidence, is_all_fair }
import ./proposal { Proposal }
import ./report { Report }
import ./state { Filings, Spans, State, Wagons }

pub spec fn is_valid(state: State) -> Bool {
  is_sound(state) and every wagon: Wagon { is_up_to_date(state, wagon) }
}

// This much also holds partway through a request, while some timelines wait to be refreshed.
pub spec fn is_sound(state: State) -> Bool {
  are_filings_sound(state.filings, state.places)
    and accounts.is_balanced(state)
    and every wagon: Wagon { is_orderly(state.spans, wagon) }
}

pub proof fn new_state_is_valid() { claim is_valid(State {}) }

// ## Filings

// Each filing is under its author's name, and a report's place is registered.
pub spec fn are_filings_sound(filings: Filings, places: Atlas) -> Bool {
  every key: (Party, Reference) {
    if filings.row(key)?.content is some(:report(_, report)) {
      consent.author_of(report) == key.0 and places.row(report.place) is not none
    } else if filings.row(key)?.content is some(:proposal(_, proposal)) {
      proposal.stance.author == key.0
    }
  }
}

pub spec fn is_on_file(filings: Filings, wagon: Wagon, report: Report) -> Bool {
  any key: (Party, Reference) {
    filings.row(key) is some(filing) and filing.content == :report(wagon, report)
  }
}

pub spec fn differ_only_under(party: Party, a: Filings, b: Filings) -> Bool {
  every key: (Party, Reference) { key.0 == party or a.row(key) == b.row(key) }
}

// This reads the whole table, and not the index that the code uses.
pub spec fn reports_on(filings: Filings, wagon: Wagon) -> [Report] {
  opaque

  claim every report: Report { result.has(report) == is_on_file(filings, wagon, report) }

  filings.entries().filter_map(((_, filing)) => {
    if filing.content is :report(about, report) and about == wagon { report } else { none }
  })
}

pub spec fn is_proposed(filings: Filings, wagon: Wagon, proposal: Proposal) -> Bool {
  any key: (Party, Reference) {
    filings.row(key) is some(filing) and filing.content == :proposal(wagon, proposal)
  }
}

pub spec fn proposals_on(filings: Filings, wagon: Wagon) -> [Proposal] {
  opaque

  claim every proposal: Proposal {
    result.has(proposal) == is_proposed(filings, wagon, proposal)
  }

  filings.entries().filter_map(((_, filing)) => {
    if filing.content is :proposal(about, proposal) and about == wagon { proposal } else { none }
  })
}

pub spec fn evidence_on(filings: Filings, wagon: Wagon) -> Evidence {
  Evidence { reports: reports_on(filings, wagon), proposals: proposals_on(filings, wagon) }
}

// ## Timelines

// Each span is stored under the hour that it ends, and no two overlap.
pub spec fn is_orderly(spans: Spans, wagon: Wagon) -> Bool {
  opaque

  every end: Hour {
    if spans.row((wagon, end)) is some(span) {
      span.period.end == end and every other: Hour {
        if span.period.start < other < end { spans.row((wagon, other)) is none }
      }
    }
  }
}

pub spec fn is_up_to_date(state: State, wagon: Wagon) -> Bool {
  covers_leases(state.spans, state.wagons, wagon)
    and follows_evidence(state.spans, evidence_on(state.filings, wagon), state.places, wagon)
}

// The spans have every leased hour, and no other.
pub spec fn covers_leases(spans: Spans, wagons: Wagons, wagon: Wagon) -> Bool {
  opaque

  every hour: Int {
    is_covered(spans, wagon, hour) == is_leased(wagons, wagon, hour)
  }
}

pub spec fn is_covered(spans: Spans, wagon: Wagon, hour: Int) -> Bool {
  any end: Hour {
    spans.row((wagon, end)) is some(span) and span.period.has(hour)
  }
}

pub spec fn is_leased(wagons: Wagons, wagon: Wagon, hour: Int) -> Bool {
  wagons.row(wagon) is some(leases) and any lease in leases.periods { lease.has(hour) }
}

// Each hour goes to the railway that has to pay for it, or is disputed if none does.
pub spec fn follows_evidence(spans: Spans, evidence: Evidence, atlas: Atlas, wagon: Wagon) -> Bool {
  opaque

  every end: Hour {
    if spans.row((wagon, end)) is some(span) { is_all_fair(evidence, atlas, span) }
  }
}

pub spec fn is_stored(spans: Spans, wagon: Wagon, span: Span) -> Bool {
  spans.row((wagon, span.period.end)) == span
}

// The list has just the wagon's stored spans.
pub spec fn lists_timeline(listed: [Span], spans: Spans, wagon: Wagon) -> Bool {
  (every span in listed { is_stored(spans, wagon, span) }) and every end: Hour {
    if spans.row((wagon, end)) is some(span) { span.period.end == end and listed.has(span) }
  }
}

pub spec fn timeline_of(spans: Spans, wagon: Wagon) -> [Span] {
  opaque

  claim every span: Span { result.has(span) == is_stored(spans, wagon, span) }

  spans.entries().map(((_, span)) => span).filter(span => is_stored(spans, wagon, span))
}

pub spec fn has_same_timeline(a: Spans, b: Spans, wagon: Wagon) -> Bool {
  every end: Hour { a.row((wagon, end)) == b.row((wagon, end)) }
}

// ## Lemmas

// Nothing that the wagon's timeline depends on has changed, and nor has the timeline.
pub spec fn is_untouched(a: State, b: State, wagon: Wagon) -> Bool {
  has_same_timeline(a.spans, b.spans, wagon)
    and identical(a.wagons.row(wagon), b.wagons.row(wagon))
    and (every proposal: Proposal {
      is_proposed(a.filings, wagon, proposal) == is_proposed(b.filings, wagon, proposal)
    })
    and every report: Report {
      is_on_file(a.filings, wagon, report) == is_on_file(b.filings, wagon, report)
        and if is_on_file(a.filings, wagon, report) {
          identical(a.places.row(report.place), b.places.row(report.place))
        }
    }
}

pub proof fn untouched_stay_up_to_date(a: State, b: State) {
  claim every wagon: Wagon {
    if is_up_to_date(a, wagon) and is_untouched(a, b, wagon) { is_up_to_date(b, wagon) }
  } by {
    (was, now) = (evidence_on(a.filings, wagon), evidence_on(b.filings, wagon))
    prove every end: Hour {
      if a.spans.row((wagon, end)) is some(span) { is_all_fair(now, b.places, span) }
    } by {
      if a.spans.row((wagon, end)) is some(stored) {
        payment.stays_fair(was, now, a.places, b.places, stored)
      }
    }
  }
}
