// What's true of the stored data after every request. This is only for proofs.
import ./consent
import ./custody { Span }
import ./geography { Atlas }
import ./hours { Hour }
import ./names { Party, Reference, Wagon }
import ./report { Report }
import ./state { Filings, Spans, State, Wagons }
import ./timeline { is_all_right }

pub spec fn is_valid(state: State) -> Bool {
  are_filings_sound(state) and every wagon: Wagon {
    is_orderly(state.spans, wagon) and is_up_to_date(state, wagon)
  }
}

pub proof fn new_state_is_valid() { claim is_valid(State {}) }

// ## Reports

// Each report is filed under its author's name, and its place is registered.
pub spec fn are_filings_sound(state: State) -> Bool {
  every key: (Party, Reference) {
    if state.filings.row(key)?.content is some(:report(_, report)) {
      consent.author_of(report) == key.0 and state.places.row(report.place) is not none
    }
  }
}

pub spec fn is_on_file(filings: Filings, wagon: Wagon, report: Report) -> Bool {
  any key: (Party, Reference) {
    filings.row(key) is some(filing) and filing.content == :report(wagon, report)
  }
}

// This reads the whole table, and not the index that the code uses.
pub spec fn reports_on(filings: Filings, wagon: Wagon) -> [Report] {
  opaque

  claim every report: Report { result.has(report) == is_on_file(filings, wagon, report) }

  filings.entries().filter_map(((_, filing)) => {
    if filing.content is :report(about, report) and about == wagon { report } else { none }
  })
}

// ## Timelines

// Each span is stored under the hour that it ends, and no two overlap.
pub spec fn is_orderly(spans: Spans, wagon: Wagon) -> Bool {
  every end: Hour {
    if spans.row((wagon, end)) is some(span) {
      span.period.end == end and every other: Hour {
        if span.period.start < other < end { spans.row((wagon, other)) is none }
      }
    }
  }
}

pub spec fn is_up_to_date(state: State, wagon: Wagon) -> Bool {
  covers_leases(state.spans, state.wagons, wagon)
    and follows_reports(state.spans, reports_on(state.filings, wagon), state.places, wagon)
}

// The spans have every leased hour, and no other.
pub spec fn covers_leases(spans: Spans, wagons: Wagons, wagon: Wagon) -> Bool {
  every hour: Int {
    is_covered(spans, wagon, hour) == is_leased(wagons, wagon, hour)
  }
}

pub spec fn is_covered(spans: Spans, wagon: Wagon, hour: Int) -> Bool {
  any end: Hour {
    spans.row((wagon, end)) is some(span) and span.period.has(hour)
  }
}

pub spec fn is_leased(wagons: Wagons, wagon: Wagon, hour: Int) -> Bool {
  wagons.row(wagon) is some(leases) and any lease in leases.periods { lease.has(hour) }
}

// Each hour is held by the railway that owes for it, or is disputed if none does.
pub spec fn follows_reports(spans: Spans, reports: [Report], atlas: Atlas, wagon: Wagon) -> Bool {
  every end: Hour {
    if spans.row((wagon, end)) is some(span) { is_all_right(reports, atlas, span) }
  }
}

pub spec fn is_stored(spans: Spans, wagon: Wagon, span: Span) -> Bool {
  spans.row((wagon, span.period.end)) == span
}

// The list has just the wagon's stored spans.
pub spec fn lists_timeline(listed: [Span], spans: Spans, wagon: Wagon) -> Bool {
  (every span in listed { is_stored(spans, wagon, span) }) and every end: Hour {
    if spans.row((wagon, end)) is some(span) { span.period.end == end and listed.has(span) }
  }
}

pub spec fn has_same_timeline(a: Spans, b: Spans, wagon: Wagon) -> Bool {
  every end: Hour { a.row((wagon, end)) == b.row((wagon, end)) }
}
