// Builds a wagon's timeline from its reports.
import ./custody { are_apart, are_in_order, has_hour, Span }
import ./geography { Atlas }
import ./history { History }
import ./hours { Hour, Period }
import ./liability { is_right, owes }
import ./names { Party }
import ./report { Report }
import ./verdict
import ./walk { Walk }

// Each hour goes by what had been reported to have happened when it began. The first lease starts
// with the extent, and any others at `later_starts`, which are in order.
pub fn build(
  history: History,
  atlas: Atlas,
  extent: Period,
  later_starts: [Hour] = [],
) -> List<Span> {
  // **Every hour once.** Each hour of the extent is in exactly one span, and no other hour is in
  // any.
  claim every hour: Int {
    times_covered(result, hour) == if extent.has(hour) { 1 } else { 0 }
  }

  claim are_apart(result) and every hour: Int { has_hour(result, hour) == extent.has(hour) }
  claim every span in result {
    extent.start <= span.period.start and span.period.end <= extent.end
  }

  // **Two words, and no dispute without cause.** An hour is held by a railway if, and only if, it
  // owes for it. That takes its own word, and that of whoever gave it the wagon.
  claim every span in result { is_all_right(history.reports, atlas, span) }

  spec reports = history.reports
  var spans = List<Span>(), start: Hour = extent.start, walk = Walk(history)
  while start < extent.end {
    invariant extent.start <= start <= extent.end
    invariant if spans.last() is some(last) { last.period.end == start }
    invariant every hour: Int {
      times_covered(spans, hour) == if extent.start <= hour < start { 1 } else { 0 }
    }

    invariant are_in_order(spans)
    invariant every span in spans {
      extent.start <= span.period.start and span.period.end <= start
    }

    invariant every span in spans { is_all_right(reports, atlas, span) }
    invariant identical(walk.history, history) and not walk.is_past(start)

    walk.move_to(start)
    var end = walk.next_change(extent.end)
    begun = later_starts.partition_point(hour => hour <= start)
    lease_start = later_starts[..begun].last() else extent.start
    custody = verdict.judge(walk, atlas, lease_start)

    // Only returned hours depend on their lease, so no others are judged again for the next one.
    if custody is :disputed(:returned, _) and later_starts.get(begun) is some(next_start) {
      end = min(end, next_start)
    }

    span = Span { period: Period { start, end }, custody }
    prove every hour in start..end { is_right(reports, atlas, hour, span.custody) } by {
      prove every railway: Party {
        (span.custody == :held(railway)) == owes(reports, atlas, hour, railway)
      } by {
        verdict.holder_is_who_owes(walk, atlas, hour, railway)
      }
    }

    append(edit spans, span)
    start = end
  }

  spans
}

pub fn append(edit spans: List<Span>, take span: Span) {
  require if spans.last() is some(last) { last.period.end == span.period.start }

  claim spans.last()?.period.end == span.period.end
  claim every hour: Int {
    times_covered(spans, hour)
      == times_covered(old spans, hour) + if span.period.has(hour) { 1 } else { 0 }
  }

  if edit spans.last() is some(last) and last.custody == span.custody {
    last.period.end = span.period.end
  } else {
    spans.push(span)
  }
}

// ## Proofs

spec fn times_covered(spans: [Span], hour: Int) -> Int {
  spans.count(span => span.period.has(hour))
}

pub spec fn is_all_right(reports: [Report], atlas: Atlas, span: Span) -> Bool {
  every hour in span.period.start..span.period.end { is_right(reports, atlas, hour, span.custody) }
}
