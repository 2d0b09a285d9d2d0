// Builds a lease's timeline from its wagon's reports.
import ./agreement { Testimony }
import ./custody { Span }
import ./geography { Atlas }
import ./hours { Hour, Period }
import ./report { History }
import ./verdict

// Each hour goes by what had been reported to have happened when it began.
pub fn build(history: History, atlas: Atlas, lease: Period) -> List<Span> {
  reports = history.reports
  var spans = List<Span>(), testimony = Testimony(), heard: Size = 0, start: Hour = lease.start
  while start < lease.end {
    while heard < reports.size and reports[heard].first_hour() <= start {
      testimony.hear(reports[heard])
      heard += 1
    }

    // Nothing changes until the next report takes effect.
    end = if heard < reports.size { min(reports[heard].first_hour(), lease.end) } else { lease.end }
    custody = verdict.judge(testimony, reports[heard..], atlas)
    append(edit spans, Span { period: Period { start, end }, custody })
    start = end
  }

  spans
}

fn append(edit spans: List<Span>, take span: Span) {
  if edit spans.last() is some(last) and last.custody == span.custody {
    last.period.end = span.period.end
  } else {
    spans.push(span)
  }
}
