// Goes forward through a wagon's reports, and keeps track of what they've said so far.
import ./agreement { Testimony }
import ./consent { has_happened }
import ./history { History }
import ./hours { Hour }
import ./report { Report }
import ./trail { Trail }

// The testimony and the trail both have the history's first `heard` reports.
pub type Walk {
  pub readonly history: read History,
  pub readonly heard: Size = 0,
  pub readonly testimony: Testimony,
  pub readonly trail: Trail,
}
  claim @heard <= @history.reports.size
  claim @testimony.sums_up(@history.reports, @history.reports[..@heard])

pub fn Walk.new(history: History) -> Walk {
  Walk { history, testimony: Testimony(), trail: Trail() }
}

// Hears each report of a handover that has happened when the hour begins. A walk never goes back.
pub fn Walk.move_to(edit self, hour: Hour) {
  proved require not @is_past(hour)

  claim @is_at(hour) and identical(@history, old @history)

  while @heard < @history.reports.size and @history.reports[@heard].first_hour() <= hour {
    invariant @heard <= @history.reports.size and not @is_past(hour)
    invariant @testimony.sums_up(@history.reports, @history.reports[..@heard])

    @testimony.hear(@history, @history.reports[@heard])
    @heard += 1
    @trail.catch_up(@history, @testimony, @heard)
  }
}

// Returns the reports that are still to be heard.
pub fn Walk.later(self) -> [Report] { @history.reports[@heard..] }

// Returns the hour at which the next report takes effect, or the limit if that comes first.
pub fn Walk.next_change(self, limit: Hour) -> Int {
  next = @later().first() else return limit
  min(next.first_hour(), limit)
}

// ## Proofs

// It has heard just the reports of what has happened when the hour begins.
pub spec fn Walk.is_at(self, hour: Int) -> Bool {
  every i, report in @history.reports { has_happened(report, hour) == (i < @heard) }
}

// It has heard a report of something that's yet to happen when the hour begins.
pub spec fn Walk.is_past(self, hour: Int) -> Bool {
  any i in 0..@heard { not has_happened(@history.reports[i], hour) }
}
