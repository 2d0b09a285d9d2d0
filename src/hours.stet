// Whole hours, which are the unit that custody is counted in.
import time

const micros_per_hour = 3_600_000_000

// An hour in UTC, counted from the start of 1970. The last one ends the year 9999.
pub type Hour = Int where 0 <= it <= 70_389_528

// The hours from `start` up to `end`, not including `end`.
pub data Period { start: Hour, end: Hour } where start < end

pub type Month = time.YearMonth

pub fn start_of(hour: Hour) -> Moment { Moment.from_seconds(hour * 3_600) }

// Returns the first hour that starts at or after this moment.
pub fn first_from(moment: Moment) -> Int { moment.micros().ceil_div(micros_per_hour) }

// Returns none unless an hour starts at exactly this moment.
pub fn starting_at(moment: Moment) -> Hour? {
  if moment.micros() % micros_per_hour != 0 { return none }
  Hour.of(moment.micros() / micros_per_hour)
}

// All the hours that are over at this moment.
pub fn ended_by(now: Moment) -> Period { Period { start: 0, end: now.micros() / micros_per_hour } }

pub fn month_at(moment: Moment) -> Month { time.date(moment).year_month() }

pub fn of_month(month: Month) -> Period {
  require month.year >= 1970

  Period {
    start: month.first_day().day_number() * 24,
    end: (month.last_day().day_number() + 1) * 24,
  }
}

pub fn format(moment: Moment) -> Text { "{time.Timestamp.of(moment)}" }

pub fn Period.length(self) -> Int { @end - @start }

pub spec fn Period.has(self, hour: Int) -> Bool { @start <= hour < @end }

pub fn Period.overlap(self, other: Period) -> Period? {
  start = max(@start, other.start)
  end = min(@end, other.end)
  if start < end { Period { start, end } } else { none }
}

// Whether each of its hours is in one of the others.
pub fn Period.is_covered_by(self, others: [Period]) -> Bool {
  claim result == every hour in @start..@end { is_in_any(others, hour) }

  in_order = others.sorted_by(it => it.start)
  var reached = @start
  for at, other in in_order {
    invariant reached >= @start and every hour in @start..reached { is_in_any(others, hour) }
    invariant every i in 0..at { not in_order[i].has(reached) }

    if other.start <= reached { reached = max(reached, other.end) }
  }

  reached >= @end
}

spec fn is_in_any(periods: [Period], hour: Int) -> Bool {
  any period in periods { period.has(hour) }
}

expect time.parse("1970-01-02T03:00:00+01:00") is some(moment) and starting_at(moment) == 26
expect starting_at(start_of(26) + 1us) is none

// The proofs about statements take this function's word for which hours a month has.
test "a month runs from its own first midnight to the next month's" {
  (year, number) = (each(1970, 2027, 2028, 2100, 9998), each(1..=12))
  name = "{year}-{number.zero_pad(2)}"
  next = if number == 12 { "{year + 1}-01" } else { "{year}-{(number + 1).zero_pad(2)}" }
  period = of_month(time.YearMonth.parse(name) else panic("it's a valid month"))
  expect format(start_of(period.start)) == "{name}-01T00:00:00Z"
  expect format(start_of(period.end)) == "{next}-01T00:00:00Z"
}
