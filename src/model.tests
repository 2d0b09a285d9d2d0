// Compares timelines with a slow model, which follows README.md's words for one hour at a time and
// shares no logic with the real code.
import ./hours { Period }
import ./names { Party, Place }
import ./report { History, Report }
import ./samples
import ./timeline

type Name = lessor | db | sbb | fs
type Town = basel | hamburg
type HalfHour = Int where 0 <= it <= 70
type Skew = Int where -6 <= it <= 6
type Sides = both | both_exactly | only_giver | only_receiver

data Event { from: Name, to: Name, town: Town, at: HalfHour, skew: Skew, sides: Sides }

// The times here are in half hours.
data Word { by: Name, from: Name, to: Name, town: Town, at: Int }

fn words_about(event: Event) -> List<Word> {
  Event { from, to, town, at, skew, sides } = event
  if from == to { return [] }
  giving = Word { by: from, from, to, town, at }
  match sides {
    :both => [giving, Word { ..giving, by: to, at: at + skew }]
    :both_exactly => [giving, Word { ..giving, by: to }]
    :only_giver => [giving]
    :only_receiver => [Word { ..giving, by: to }]
  }
}

fn is_alike(a: Word, b: Word) -> Bool {
  (a.from, a.to, a.town) == (b.from, b.to, b.town) and (a.at - b.at).abs() <= 48
}

fn order(word: Word) -> (Int, Bool) { (word.at, word.by == word.from) }

fn model_holder(unsorted: [Word], hour: Int) -> Name? {
  words = Set.of(unsorted).keys().sorted_by(word => order(word))
  past = words.filter(word => word.at <= 2 * hour)
  latest =
    past.filter(word => past.all(other => other.by != word.by or order(other) <= order(word)))
  later = words.filter(word => word.at > 2 * hour)
  receipts = latest.filter(word => {
    word.by == word.to
      and word.by != :lessor
      and is_accepted(word, latest)
      and joins_up(word, later)
  })

  expect receipts.size <= 1
  receipts.first().map(receipt => receipt.by)
}

fn is_accepted(receipt: Word, latest: [Word]) -> Bool {
  giving = latest.first_where(word => word.by == receipt.from) else return false
  at = min(giving.at, receipt.at)
  others = latest.filter(word => word != giving and word != receipt)
  is_alike(giving, receipt)
    and others.all(word => word.by != giving.by and word.by != receipt.by)
    and others.all(word => if word.by == word.to { word.at < at - 4 } else { word.at <= at + 4 })
}

fn joins_up(receipt: Word, later: [Word]) -> Bool {
  news = later.filter(word => not is_alike(word, receipt))
  elsewhere = news.filter(word => word.from != receipt.by)
  next = news.first_where(word => word.by == receipt.by) else return elsewhere.is_empty()
  tied = news.filter(word => word.by == next.by and order(word) == order(next))
  stays_in_town = tied.all(word => word.town == receipt.town)
  next.from == receipt.by
    and elsewhere.all(word => word.at >= next.at - 4)
    and (stays_in_town or next.at - receipt.at >= 9)  // The towns are 4.3 hours apart.
}

fn real_report(word: Word) -> Report {
  Report {
    side: if word.by == word.from { :gave } else { :received },
    giver: Party(word.from.name),
    receiver: Party(word.to.name),
    place: Place(word.town.name),
    time: Moment.epoch() + 30m * word.at,
  }
}

fn expect_same_as_model(events: [Event]) {
  words = events.flat_map(event => words_about(event))
  history = History(words.map(word => real_report(word)))
  var holders = List<Party?>()
  for span in timeline.build(history, samples.atlas(), Period { start: 0, end: 40 }) {
    expect span.period.start == holders.size
    holders.grow_to(span.period.end, if span.custody is :held(railway) { railway } else { none })
  }

  expect holders
    == List.filled_by(40, hour => model_holder(words, hour).map(name => Party(name.name)))
}

test "a timeline matches the model, whatever is reported" (events: List<Event>) {
  expect_same_as_model(events)
}

// Here each handover starts from the last one's receiver, so that many more hours are agreed.
test "a timeline matches the model, for reports of a real journey" (events: List<Event>) {
  times = events.map(event => event.at).sorted()
  var journey = List<Event>(), holder = Name.lessor
  for index, event in events {
    journey.push(Event { ..event, from: holder, at: times[index] })
    holder = event.to
  }

  expect_same_as_model(journey)
}
