// Compares timelines with a slow model, which follows README.md's words for one hour at a time and
// shares no logic with the real code. It never picks one of several words, so no name breaks a tie.
import ./custody { Custody, Reason, Span }
import ./history { History }
import ./hours { Period }
import ./leases { Leases }
import ./names { Party, Place }
import ./reconcile
import ./report { Report }
import ./samples
import ./timeline

type Name = lessor | db | sbb | fs
type Town = basel | hamburg
type HalfHour = Int where 0 <= it <= 70
type Skew = Int where -6 <= it <= 6
type Sides = both | both_exactly | only_giver | only_receiver

data Event { from: Name, to: Name, town: Town, at: HalfHour, skew: Skew, sides: Sides }

// The times here are in half hours. `came_first` is set by `as_judged`.
data Word { by: Name, from: Name, to: Name, town: Town, at: Int, came_first: Bool = false }

fn words_about(event: Event) -> List<Word> {
  Event { from, to, town, at, skew, sides } = event
  if from == to { return [] }
  giving = Word { by: from, from, to, town, at }
  match sides {
    :both => [giving, Word { ..giving, by: to, at: at + skew }]
    :both_exactly => [giving, Word { ..giving, by: to }]
    :only_giver => [giving]
    :only_receiver => [Word { ..giving, by: to }]
  }
}

fn is_alike(a: Word, b: Word) -> Bool {
  (a.from, a.to, a.town) == (b.from, b.to, b.town) and (a.at - b.at).abs() <= 48
}

type Order = (Int, Bool, Bool)

fn order(word: Word) -> Order { (word.at, not word.came_first, word.by == word.from) }

fn is_receipt(word: Word) -> Bool { word.by == word.to }

// Drops exact copies, and marks each return that came before a delivery at the same moment.
fn as_judged(words: [Word]) -> List<Word> {
  var judged = List<Word>()
  for word in Set.of(words).keys().sorted_by(word => word.at) {
    before = newest(judged.filter(other => other.by == word.by and other.at < word.at))
    came_first = word.by == word.from
      and word.to == :lessor
      and words.any(it => (it.by, it.from, it.to, it.at) == (word.by, :lessor, word.by, word.at))
      and before.any(other => is_receipt(other))
    judged.push(Word { ..word, came_first })
  }

  judged
}

fn is_like(a: Word, b: Word) -> Bool {
  (a.by, a.from, a.to, a.town) == (b.by, b.from, b.to, b.town)
}

fn are_one_trip(words: [Word], a: Word, b: Word) -> Bool {
  (first, last) = (min(order(a), order(b)), max(order(a), order(b)))
  turns = words.filter(word => word.by == a.by and is_receipt(word) != is_receipt(a))
  not turns.any(word => first < order(word) < last)
}

// Whether the answer confirms the word's trip, among its author's with the same parties and town.
fn confirms(words: [Word], answer: Word, word: Word) -> Bool {
  like = words.filter(it => is_like(it, word))
  nearest = like.min_by(it => ((it.at - answer.at).abs(), it.at))
  like.any(
    it => (it == nearest or (it.at - answer.at).abs() <= 4) and are_one_trip(words, it, word)
  )
}

fn are_sides(words: [Word], a: Word, b: Word) -> Bool {
  a.by != b.by and is_alike(a, b) and confirms(words, a, b) and confirms(words, b, a)
}

// Each party's latest word, or words if they tie.
fn last_words(words: [Word]) -> List<Word> {
  words.filter(word => words.all(other => other.by != word.by or order(other) <= order(word)))
}

fn earliest(words: [Word]) -> List<Word> {
  words.filter(word => words.all(other => order(word) <= order(other)))
}

fn newest(words: [Word]) -> List<Word> {
  words.filter(word => words.all(other => order(other) <= order(word)))
}

// The words of the parties that have only one.
fn unambiguous(latest: [Word]) -> List<Word> {
  latest.filter(word => latest.count(other => other.by == word.by) == 1)
}

// The handovers, as a giving and a receipt, that are both sides' last word.
fn confirmed(words: [Word], latest: [Word]) -> List<(Word, Word)> {
  clear = unambiguous(latest)
  clear.filter(word => is_receipt(word)).filter_map(receipt => {
    (try clear.first_where(word => are_sides(words, word, receipt)), receipt)
  })
}

fn contradicts(word: Word, handover: (Word, Word)) -> Bool {
  (giving, receipt) = handover
  if word.by == giving.by or word.by == receipt.by { return word != giving and word != receipt }
  at = min(giving.at, receipt.at)
  if is_receipt(word) { word.at >= at - 4 } else { word.at > at + 4 }
}

fn disputed(reason: Reason, names: [Name]) -> Custody {
  :disputed(reason, Set.of(names).map(name => Party(name.name)).sorted())
}

fn model_custody(words: [Word], links: Links, hour: Int, lease_start: Int) -> Custody {
  past = words.filter(word => word.at <= 2 * hour)
  later = words.filter(word => word.at > 2 * hour)
  if past.is_empty() { return disputed(:unreported, [:lessor]) }

  latest = last_words(past)
  accepted = confirmed(words, latest).filter(it => not latest.any(word => contradicts(word, it)))
  expect accepted.size <= 1
  (giving, receipt) = accepted.first() else {
    known = links.by_hour(hour)
    names = involved(words, latest, known.last_confirmed())
    return disputed(reason(words, known, latest, later), names)
  }

  if receipt.by != :lessor { return stay(receipt, later) }
  if 2 * lease_start >= giving.at { return disputed(:returned, [:lessor]) }
  disputed(:returned, [giving.by, :lessor])
}

fn stay(receipt: Word, later: [Word]) -> Custody {
  holder = receipt.by
  news = later.filter(word => not is_alike(word, receipt))
  departures = earliest(news.filter(word => word.by == holder)).filter(word => word.from == holder)
  elsewhere = earliest(news.filter(word => word.from != holder))
  if elsewhere.any(word => not departures.any(departure => departure.at <= word.at + 4)) {
    return disputed(:missing_link, elsewhere.map(word => word.from) + [holder])
  }

  // The towns are 4.3 hours apart.
  too_far = departures.filter(word => word.town != receipt.town and word.at - receipt.at < 9)
  if too_far.is_empty() { return :held(Party(holder.name)) }
  disputed(:impossible_journey, too_far.map(word => word.to) + [receipt.from, holder])
}

fn reason(words: [Word], links: Links, latest: [Word], later: [Word]) -> Reason {
  clear = unambiguous(latest)
  left_behind =
    clear.filter(word => links.accounts_for(words, word) and not is_answered(words, [word], clear))
  last = newest(latest.filter(word => not left_behind.has(word))).filter(word => clear.has(word))
  if is_answered(words, last, clear) { return :conflict }
  if is_answered(words, last, later) { return :times_differ }
  is_elsewhere = last.any(word => {
    answers = clear.filter(answer => answer.town != word.town)
    is_answered(in_one_town(words), in_one_town([word]), in_one_town(answers))
  })

  if is_elsewhere { :places_differ } else { :unconfirmed }
}

fn in_one_town(words: [Word]) -> List<Word> { words.map(word => Word { ..word, town: :basel }) }

fn is_answered(words: [Word], last: [Word], answers: [Word]) -> Bool {
  last.any(word => answers.any(answer => are_sides(words, answer, word)))
}

// A handover that both sides reported. It's known once the word at `done` is, and counts from
// `since`.
data Link { giving: Word, receipt: Word, done: Order, since: Order }

// The links that come of pairing words off in order, and those that were both sides' last word.
data Links { paired: List<Link>, standing: List<Link> }

fn links_in(words: [Word]) -> Links {
  var links = Links { paired: [], standing: [] }, free = List<Word>()
  for word in words.sorted_by(word => order(word)) {
    if words.count(other => other.by == word.by and order(other) == order(word)) > 1 { continue }
    done = order(word)
    if free.find_where(other => are_sides(words, other, word)) is some(index) {
      first = free.remove(index)
      (giving, receipt) = if is_receipt(word) { (first, word) } else { (word, first) }
      links.paired.push(Link { giving, receipt, done, since: order(first) })
    } else {
      free.push(word)
    }

    for (giving, receipt) in confirmed(words, last_words(words.filter(it => order(it) <= done))) {
      if word != giving and word != receipt { continue }
      links.standing.push(Link { giving, receipt, done, since: done })
    }
  }

  links
}

fn Links.by_hour(self, hour: Int) -> Links {
  Links {
    paired: @paired.filter(link => link.done.0 <= 2 * hour),
    standing: @standing.filter(link => link.done.0 <= 2 * hour),
  }
}

// The party's last link by its own order, with any later repeats that both sides stood by.
fn Links.last_of(self, name: Name) -> Link {
  last = @paired
      .filter(link => link.giving.by == name or link.receipt.by == name)
      .max_by(link => order(if link.giving.by == name { link.giving } else { link.receipt }))
    else panic("a party with a link has one that's paired")
  repeat = @standing.last_where(it => it.done >= last.done and is_like(it.giving, last.giving))
  if last.receipt.by == name and repeat is some(link) { link } else { last }
}

fn Links.accounts_for(self, words: [Word], word: Word) -> Bool {
  sides = @paired.flat_map(link => [link.giving, link.receipt])
  own = sides.filter(it => it.by == word.by).max_by(it => order(it)) else return false
  is_like(own, word) and word.at <= own.at + 4 and are_one_trip(words, own, word)
}

// Goes on from the most recent links to those that the wagon never left, or keeps coming back to.
fn Links.last_confirmed(self) -> List<Link> {
  all = @paired + @standing
  all.filter(link => all.all(other => other.since <= link.since)).flat_map(link => {
    var walk: List<Link> = [link]
    for _ in 0..2 * Name.all.size { walk.push(@last_of(walk[walk.size - 1].receipt.by)) }
    walk.last_items(Name.all.size)
  })
}

fn involved(words: [Word], latest: [Word], handovers: [Link]) -> List<Name> {
  open = latest.filter(
    word => handovers.is_empty() or handovers.any(it => {
      is_its_own = unambiguous(latest).has(word)
        and (are_sides(words, word, it.giving) or are_sides(words, word, it.receipt))
      not is_its_own and contradicts(word, (it.giving, it.receipt))
    })
  )

  handovers.map(it => it.receipt.by) + open.map(word => word.from) + open.map(word => word.to)
}

fn real_report(word: Word) -> Report {
  Report {
    side: if word.by == word.from { :gave } else { :received },
    giver: Party(word.from.name),
    receiver: Party(word.to.name),
    place: Place(word.town.name),
    time: Moment.epoch() + 30m * word.at,
  }
}

fn real_custody(words: [Word]) -> List<Custody> {
  history = History(words.map(word => real_report(word)))
  var hourly = List<Custody>()
  for span in timeline.build(history, samples.atlas(), Period { start: 0, end: 40 }) {
    expect span.period.start == hourly.size
    hourly.grow_to(span.period.end, span.custody)
  }

  expect hourly.size == 40
  hourly
}

fn expect_same_as_model(events: [Event]) {
  words = events.flat_map(event => words_about(event))
  judged = as_judged(words)
  links = links_in(judged)
  for hour, custody in real_custody(words) {
    expect (hour, custody) == (hour, model_custody(judged, links, hour, lease_start: 0))

    // No railway is alone in a dispute, so an offer from each party is always enough to settle one.
    if custody is :disputed(_, [only]) { expect only == "lessor" }
  }
}

test "a timeline matches the model, whatever is reported" (events: List<Event>) {
  expect_same_as_model(events)
}

// Here each handover starts from the last one's receiver, so that many more hours are agreed.
fn as_journey(events: [Event]) -> List<Event> {
  times = events.map(event => event.at).sorted()
  var journey = List<Event>(), holder = Name.lessor
  for index, event in events {
    journey.push(Event { ..event, from: holder, at: times[index] })
    holder = event.to
  }

  journey
}

test "a timeline matches the model, for reports of a real journey" (events: List<Event>) {
  expect_same_as_model(as_journey(events))
}

// Here there are only four moments, so that many reports tie.
test "a timeline matches the model, for reports of the same moments" (events: List<Event>) {
  expect_same_as_model(events.map(it => Event { ..it, at: it.at % 4 * 4, skew: it.skew / 4 * 4 }))
}

// Here two railways pass the wagon back and forth, so that there are many trips to tell apart.
fn as_shuttle(events: [Event]) -> List<Event> {
  as_journey(events.map(it => Event { ..it, to: if Int(it.to) % 2 == 0 { :db } else { :sbb } }))
}

test "a timeline matches the model, for reports of a shuttle" (events: List<Event>) {
  expect_same_as_model(as_shuttle(events))
  expect_same_as_model(as_shuttle(events).map(it => Event { ..it, town: :basel }))
}

// Here all the handovers are within 4 hours, and there are few enough for many runs.
test "a timeline matches the model, for quick handovers" (events: [Event; 7]) {
  quick = events.map(it => Event { ..it, town: :basel, at: it.at % 8 })
  for reported in [quick, as_journey(quick), as_shuttle(quick)] { expect_same_as_model(reported) }
}

// Here each return is followed at once by a delivery to the same railway.
fn with_renewals(events: [Event]) -> List<Event> {
  events.flat_map(it => {
    if it.at % 2 == 0 { return [it] }
    [Event { ..it, to: :lessor }, Event { ..it, from: :lessor, to: it.from }]
  })
}

test "a timeline matches the model, for renewals among other reports" (events: List<Event>) {
  renewed = with_renewals(as_journey(events))
  expect_same_as_model(renewed)
  expect_same_as_model(renewed.map(it => Event { ..it, at: it.at / 16, skew: it.skew / 4 }))
}

// The model could share a mistake about who the parties are, so this doesn't use it.
test "a railway that loses an hour by another's word is a party to the dispute" (
  events: List<Event>,
  tricks: List<Event>,
  cheat: Name,
  takes_back: Bool,
) {
  honest = as_journey(events).flat_map(event => words_about(event))
  kept = honest.filter(word => not (takes_back and word.by == cheat))
  added = tricks.flat_map(event => words_about(event)).filter(word => word.by == cheat)
  after = real_custody(kept + added)
  for hour, custody in real_custody(honest) {
    if custody is :held(railway) and railway != Party(cheat.name) and after[hour] != custody {
      expect after[hour] is :disputed(_, parties) and parties.has(railway)
    }
  }
}

// ## Several leases

type Pause = Int where 0 <= it <= 2
type Length = Int where 1 <= it <= 9

// A lease, which starts this many hours after the one before it ends.
data Term { pause: Pause, length: Length }

fn leases_for(terms: [Term]) -> Leases {
  var leases = Leases(), end = 0
  for term in terms {
    start = end + term.pause
    end = start + term.length
    leases.set(Period { start, end })
  }

  leases
}

fn model_spans(words: [Word], links: Links, lease: Period) -> List<Span> {
  hourly = List
    .filled_by(lease.length(), i => lease.start + i)
    .map(hour => (hour, model_custody(words, links, hour, lease.start)))
  hourly.chunks_by(it => it.1).map(run => {
    (start, custody) = run[0]
    Span { period: Period { start, end: start + run.size }, custody }
  })
}

fn expect_stored_as_model(events: [Event], leases: Leases) {
  words = as_judged(events.flat_map(event => words_about(event)))
  var state = samples.state_with(leases, words.map(word => real_report(word)))
  reconcile.refresh(edit state, "w1", Moment.epoch())
  links = links_in(words)
  expect state.timeline("w1") == leases.periods.flat_map(lease => model_spans(words, links, lease))
}

test "a stored timeline matches the model, wherever leases start around the returns" (
  events: List<Event>,
  terms: [Term; 8],
) {
  set_time_limit(240s)
  var with_returns = copy events
  for index in 1..events.size by 2 { with_returns[index].to = :lessor }
  for reported in [events, with_returns, as_journey(with_returns)] {
    expect_stored_as_model(reported, leases_for(terms))
  }
}
