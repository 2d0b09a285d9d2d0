// Keeps plain books of what a run has asked for, and checks after each step that it got the right
// replies, and that the stored timelines are the ones that those books would give afresh.
import tasks
import ./custody { Span }
import ./geography { Position }
import ./history { History }
import ./hours { Period }
import ./leases { Leases }
import ./names { Party, Place, Reference }
import ./payer_model
import ./proposal { Kind, Proposal, Stance }
import ./report { Report, Side }
import ./runs { Bid, Car, Handover, Lease, Name, Pick, Site, Step }
import ./samples
import ./state { Filing }

data Books {
  leases: List<Lease> = runs.first_leases,
  reports: Map<(Name, Int), (Car, Report)> = Map(),
  proposals: Map<(Name, Int), (Car, Proposal)> = Map(),
  bids: Map<(Name, Int), (Bid, Int)> = Map(),  // the last one filed, and its revision
  chiasso: Site = :real,
}

// Returns the replies that the step has to get.
fn Books.enter(edit self, step: Step, revision: Int) -> List<Text> {
  match step {
    :gave(it) => return [@file(:gave, it.from, it)]
    :received(it) => return [@file(:received, it.to, it)]
    :both(it) => return [@file(:gave, it.from, it), @file(:received, it.to, it)]
    :offer(by, bid) => return [@propose(:offer, by, bid, revision)]
    :all_offer(bid) => return Name.all.map(by => @propose(:offer, by, bid, revision))
    :all_accept(from, bid) => {
      offered = @propose(:offer, from, bid, revision)
      return [offered] + Name.all.map(by => @accept(by, bid.pick(from, revision), revision))
    }
    :rule(bid) => return [@propose(:ruling, :lessor, bid, revision)]
    :withdraw(by, reference) => {
      @proposals.swap_remove((by, reference))
      @reports.swap_remove((by, reference))
      return ["OK filed"]
    }
    :lease(new) => {
      others = @leases.filter(it => (it.wagon, it.shift) != (new.wagon, new.shift))
      same_wagon = others.filter(it => it.wagon == new.wagon)
      if same_wagon.any(it => it.start() < new.end() and new.start() < it.end()) {
        return ["ERR overlap"]
      }

      @leases = others + [new]
    }
    :unlease(wagon, shift) => {
      index = @leases.find_where(it => it.wagon == wagon and it.shift == shift)
      _ = @leases.remove(index else return ["ERR unknown_lease"])
    }
    :move_chiasso(site) => @chiasso = site
    :close(_) => {}
  }

  ["OK"]
}

fn Books.file(edit self, side: Side, by: Name, it: Handover) -> Text {
  if it.from == it.to { return "ERR same_party" }
  report = Report {
    side,
    giver: Party(it.from.name),
    receiver: Party(it.to.name),
    place: Place(if it.is_far { "chiasso" } else { "basel" }),
    time: runs.moment(it.at),
  }

  @reports[(by, it.reference)] = (it.wagon, report)
  @proposals.swap_remove((by, it.reference))
  "OK filed"
}

fn Books.propose(edit self, kind: Kind, by: Name, bid: Bid, revision: Int) -> Text {
  if bid.railway == :lessor { return "ERR not_railway" }
  var known = @timeline(bid.wagon).filter(span => is_shown(span, by)).map(span => span.period)
  if @proposals.get((by, bid.reference)) is some((wagon, replaced)) and wagon == bid.wagon {
    known.push(replaced.period)
  }

  period = in_the_day(bid.start, bid.start + bid.length)
  for hour in period.start..period.end {
    if not known.any(it => it.start <= hour < it.end) { return "ERR unknown_hours" }
  }

  stance = Stance { kind, author: Party(by.name), railway: Party(bid.railway.name) }
  @proposals[(by, bid.reference)] = (bid.wagon, Proposal { stance, period })
  @bids[(by, bid.reference)] = (bid, revision)
  @reports.swap_remove((by, bid.reference))
  "OK filed"
}

fn Books.accept(edit self, by: Name, pick: Pick, revision: Int) -> Text {
  if @bids.get((by, pick.reference)) is some((_, own)) and own == revision {
    return "ERR revision_used"
  }

  key = (pick.author, Int(pick.their_reference))
  (bid, their_revision) = @bids.get(key) else return "ERR unknown_offer"
  is_acceptable = @pending(by).has("{pick.author.name} r{pick.their_reference}")
    and @proposals[key].1.stance.kind == :offer
    and pick.author != by
    and pick.their_revision == their_revision
  if not is_acceptable { return "ERR unknown_offer" }
  @propose(:offer, by, Bid { ..bid, reference: pick.reference }, revision)
}

fn is_shown(span: Span, viewer: Name) -> Bool {
  viewer == :lessor or match span.custody {
    :held(payer) | :settled(payer) | :ruled(payer) => payer == Party(viewer.name)
    :disputed(_, parties) => parties.has(Party(viewer.name))
  }
}

fn in_the_day(start: Int, end: Int) -> Period {
  day = runs.moment(0).seconds() / 3_600
  Period { start: day + start, end: day + end }
}

fn Books.timeline(self, wagon: Car) -> List<Span> {
  var atlas = samples.atlas()
  atlas.put("chiasso", Position { latitude: @chiasso.latitude, longitude: @chiasso.longitude })
  history = History(@reports.values().filter(it => it.0 == wagon).map(it => it.1))
  leases = @leases.filter(it => it.wagon == wagon).sorted_by(it => it.shift)
  periods = leases.map(it => in_the_day(it.start(), it.end()))
  proposals = @proposals.values().filter(it => it.0 == wagon).map(it => it.1)
  periods.flat_map(period => payer_model.judge(timeline.build(history, atlas, period), proposals))
}

// Returns the author and reference of each line that the viewer's PENDING has to have.
fn Books.pending(self, viewer: Name) -> List<Text> {
  @proposals.filter_map(((by, reference), (wagon, proposal)) => {
    open = @timeline(wagon).filter(it => it.custody is :disputed(_, _) and is_shown(it, viewer))
    _ = try open.find_where(span => span.period.overlap(proposal.period) is not none)
    "{by.name} r{reference}"
  })
}

fn expect_fresh_throughout(steps: [Step]) {
  var desk = runs.new_desk(), books = Books {}
  for index, step in steps {
    expect step.requests(index + 1).map(request => desk.ask(request))
      == books.enter(step, index + 1)
    for wagon in Car.all {
      expect desk.state.timeline(Wagon(wagon.name)) == books.timeline(wagon)
    }
  }

  for viewer in Name.all {
    shown = runs.rows(edit desk, "{viewer.name} PENDING").map(row => "{row[0]} {row[2]}")
    expect shown.sorted() == books.pending(viewer).sorted()
  }
}

test "every valid request is accepted, and no stored timeline is ever stale" (steps: List<Step>) {
  set_time_limit(240s)
  expect_fresh_throughout(steps)
}

test "a party can accept just the others' offers in its PENDING, at the revision on file" (
  steps: List<Step>,
  by: Name,
  reference: runs.Small,
) {
  set_time_limit(240s)
  var desk = runs.desk_after(runs.requests_for(steps)), books = Books {}
  for index, step in steps { _ = books.enter(step, index + 1) }

  var revision = steps.size
  for (author, _), (bid, on_file) in copy books.bids {
    for their_revision in max(on_file - 1, 1)..=on_file + 1 {
      pick = Pick { ..bid.pick(author, their_revision), reference }
      revision += 1
      expect desk.ask(runs.acceptance(by, pick, revision)) == books.accept(by, pick, revision)
    }

    expect desk.state.timeline(Wagon(bid.wagon.name)) == books.timeline(bid.wagon)
  }
}

// Generated runs seldom have a journey that a place's move makes impossible.
test "no timeline is stale after any two changes to wagons that have traveled" {
  delivery = Handover { from: :lessor, to: :db, reference: 0, wagon: :w1, is_far: false, at: 0 }
  onward = Handover { from: :db, to: :sbb, reference: 1, wagon: :w1, is_far: true, at: 8 }
  southern = Handover { from: :sncf, to: :fs, reference: 0, wagon: :w2, is_far: true, at: 4 }
  back = Handover { from: :fs, to: :lessor, reference: 1, wagon: :w2, is_far: false, at: 26 }
  journeys = [delivery, onward, southern, back].map(it => Step.both(it))
  changes: List<Step> = [
    :move_chiasso(:remote),
    :move_chiasso(:real),
    :both(Handover { ..onward, wagon: :w2 }),
    :gave(Handover { ..back, wagon: :w1 }),
    :withdraw(:fs, 0),
    :all_offer(Bid { reference: 2, wagon: :w1, start: 0, length: 3, railway: :sbb }),
    :all_accept(:lessor, Bid { reference: 2, wagon: :w1, start: 2, length: 4, railway: :fs }),
    :rule(Bid { reference: 2, wagon: :w1, start: 1, length: 8, railway: :sbb }),
    :unlease(:w2, 0),
    :lease(Lease { wagon: :w2, shift: 0, length: 8 }),
    :lease(Lease { wagon: :w1, shift: 0, length: 2 }),
  ]
  chosen = [changes[each(0..changes.size)], changes[each(0..changes.size)]]
  expect_fresh_throughout(journeys + [Step.close(true), :close(false)] + chosen)
}

// ## A wagon with many leases and reports

fn daily_leases(count: Size, length: Int) -> Leases {
  var leases = Leases()
  for day in 0..count {
    leases.set(Period { start: 24 * day, end: 24 * day + length })
  }

  leases
}

// Every other write waits for a refresh. A test counts CPU time in steps, so this is exact.
fn expect_quick_refresh(take leases: Leases, reports: [Report], proposals: [Proposal] = []) {
  var state = samples.state_with(leases, reports)
  for number, proposal in proposals {
    filing = Filing { revision: 1, content: :proposal("w1", proposal) }
    state.filings.put((proposal.stance.author, Reference("o{number}")), filing)
  }

  tasks.isolated(limits: tasks.Limits { cpu: :total(1s) }, () => {
    var draft = copy state
    refresh(edit draft, "w1", Moment.epoch())
  })
}

test "ten years of daily leases don't each go through the wagon's reports again" {
  reports = List.filled_by(10_000, hour => samples.gave("db", "sbb", 1h * hour))
  expect_quick_refresh(daily_leases(3_650, 24), reports)
}

type Traffic = shuttle | tied | repeated | unanswered_later | returned | renewed | far_apart

fn Traffic.reports(self, number: Int) -> List<Report> {
  (from, to): (Party, Party) = if number % 2 == 0 { ("db", "sbb") } else { ("sbb", "db") }
  match self {
    :shuttle => samples.both(from, to, 8h * number)
    :tied => [samples.gave(from, to, 1h), samples.gave(from, "fs", 1h)]
    :repeated => samples.both("db", "sbb", 1s * number)
    :unanswered_later => [samples.received("db", "fs", 100_000h + 1h * number)]
    :returned => samples.both(from, "lessor", 5h * number)
    :renewed => {
      (giver, receiver): (Party, Party) = if from == "db" {
        ("db", "lessor")
      } else {
        ("lessor", "db")
      }

      samples.both(giver, receiver, 8h * (1 + number / 2))
    }
    :far_apart => [
      samples.gave(from, to, 1s * number),
      samples.received(from, to, 20h + 1s * number),
    ]
  }
}

test "a refresh stays quick at the quota of reports, however they and the leases lie" {
  traffic = each(Traffic.all)
  leases = daily_leases(each(1, 2_000), each(1, 24))
  reports = List.filled_by(10_000, number => traffic.reports(number)).flat_map(it => it)
  expect_quick_refresh(leases, samples.both("lessor", "db", 0h) + reports)
}

test "a refresh stays quick when four railways are at the quota of offers, which all overlap" {
  railways: List<Party> = ["db", "sbb", "fs", "sncf"]
  offers = List.filled_by(40_000, number => {
    stance = Stance {
      kind: :offer,
      author: railways[number % 4],
      railway: railways[number / 4 % 4],
    }

    Proposal { stance, period: Period { start: number, end: 80_000 - number } }
  })

  expect_quick_refresh(daily_leases(1, 80_000), samples.both("lessor", "db", 0h), offers)
}
