// A railway is shown all that it's a party to, and its replies depend on nothing else.
import ./desk { Desk, moment }
import ./leases { Leases }
import ./names { Party }
import ./runs { desk_after, Handover, Name, requests_for, rows, Step }
import ./state { State, Statement }

type Railway = Name where it != :lessor

const queries: List<Text> = [
  "TIMELINE w1",
  "TIMELINE w2",
  "DISPUTES",
  "DISPUTES w1",
  "REPORTS w1",
  "REPORTS w2",
  "FLAGGED",
  "FLAGGED w1",
  "OFFERS w1",
  "OFFERS w2",
  "HOURS 2027-01",
  "HOURS 2027-02",
  "HOURS 2027-02 w1",
  "STATEMENT 2027-01",
  "STATEMENT 2027-01 w1",
  "ADJUSTMENTS",
]

// January closes halfway through at the latest, so that there's a statement and adjustments to it.
fn desk_with_statement(steps: [Step]) -> Desk {
  half = steps.size / 2
  desk_after(requests_for(steps[..half] + [Step.close(true)] + steps[half..]))
}

// Takes the line of a report that has a pair, and goes by whether that's within 2 hours.
fn status_of_pair(row: [Text], listed: [List<Text>]) -> Text {
  answers =
    listed.filter(it => (it[1], it[6], it[7]) == (row[6], row[1], row[7]) and it[2] != row[2])
  is_close = answers.any(it => -2h <= moment(it[8]) - moment(row[8]) <= 2h)
  if is_close { "paired" } else { "times_differ" }
}

test "a railway gets just those of the lessor's lines that name it" (
  steps: List<Step>,
  railway: Railway,
) {
  set_time_limit(240s)
  var desk = desk_with_statement(steps)
  for query in queries.filter(query => not query.starts_with("FLAGGED")) {
    all = rows(edit desk, "lessor {query}")
    var expected = all.filter(row => row.any(word => word.split(',').has(railway.name)))
    shown = rows(edit desk, "{railway.name} {query}")
    expect shown.size == expected.size
    for index in 0..expected.size {
      edit row = expected[index]
      if query == "ADJUSTMENTS" { row[0] = "{index + 1}" }

      // The lessor's status for another party's report may rest on reports that are hidden here.
      if query.starts_with("REPORTS") and row[1] != railway.name {
        if row[0] == "missing_link" { row[0] = status_of_pair(row, shown) }
        if [row[0], shown[index][0]].has("impossible_journey") { row[0] = shown[index][0] }
      }
    }

    expect shown == expected
  }

  for name in [railway.name, "lessor"] {
    reports = rows(edit desk, "{name} REPORTS w1") + rows(edit desk, "{name} REPORTS w2")
    expect rows(edit desk, "{name} FLAGGED") == reports.filter(row => row[0] != "paired")
  }
}

// Makes a State with only what the railway may know. That includes the names of wagons.
fn known_to(state: State, railway: Party) -> State {
  var known = State { places: copy state.places, closed_months: copy state.closed_months }
  for wagon in state.wagons.all().keys() { known.wagons.put(wagon, Leases()) }
  for (key, filing) in state.filings.all().to_list() {
    if filing.content is :report(_, it) and [it.giver, it.receiver].has(railway) {
      known.filings.put(key, filing)
    }

    if filing.content is :proposal(_, it) and [it.stance.author, it.stance.railway].has(railway) {
      known.filings.put(key, filing)
    }
  }

  for (key, span) in state.spans.all().to_list() {
    parties: List<Party> = match span.custody {
      :held(payer) | :settled(payer) | :ruled(payer) => [payer]
      :disputed(_, involved) => involved
    }

    if parties.has(railway) { known.spans.put(key, span) }
  }

  for (key, statement) in state.statements.all().to_list() {
    shares = statement.shares.filter(share => share.party == railway)
    if not shares.is_empty() { known.statements.put(key, Statement { shares }) }
  }

  own = state.adjustments.all().values().filter(it => it.change.party == railway)
  for index, adjustment in own { known.adjustments.put(index + 1, adjustment) }

  known
}

fn expect_no_leak(steps: [Step], railway: Railway) {
  var whole = desk_with_statement(steps)
  var bare = Desk { state: known_to(whole.state, Party(railway.name)), now: whole.now }
  for query in queries + ["STATEMENT 2027-02", "ADJUSTMENTS 1", "ADJUSTMENTS 2", "ADJUSTMENTS 5"] {
    request = "{railway.name} {query}"
    expect (request, whole.ask(request)) == (request, bare.ask(request))
  }

  // Only PENDING may show more, and only the proposals about the railway's own disputes.
  for (key, filing) in whole.state.filings.all().to_list() {
    :proposal(wagon, proposal) = filing.content else continue
    if bare.state.spans_in(wagon, proposal.period).any(span => span.custody is :disputed(_, _)) {
      bare.state.filings.put(key, filing)
    }
  }

  for request in ["{railway.name} PENDING", "{railway.name} PENDING w1"] {
    expect whole.ask(request) == bare.ask(request)
  }
}

test "erasing all that a railway isn't a party to changes no reply to its queries" (
  steps: List<Step>,
  railway: Railway,
) {
  set_time_limit(240s)
  expect_no_leak(steps, railway)
}

test "a report's status says nothing of its author's dealings with others" {
  arrival = Handover { from: :db, to: :sbb, reference: 0, wagon: :w1, is_far: false, at: 1 }
  onward = Handover { from: :sbb, to: :fs, reference: 1, wagon: :w1, is_far: true, at: 2 }
  steps = [Step.both(arrival), :both(onward)]
  expect_no_leak(steps, each(Name.db, :sbb, :fs))

  var desk = desk_with_statement(steps)
  expect desk.ask("db FLAGGED") == "OK 0"
  for name in ["sbb", "lessor"] {
    expect rows(edit desk, "{name} FLAGGED").map(row => row[..3].join(" "))
      == ["impossible_journey sbb RECEIVED", "impossible_journey sbb GAVE"]
  }
}

test "others' reports change no reply to a railway's own" (steps: List<Step>, railway: Railway) {
  set_time_limit(240s)
  var whole = runs.new_desk(), bare = runs.new_desk()

  // The reply to an offer goes by its author's timeline, which reconcile.tests checks.
  for index, step in steps.filter(it => not it.is_proposal()) {
    // The revisions go round, so that some are superseded or refused.
    for request in step.requests(index % 3 + 1) {
      reply = whole.ask(request)
      if request.starts_with("{railway.name} ") or not step.is_about_reports() {
        expect reply == bare.ask(request)
      }
    }
  }
}
