// Checks the rules in NOTES.md on generated requests, going only by the replies that callers get.
import random
import time
import ./desk { Desk, moment }
import ./runs { Car, desk_after, Name, new_desk, number, requests_for, rows, Step }
import ./state { Usage }

// Returns who pays for each hour of each wagon's timeline, or none if the hour is disputed.
fn payers(edit desk: Desk) -> Map<(Car, Int), Text?> {
  var found = Map<(Car, Int), Text?>()
  for wagon in Car.all {
    for row in rows(edit desk, "lessor TIMELINE {wagon.name}") {
      (start, end) = (hour_of_day(row[1]), hour_of_day(row[2]))
      expect number(row[3]) == end - start
      for hour in start..end {
        expect not found.has((wagon, hour))
        found[(wagon, hour)] = if row[4] == "disputed" { none } else { row[5] }
      }
    }
  }

  found
}

fn hour_of_day(word: Str) -> Int {
  ((time.parse(word) else panic("a time is malformed")) - runs.moment(0)).seconds() / 3_600
}

// Adds up the agreed and disputed hours in the rows that end with this party's share of the wagon.
fn total(listed: [List<Text>], wagon: Car, party: Name) -> (Int, Int) {
  shares = listed.map(row => copy row.last_items(4))
  own = shares.filter(share => share[0] == wagon.name and share[1] == party.name)
  (own.sum(share => number(share[2])), own.sum(share => number(share[3])))
}

test "every leased hour is counted once, for one railway or as disputed" (steps: List<Step>) {
  set_time_limit(240s)
  var desk = new_desk()
  var leases = Map.of(runs.first_leases, lease => ((lease.wagon, lease.shift), lease))
  for index, step in steps {
    replies = step.requests(index + 1).map(request => desk.ask(request))
    if step is :lease(it) and replies == ["OK"] { leases[(it.wagon, it.shift)] = it }
    if step is :unlease(wagon, shift) { leases.swap_remove((wagon, shift)) }
  }

  hourly = payers(edit desk)
  leased =
    leases.values().flat_map(it => List.filled_by(it.length, i => (it.wagon, it.start() + i)))
  expect hourly.size == leased.size and leased.all(hour => hourly.has(hour))

  counted = rows(edit desk, "lessor HOURS 2027-01") + rows(edit desk, "lessor HOURS 2027-02")
  for wagon in Car.all {
    own = hourly.entry_list().filter(entry => entry.key.0 == wagon).map(entry => entry.value)
    expect total(counted, wagon, :lessor) == (0, own.count(payer => payer is none))
    for party in Name.all {
      expect total(counted, wagon, party).0 == own.count(payer => payer == party.name)
    }
  }
}

fn rulings(edit desk: Desk) -> List<List<Text>> {
  listed = rows(edit desk, "lessor OFFERS w1") + rows(edit desk, "lessor OFFERS w2")
  listed.filter(row => row[1] == "RULE")
}

test "while the rulings stay the same, nothing that one party sends moves an hour to another" (
  steps: List<Step>,
  tricks: List<Step>,
  cheat: Name,
) {
  set_time_limit(240s)
  var desk = desk_after(requests_for(steps))
  var before = payers(edit desk)
  requests = requests_for(tricks.filter(step => step.is_filing()), steps.size + 1)
  for request in requests.filter(line => line.starts_with("{cheat.name} ")) {
    standing = rulings(edit desk)
    _ = desk.ask(request)
    if cheat == :lessor and rulings(edit desk) != standing { before = payers(edit desk) }
    for hour, payer in payers(edit desk) {
      expect payer is none or before[hour] is none or payer == before[hour]
    }
  }
}

test "a statement never changes, and with its adjustments gives today's hours" (steps: List<Step>) {
  set_time_limit(240s)
  var desk = new_desk(), at_closing = Map<Text, List<List<Text>>>()
  for request in requests_for(steps) {
    _ = desk.ask(request)
    if request.strip_prefix("lessor CLOSE ") is some(month) and not at_closing.has(month) {
      at_closing[month] = rows(edit desk, "lessor HOURS {month}")
    }
  }

  for month, statement in at_closing {
    expect rows(edit desk, "lessor STATEMENT {month}") == statement
    for party in Name.all {
      adjustments = rows(edit desk, "{party.name} ADJUSTMENTS").filter(row => row[2] == month)
      current = rows(edit desk, "{party.name} HOURS {month}")
      for wagon in Car.all {
        expect total(statement + adjustments, wagon, party) == total(current, wagon, party)
      }
    }
  }
}

test "the order of reports, and repeats of them, make no difference" (
  steps: List<Step>,
  seed: u32,
) {
  set_time_limit(240s)
  reports = requests_for(steps.filter(step => step.is_about_reports()))
  var jumbled = reports + reports, rng = random.new(seed)
  rng.shuffle(edit jumbled)

  // Nor does it matter whether they come before the leasing firm's changes, or after them.
  changes = requests_for(steps.filter(step => not step.is_filing()))
  var orderly = desk_after(changes + reports), messy = desk_after(jumbled + changes)
  for query in ["TIMELINE w1", "TIMELINE w2", "REPORTS w1", "REPORTS w2"] {
    expect messy.ask("lessor {query}") == orderly.ask("lessor {query}")
  }
}

test "every filing that got OK gets it again at the end, and changes nothing" (steps: List<Step>) {
  set_time_limit(240s)
  var desk = new_desk()
  filed = requests_for(steps).filter(request => desk.ask(request) == "OK filed")
  timelines = desk.state.spans.all().to_list()
  for request in filed { expect desk.ask(request) is "OK duplicate" | "OK superseded" }
  expect desk.state.spans.all().to_list() == timelines
}

// What the server's clock says. It may be set back between requests.
table Today         | month: Str | time: Str {
  first_of_december | "2027-12"  | "2027-12-01T00:00:00Z"
  last_of_december  | "2027-12"  | "2027-12-31T23:59:59.999Z"
  new_year          | "2028-01"  | "2028-01-01T00:00:00Z"
  a_year_on         | "2028-12"  | "2028-12-01T00:00:00Z"
}

test "a request is refused just if it needs more than its caller has left of the month" (
  steps: List<(Step, Today)>,
) {
  set_time_limit(240s)
  var desk = desk_after(["lessor CLOSE 2027-01", "lessor CLOSE 2027-02"])
  desk.allowance = Usage { references: 2, adjustments: 8 }
  var references = Set<(Text, Text)>(), spent = Map<(Text, Text), Usage>()
  for index, (step, today) in steps {
    desk.now = moment(today.time)

    // The revisions go round, so that some are superseded or refused.
    for request in step.requests(index % 5 + 1) {
      var free = copy desk
      free.allowance = filing.full_allowance
      reply = free.ask(request)
      if not (step.is_filing() and reply.starts_with("OK")) {
        expect desk.ask(request) == reply
        continue
      }

      words = request.words().map(word => Text(word))
      reference = (words[0], words[2])
      account = (words[0], Text(today.month))
      var total = spent.get(account) else Usage {}
      total.references += Int(not references.has(reference))
      total.adjustments += free.state.adjustments.size() - desk.state.adjustments.size()
      if total.references > 2 or total.adjustments > 8 {
        expect desk.ask(request) == "ERR quota"
      } else {
        expect desk.ask(request) == reply
        references.add(reference)
        spent[account] = total
      }
    }
  }
}
