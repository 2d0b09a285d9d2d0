// Runs requests against a plain State, with no server around it. Each has to keep State's rules.
import time
import server/saved_state
import ./commands
import ./filing { Context }
import ./hours
import ./names { Party, Reference }
import ./protocol
import ./queries
import ./roster
import ./setups
import ./state { State, Usage }

pub type Desk {
  pub state: State,
  pub now: Moment,
  pub allowance: Usage = filing.full_allowance,
  pub wagon: Text = "w1",  // the one that its handovers and `timeline` are about
}

pub fn moment(text: Str) -> Moment { time.parse(text) else panic("it's a valid time") }

// The start and end of a period, by their days in January 2026. Day 32 is 1 February.
pub fn january(start: Int, end: Int) -> Text {
  [start, end].map(day => hours.format(moment("2025-12-31T00:00:00Z") + 24h * day)).join(" ")
}

// The start and end of a period, by their hours on 5 January.
pub fn on_the_fifth(start: Int, end: Int) -> Text {
  "2026-01-05T{start.zero_pad(2)}:00:00Z 2026-01-05T{end.zero_pad(2)}:00:00Z"
}

fn enrolled_state() -> State {
  var state = State {}
  roster.enroll(edit state, ["lessor", "db", "sbb", "fs", "sncf", "obb"], Moment.epoch())
  state
}

// It's 2027-03-10, and the wagon w1 is leased for all of 2027.
pub fn Desk.new() -> Desk {
  var desk = Desk { state: enrolled_state(), now: moment("2027-03-10T00:00:00Z") }
  desk.expect_ok([
    "lessor PLACE hamburg 53.55 9.99",
    "lessor PLACE basel 47.55 7.59",
    "lessor PLACE chiasso 45.83 9.03",
    "lessor LEASE w1 2027-01-01T00:00:00Z 2028-01-01T00:00:00Z",
  ])
  desk
}

// The same, and db has had the wagon since the lease began.
pub fn Desk.after_delivery() -> Desk {
  var desk = Desk()
  desk.hand_over("lessor", "db", "hamburg 2027-01-01T00:00:00Z")
  desk
}

// The only wagon is leased for January 2026, and was delivered to db as that began.
pub fn Desk.after_january(wagon: Str) -> Desk {
  var desk = Desk { state: enrolled_state(), now: moment("2026-06-01T00:00:00Z"), wagon }
  desk.expect_ok(setups.january_delivery(wagon))
  desk
}

// Has both sides report a handover.
pub fn Desk.hand_over(edit self, giver: Str, receiver: Str, place_and_time: Str) {
  @report_giving(giver, receiver, place_and_time)
  @report_receipt(giver, receiver, place_and_time)
}

pub fn Desk.report_giving(edit self, giver: Str, receiver: Str, place_and_time: Str) {
  reference = @unused_reference(giver, "{giver}-{receiver}")
  @expect_ok(["{giver} GAVE {reference} 1 {@wagon} {receiver} {place_and_time}"])
}

pub fn Desk.report_receipt(edit self, giver: Str, receiver: Str, place_and_time: Str) {
  reference = @unused_reference(receiver, "{giver}-{receiver}")
  @expect_ok(["{receiver} RECEIVED {reference} 1 {@wagon} {giver} {place_and_time}"])
}

// A handover's reference is one such as db-sbb, with a number after it if that's taken.
fn Desk.unused_reference(self, author: Str, name: Str) -> Text {
  is_taken = @state.filings.has((Party(author), Reference(name)))
  if is_taken { "{name}-{@state.filings.size()}" } else { name }
}

// Takes the caller's name and then the request, and returns the reply.
pub fn Desk.ask(edit self, line: Str) -> Text {
  (name, request) = line.cut(' ')
  @carry_out(Party(name), request else "") catch reason { "ERR {reason.name}" }
}

pub fn Desk.expect_ok(edit self, lines: [Str]) {
  for line in lines {
    reply = @ask(line)
    if not reply.starts_with("OK") { expect (line, reply) == (line, "OK") }
  }
}

// Returns the lines of a listing that has one page.
pub fn Desk.lines(edit self, query: Str) -> List<Text> {
  var lines = @ask(query).lines().map(line => Text(line))
  head = lines.remove(0)
  expect head == "OK {lines.size}"
  lines
}

// Returns the lines of the wagon's timeline, from their number of hours on.
pub fn Desk.timeline(edit self, viewer: Str = "lessor") -> List<Text> {
  @lines("{viewer} TIMELINE {@wagon}").map(line => line.words().list()[3..].join(" "))
}

fn Desk.carry_out(edit self, caller: Party, request: Str) -> Text {
  context = Context { caller, now: @now, allowance: @allowance }
  match protocol.parse(request) {
    :query(query) => queries.run(@state, caller, @now, query)
    :command(command) => {
      var draft = copy @state, tx = saved_state.fake_tx("", @now)
      reply = commands.run(edit draft, context, command)
      saved_state.run_rules(@state, draft, edit tx)
      expect tx.broken_rule is none
      @state = draft
      reply.line()
    }
  }
}
