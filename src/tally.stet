// Adds up a timeline's hours for each party.
import ./counting { Column }
import ./custody { Span }
import ./names { lessor, Party }

// The leasing firm's share has no agreed hours, and every disputed one.
pub data Share { party: Party, agreed: Int, disputed: Int }

pub fn share_of(spans: [Span], party: Party) -> Share {
  claim result.party == party
  claim result.agreed == Column { party, is_agreed: true }.length(spans)
  claim result.disputed == Column { party, is_agreed: false }.length(spans)

  Share {
    party,
    agreed: spans.sum(span => agreed_hours(span, party)),
    disputed: spans.sum(span => disputed_hours(span, party)),
  }
}

// Returns the share of each party that has one, in the order of their names.
pub fn shares(spans: [Span]) -> List<Share> { changes([], spans) }

// Returns what each party gains or loses when the one list of spans replaces the other.
pub fn changes(before: [Span], after: [Span]) -> List<Share> {
  claim every column: Column {
    column.total(result) == column.length(after) - column.length(before)
  }

  parties = parties_to(before + after)
  var found = List<Share>()
  for at, party in parties {
    invariant every column: Column {
      column.total(found)
        == if parties[..at].has(column.party) {
          column.length(after) - column.length(before)
        } else {
          0
        }
    }

    change = share_of(after, party).minus(share_of(before, party))
    if not change.is_empty() { found.push(change) }
  }

  found
}

fn Share.minus(self, other: Share) -> Share {
  Share { party: @party, agreed: @agreed - other.agreed, disputed: @disputed - other.disputed }
}

fn Share.is_empty(self) -> Bool { @agreed == 0 and @disputed == 0 }

fn agreed_hours(span: Span, party: Party) -> Int {
  if span.custody.payer() == party { span.period.length() } else { 0 }
}

fn disputed_hours(span: Span, party: Party) -> Int {
  if span.custody is :disputed(_, _) and span.custody.concerns(party) {
    span.period.length()
  } else {
    0
  }
}

fn parties_to(spans: [Span]) -> List<Party> {
  claim every at, party in result { not result[..at].has(party) }
  claim every column: Column {
    result.has(column.party) or every span in spans { not column.takes(span.custody) }
  }

  var parties = Set.of([lessor])
  for at, span in spans {
    invariant parties.has(lessor) and every column: Column {
      parties.has(column.party) or every i in 0..at { not column.takes(spans[i].custody) }
    }

    match span.custody {
      :held(railway) | :settled(railway) | :ruled(railway) => parties.add(railway)
      :disputed(_, involved) => parties.extend(involved)
    }
  }

  parties.keys().sorted()
}
