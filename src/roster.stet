// The parties that a filing may name. One that leaves TOKENS stays on the roster.
import ./answers
import ./names { Party, Reference }
import ./state { Filing, Filings, Revision, State }

// Nothing shows who was named in a revision that had been superseded when the roster began. So a
// copy of one may name anybody. It's still superseded, so nothing is filed.
pub fn may_name(state: State, key: (Party, Reference), revision: Revision, party: Party) -> Bool {
  state.parties.has(party)
    or (state.revisions_before_roster.get(key) is some(highest) and revision < highest)
}

// Adds the names in TOKENS. A start has to call this if any of them isn't on the roster yet.
pub fn enroll(edit state: State, listed: [Party], now: Moment) {
  claim every party: Party {
    if (old state).parties.row(party) is some(since) {
      state.parties.row(party) == since
    } else {
      (state.parties.row(party) is not none)
        == (listed.has(party)
          or ((old state).parties.size() == 0 and is_named(state.filings, party)))
    }
  }

  claim if (old state).parties.size() > 0 { answers.keeps_answers(old state, state) }

  var names = Set.of(listed)

  // Every start lists the lessor, so any reports here were saved before there was a roster.
  if state.parties.size() == 0 {
    names.add_all(names_on_file(state.filings))
    note_revisions(edit state)
  }

  for name in names {
    invariant every party: Party {
      state.parties.row(party)
        == ((old state).parties.row(party)
          else if names.has(party) and not _rest.has(party) { now } else { none })
    }

    if not state.parties.has(name) { state.parties.insert(name, now) }
  }
}

fn note_revisions(edit state: State) {
  for row in state.filings.all() {
    revision = row.value().revision
    if revision > 1 { state.revisions_before_roster.put(row.key(), revision) }
  }
}

fn names_on_file(filings: Filings) -> Set<Party> {
  claim every party: Party { result.has(party) == is_named(filings, party) }

  var names = Set<Party>()
  for row in filings.all() {
    invariant every party: Party {
      names.has(party) == any key: (Party, Reference) {
        not _rest.rows_left().has(key) and has_name(filings.row(key), party)
      }
    }

    if row.value().content is :report(_, report) { names.extend([report.giver, report.receiver]) }
  }

  names
}

spec fn is_named(filings: Filings, party: Party) -> Bool {
  any key: (Party, Reference) { has_name(filings.row(key), party) }
}

spec fn has_name(filing: Filing?, party: Party) -> Bool {
  filing?.content is some(:report(_, report)) and report.names(party)
}
