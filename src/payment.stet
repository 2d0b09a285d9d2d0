// Exactly who pays for an hour, given its offers and rulings. Like consent.stet, this is only for
// proofs, and on purpose it shares no function with the code that it judges.
import ./custody { Custody, Span }
import ./geography { Atlas }
import ./liability { is_right }
import ./names { Party }
import ./proposal { Kind, Proposal, Stance }
import ./report { Report }

pub spec fn is_taken(proposals: [Proposal], hour: Int, stance: Stance) -> Bool {
  any proposal in proposals { proposal.stance == stance and proposal.period.has(hour) }
}

pub spec fn stances_at(proposals: [Proposal], hour: Int) -> [Stance] {
  opaque

  claim every stance: Stance { result.has(stance) == is_taken(proposals, hour, stance) }

  proposals.filter(proposal => proposal.period.has(hour)).map(proposal => proposal.stance)
}

pub spec fn all_name(stances: [Stance], kind: Kind, railway: Party) -> Bool {
  every stance in stances { stance.kind != kind or stance.railway == railway }
}

pub spec fn has_offered(stances: [Stance], party: Party) -> Bool {
  any stance in stances { stance.kind == :offer and stance.author == party }
}

pub spec fn is_uncontested(reported: Custody, stances: [Stance], railway: Party) -> Bool {
  reported == :held(railway) and all_name(stances, :offer, railway)
}

// The railway has offered to pay. Another party agrees, as does everyone whom the reports involve.
pub spec fn is_agreed(reported: Custody, stances: [Stance], railway: Party) -> Bool {
  all_name(stances, :offer, railway)
    and has_offered(stances, railway)
    and (any stance in stances { stance.kind == :offer and stance.author != railway })
    and match reported {
      :held(holder) => holder != railway and has_offered(stances, holder)
      :disputed(_, parties) => every party in parties { has_offered(stances, party) }
      :settled(_) | :ruled(_) => false
    }
}

// The reports and the offers leave the hour in dispute.
pub spec fn is_open(reported: Custody, stances: [Stance]) -> Bool {
  every railway: Party {
    not is_uncontested(reported, stances, railway) and not is_agreed(reported, stances, railway)
  }
}

// `custody` is what the stances make of an hour that the reports made `reported`.
pub spec fn follows(reported: Custody, stances: [Stance], custody: Custody) -> Bool {
  opaque

  every railway: Party {
    if all_name(stances, :ruling, railway) {
      (custody == :held(railway)) == is_uncontested(reported, stances, railway)
        and (custody == :settled(railway)) == is_agreed(reported, stances, railway)
        and (custody == :ruled(railway))
          == (is_open(reported, stances) and any stance in stances { stance.kind == :ruling })
    } else {
      not is_paid_by(custody, railway)
    }
  }
}

pub spec fn is_paid_by(custody: Custody, railway: Party) -> Bool {
  custody == :held(railway) or custody == :settled(railway) or custody == :ruled(railway)
}

// All that one wagon's hours are judged by.
pub spec data Evidence { reports: List<Report>, proposals: List<Proposal> }

pub spec fn is_fair(evidence: Evidence, atlas: Atlas, hour: Int, custody: Custody) -> Bool {
  opaque

  any reported: Custody {
    is_right(evidence.reports, atlas, hour, reported)
      and follows(reported, stances_at(evidence.proposals, hour), custody)
  }
}

pub spec fn is_all_fair(evidence: Evidence, atlas: Atlas, span: Span) -> Bool {
  every hour in span.period.start..span.period.end { is_fair(evidence, atlas, hour, span.custody) }
}

// ## Lemmas

pub proof fn follows_alike(reported: Custody, a: [Stance], b: [Stance], custody: Custody) {
  require every stance: Stance { a.has(stance) == b.has(stance) }

  claim if follows(reported, a, custody) { follows(reported, b, custody) }

  prove every party: Party { all_name(a, :offer, party) == all_name(b, :offer, party) }
  prove every party: Party { all_name(a, :ruling, party) == all_name(b, :ruling, party) }
  prove every party: Party {
    is_agreed(reported, a, party) == is_agreed(reported, b, party)
  }
}

// Who pays doesn't depend on the order or repeats of what's on file, or on other places.
pub proof fn stays_fair(a: Evidence, b: Evidence, a_atlas: Atlas, b_atlas: Atlas, span: Span) {
  require liability.are_same_reports(a.reports, b.reports)
  require liability.are_placed_alike(a.reports, a_atlas, b_atlas)
  require every proposal: Proposal { a.proposals.has(proposal) == b.proposals.has(proposal) }
  require is_all_fair(a, a_atlas, span)

  claim is_all_fair(b, b_atlas, span)

  prove every hour in span.period.start..span.period.end {
    is_fair(b, b_atlas, hour, span.custody)
  } by {
    (was, now) = (stances_at(a.proposals, hour), stances_at(b.proposals, hour))
    prove every reported: Custody {
      if is_right(a.reports, a_atlas, hour, reported) and follows(reported, was, span.custody) {
        is_right(b.reports, b_atlas, hour, reported) and follows(reported, now, span.custody)
      }
    } by {
      liability.stays_right(a.reports, b.reports, a_atlas, b_atlas, hour, reported)
      follows_alike(reported, was, now, span.custody)
    }
  }
}
