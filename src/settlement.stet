// Decides who pays for each hour, once the reports have made it held or disputed.
import ./custody { are_apart, are_in_order, Custody, dispute, has_hour, Span }
import ./hours { Period }
import ./names { lessor, Party }
import ./payment { follows, is_agreed, is_uncontested, stances_at }
import ./proposal { Proposal, Stance }
import ./sweep { Sweep }
import ./timeline

// `reported` is the timeline that the reports give, with no gaps.
pub fn apply(take reported: List<Span>, proposals: [Proposal]) -> List<Span> {
  claim if are_apart(old reported) { are_apart(result) }
  claim every hour: Int { has_hour(result, hour) == has_hour(old reported, hour) }
  claim every span in result { is_decided(old reported, proposals, span) }

  if proposals.is_empty() { return reported }

  var spans = List<Span>(), sweep = Sweep(proposals)
  for at, whole in reported {
    var start = whole.period.start
    while start < whole.period.end {
      invariant are_in_order(spans) and whole.period.start <= start <= whole.period.end
      invariant every hour: Int {
        has_hour(spans, hour)
          == (has_hour(reported[..at], hour) or whole.period.start <= hour < start)
      }

      invariant every span in spans { is_decided(reported, proposals, span) }

      sweep.move_to(start)
      end = sweep.next_change(whole.period.end)
      stances = sweep.stances()
      span = Span { period: Period { start, end }, custody: decide(whole.custody, stances) }
      prove every hour in start..end {
        is_outcome(whole.custody, stances_at(proposals, hour), span.custody)
      } by {
        payment.follows_alike(whole.custody, stances, stances_at(proposals, hour), span.custody)
      }

      prove is_decided(reported, proposals, span)
      timeline.append(edit spans, span)
      start = end
    }
  }

  spans
}

// These are the second and third of README.md's three steps, for one hour.
fn decide(reported: Custody, stances: [Stance]) -> Custody {
  claim is_outcome(reported, stances, result)

  after_rulings(after_offers(reported, stances), stances)
}

fn after_offers(reported: Custody, stances: [Stance]) -> Custody {
  claim if reported is :held(_) | :disputed(_, _) {
    result is not :ruled(_) and every railway: Party {
      (result == :held(railway)) == is_uncontested(reported, stances, railway)
        and (result == :settled(railway)) == is_agreed(reported, stances, railway)
    }
  }

  offers = stances.filter(it => it.kind is :offer)
  :disputed(reason, involved) = contest(reported, offers) else return reported
  if agreed_payer(involved, offers) is some(payer) { return :settled(payer) }
  dispute(reason, involved + offers.map(it => it.author) + offers.map(it => it.railway))
}

fn contest(reported: Custody, offers: [Stance]) -> Custody {
  :held(holder) = reported else return reported
  if offers.all(it => it.railway == holder) { reported } else { dispute(:contested, [holder]) }
}

fn agreed_payer(involved: [Party], offers: [Stance]) -> Party? {
  // Starting from an offer that names someone else means that a railway can't settle with itself.
  railway = (try offers.first_where(it => it.author != it.railway)).railway
  if offers.any(it => it.railway != railway) { return none }
  if not offers.any(it => it.author == railway) { return none }
  if involved.all(party => offers.any(it => it.author == party)) { railway } else { none }
}

fn after_rulings(offered: Custody, stances: [Stance]) -> Custody {
  rulings = stances.filter(it => it.kind is :ruling)
  railway = rulings.first()?.railway else return offered
  is_clear = rulings.all(it => it.railway == railway)
  involved: List<Party> = match offered {
    :disputed(_, _) if is_clear => return :ruled(railway)
    :disputed(_, parties) => parties
    :held(payer) | :settled(payer) | :ruled(payer) => {
      if is_clear and payer == railway { return offered }
      [payer]
    }
  }

  dispute(:contested, involved + rulings.map(it => it.railway) + [lessor])
}

// ## Proofs

spec fn is_outcome(reported: Custody, stances: [Stance], custody: Custody) -> Bool {
  if reported is :held(_) | :disputed(_, _) { follows(reported, stances, custody) }
}

pub spec fn is_decided(reported: [Span], proposals: [Proposal], span: Span) -> Bool {
  every hour in span.period.start..span.period.end {
    is_hour_decided(reported, proposals, hour, span.custody)
  }
}

spec fn is_hour_decided(
  reported: [Span],
  proposals: [Proposal],
  hour: Int,
  custody: Custody,
) -> Bool {
  opaque

  any whole in reported {
    whole.period.has(hour) and is_outcome(whole.custody, stances_at(proposals, hour), custody)
  }
}
