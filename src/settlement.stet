// Decides who pays for each hour, once the reports have made it held or disputed.
import ./custody { Custody, dispute, Span }
import ./hours { Period }
import ./names { lessor, Party }
import ./proposal { Proposal, Stance }
import ./sweep { Sweep }
import ./timeline

// `reported` is the timeline that the reports give, with no gaps.
pub fn apply(take reported: List<Span>, proposals: [Proposal]) -> List<Span> {
  if proposals.is_empty() { return reported }

  var spans = List<Span>(), sweep = Sweep(proposals)
  for whole in reported {
    var start = whole.period.start
    while start < whole.period.end {
      sweep.move_to(start)
      end = sweep.next_change(whole.period.end)
      custody = decide(whole.custody, sweep.stances())
      timeline.append(edit spans, Span { period: Period { start, end }, custody })
      start = end
    }
  }

  spans
}

fn decide(reported: Custody, stances: [Stance]) -> Custody {
  offered = after_offers(reported, stances.filter(it => it.kind is :offer))
  after_rulings(offered, stances.filter(it => it.kind is :ruling))
}

fn after_offers(reported: Custody, offers: [Stance]) -> Custody {
  :disputed(reason, involved) = contest(reported, offers) else return reported
  parties = Set.of(involved + offers.map(it => it.author) + offers.map(it => it.railway)).keys()
  :settled(agreed_payer(parties, offers) else return dispute(reason, parties))
}

fn contest(reported: Custody, offers: [Stance]) -> Custody {
  :held(holder) = reported else return reported
  if offers.all(it => it.railway == holder) { reported } else { dispute(:contested, [holder]) }
}

fn agreed_payer(parties: [Party], offers: [Stance]) -> Party? {
  // Starting from an offer that names someone else means that a railway can't settle with itself.
  railway = (try offers.first_where(it => it.author != it.railway)).railway
  has_everyone = parties.all(party => offers.any(it => it.author == party))
  if has_everyone and offers.all(it => it.railway == railway) { railway } else { none }
}

fn after_rulings(offered: Custody, rulings: [Stance]) -> Custody {
  railway = rulings.first()?.railway else return offered
  is_clear = rulings.all(it => it.railway == railway)
  involved: List<Party> = match offered {
    :disputed(_, _) if is_clear => return :ruled(railway)
    :disputed(_, parties) => parties
    :held(payer) | :settled(payer) | :ruled(payer) => {
      if is_clear and payer == railway { return offered }
      [payer]
    }
  }

  dispute(:contested, involved + rulings.map(it => it.railway) + [lessor])
}
