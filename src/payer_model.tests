// A slow model of offers and rulings, which follows README.md's three steps for one hour at a time.
// It shares no logic with the real code.
import ./custody { Custody, Reason, Span }
import ./hours { Period }
import ./names { Party }
import ./proposal { Kind, Proposal, Stance }
import ./settlement

fn disputed(reason: Reason, parties: [Party]) -> Custody {
  :disputed(reason, Set.of(parties).keys().sorted())
}

fn railways_named(stances: [Stance]) -> List<Party> { Set.of(stances.map(it => it.railway)).keys() }

fn second_step(first: Custody, offers: [Stance]) -> Custody {
  (authors, named) = (offers.map(it => it.author), railways_named(offers))
  var hour = first
  if first is :held(holder) and named.any(railway => railway != holder) {
    hour = disputed(:contested, [holder])
  }

  :disputed(reason, earlier) = hour else return hour
  parties = earlier + authors + named
  if parties.all(party => authors.has(party)) and named is [railway] { return :settled(railway) }
  disputed(reason, parties)
}

fn third_step(second: Custody, rulings: [Stance]) -> Custody {
  named = railways_named(rulings)
  match second {
    _ if named.is_empty() => second
    :disputed(_, _) if named.size == 1 => :ruled(named[0])
    :disputed(_, parties) => disputed(:contested, named + parties + ["lessor"])
    :held(railway) | :settled(railway) if named == [railway] => second
    :held(railway) | :settled(railway) => disputed(:contested, named + [railway, "lessor"])
    :ruled(_) => panic("only this step rules")
  }
}

// `reported` is the timeline that the reports give for one lease.
pub fn judge(reported: [Span], proposals: [Proposal]) -> List<Span> {
  var hourly = List<(Int, Custody)>()
  for span in reported {
    for hour in span.period.start..span.period.end {
      said = proposals.filter(it => it.period.start <= hour < it.period.end).map(it => it.stance)
      second = second_step(span.custody, said.filter(it => it.kind == :offer))
      hourly.push((hour, third_step(second, said.filter(it => it.kind == :ruling))))
    }
  }

  hourly.chunks_by(it => it.1).map(run => {
    (start, custody) = run[0]
    Span { period: Period { start, end: start + run.size }, custody }
  })
}

type Name = lessor | db | sbb | fs
type Railway = Name where it != :lessor
type Start = Int where 0 <= it < 16
type Length = Int where 1 <= it <= 16

data Sent { kind: Kind, by: Name, railway: Railway, start: Start, length: Length }

fn Sent.proposal(self) -> Proposal {
  kind = if @by == :lessor { @kind } else { Kind.offer }
  stance = Stance { kind, author: Party(@by.name), railway: Party(@railway.name) }
  Proposal { stance, period: Period { start: @start, end: @start + @length } }
}

const samples: List<Custody> = [
  :disputed(:unreported, ["lessor"]),
  :held("db"),
  :disputed(:times_differ, ["db", "sbb"]),
  :held("sbb"),
  :held("db"),
  :disputed(:conflict, ["db", "fs", "sbb"]),
  :disputed(:returned, ["db", "lessor"]),
]

test "each hour goes to whom the model says, however the proposals overlap" (sent: List<Sent>) {
  set_time_limit(240s)
  reported = List.filled_by(samples.size, i => {
    Span { period: Period { start: 2 * i + 1, end: 2 * i + 3 }, custody: samples[i] }
  })

  // Many more hours are settled if everyone names one railway.
  for chosen in [sent, sent.map(it => Sent { ..it, railway: :sbb })] {
    proposals = chosen.map(it => it.proposal())
    expect settlement.apply(reported, proposals) == judge(reported, proposals)
  }
}
