// Goes forward through a wagon's hours, and keeps track of the stances that its proposals take.
import ./hours { Hour }
import ./payment { is_taken }
import ./proposal { Proposal, Stance }

pub type Sweep {
  pub readonly proposals: List<Proposal>,  // in order of their starts
  begun: Size = 0,
  pub readonly hour: Int = -1,

  // When each stance on the hour runs out. Thousands of proposals may overlap, but each of their
  // authors has only a few different stances.
  pub readonly ends: Map<Stance, Hour> = Map(),
}
  claim @begun <= @proposals.size
  claim every j, later in @proposals {
    every i in 0..j { @proposals[i].period.start <= later.period.start }
  }
  claim every i, proposal in @proposals { (i < @begun) == (proposal.period.start <= @hour) }
  claim sums_up(@ends, @proposals[..@begun], @hour)
  claim every _, end in @ends { end > @hour }

// Each end is that of a proposal with its stance, and none that's still running ends later.
spec fn sums_up(ends: Map<Stance, Hour>, begun: [Proposal], hour: Int) -> Bool {
  (every stance, end in ends {
    any proposal in begun { proposal.stance == stance and proposal.period.end == end }
  })
    and every proposal in begun {
      proposal.period.end <= hour
        or (ends.get(proposal.stance) is some(end) and proposal.period.end <= end)
    }
}

pub fn Sweep.new(proposals: [Proposal]) -> Sweep {
  claim is_permutation(result.proposals, proposals)

  Sweep { proposals: proposals.sorted_by(proposal => proposal.period.start) }
}

pub fn Sweep.move_to(edit self, hour: Hour) {
  require hour >= @hour

  claim @hour == hour and @proposals == old @proposals

  while @begun < @proposals.size and @proposals[@begun].period.start <= hour {
    invariant @begun <= @proposals.size and sums_up(@ends, @proposals[..@begun], @hour)
    invariant every i in 0..@begun { @proposals[i].period.start <= hour }

    Proposal { stance, period } = @proposals[@begun]
    @ends[stance] = max(period.end, @ends.get(stance) else 0)
    @begun += 1
  }

  @ends.retain((_, end) => end > hour)
  @hour = hour
}

pub fn Sweep.stances(self) -> List<Stance> {
  claim every stance: Stance { result.has(stance) == @ends.has(stance) }

  @ends.keys()
}

// Returns the next hour whose stances may be different, or the limit if that comes first.
pub fn Sweep.next_change(self, limit: Hour) -> Hour {
  claim min(@hour + 1, limit) <= result <= limit
  claim every hour in @hour..result {
    every stance: Stance { @ends.has(stance) == is_taken(@proposals, hour, stance) }
  }

  next_start = @proposals.get(@begun)?.period.start else limit
  next_end = @ends.values().min() else limit
  min(limit, min(next_start, next_end))
}
