// Goes forward through a wagon's hours, and keeps track of the stances that its proposals take.
import ./hours { Hour }
import ./proposal { Proposal, Stance }

pub type Sweep {
  proposals: List<Proposal>,  // in order of their starts
  begun: Size = 0,
  pub readonly hour: Int = -1,

  // When each stance on the hour runs out. Thousands of proposals may overlap, but each of their
  // authors has only a few different stances.
  ends: Map<Stance, Hour> = Map(),
}

pub fn Sweep.new(proposals: [Proposal]) -> Sweep {
  Sweep { proposals: proposals.sorted_by(proposal => proposal.period.start) }
}

pub fn Sweep.move_to(edit self, hour: Hour) {
  require hour >= @hour

  while @begun < @proposals.size and @proposals[@begun].period.start <= hour {
    Proposal { stance, period } = @proposals[@begun]
    @ends[stance] = max(period.end, @ends.get(stance) else 0)
    @begun += 1
  }

  @ends.retain((_, end) => end > hour)
  @hour = hour
}

pub fn Sweep.stances(self) -> List<Stance> { @ends.keys() }

// Returns the next hour whose stances may be different, or the limit if that comes first.
pub fn Sweep.next_change(self, limit: Hour) -> Hour {
  next_start = @proposals.get(@begun)?.period.start else limit
  next_end = @ends.values().min() else limit
  min(limit, min(next_start, next_end))
}
