// One party's word on one handover of a wagon.
import ./names { Party, Place }

pub type Side = gave | received

pub data Report { side: Side, giver: Party, receiver: Party, place: Place, time: Moment }
  where giver != receiver

pub fn Report.author(self) -> Party {
  match @side {
    :gave => @giver
    :received => @receiver
  }
}

pub fn Report.names(self, party: Party) -> Bool { party == @giver or party == @receiver }

// A report as its author sends it. It can't name its author, who is whoever signed in.
pub data Unsigned { side: Side, other: Party, place: Place, time: Moment }

// Returns none if the author would be handing the wagon to itself.
pub fn Unsigned.signed_by(self, author: Party) -> Report? {
  claim (result is none) == (author == @other)
  claim if result is some(report) { report.author() == author and report.names(@other) }

  if author == @other { return none }
  (giver, receiver) = match @side {
    :gave => (author, @other)
    :received => (@other, author)
  }

  Report { side: @side, giver, receiver, place: @place, time: @time }
}
