// A proposal is an offer or a ruling, which says who should pay for some of a wagon's hours.
import ./hours { Period }
import ./names { lessor, Party }
import ./rejection { Rejection }

pub table Kind | verb: Str {
  offer        | "OFFER"
  ruling       | "RULE"
}

// What a proposal says of each of its hours.
pub data Stance { kind: Kind, author: Party, railway: Party }
  where railway != lessor and (kind is :offer or author == lessor)

pub data Proposal { stance: Stance, period: Period }

pub fn Stance.concerns(self, party: Party) -> Bool {
  party == lessor or party == @author or party == @railway
}

// A proposal as its author sends it. It can't name its author, who is whoever signed in.
pub data Terms { kind: Kind, period: Period, railway: Party }

pub fn Terms.signed_by(self, author: Party) -> Proposal {
  if @kind is :ruling and author != lessor { fail Rejection.lessor_only }
  if @railway == lessor { fail Rejection.not_railway }
  Proposal { stance: Stance { kind: @kind, author, railway: @railway }, period: @period }
}
