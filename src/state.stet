// The stored data, and the rules that every change to it has to follow.
import server/saved_state
import server/store
import ./geography { Atlas }
import ./leases { Leases }
import ./names { Party, Reference, Wagon }
import ./rejection { Rejection }
import ./report { Report }

pub type Revision = Int where it >= 1

// A withdrawal stays on file, so that a late copy of its report can't bring that back.
pub type Content = report(Wagon, Report) | withdrawn

pub data Filing { revision: Revision, content: Content }

pub data FilingIndexes { wagon: store.Index<(Wagon, Party)> }

pub FilingIndexes is store.Indexes<(Party, Reference), Filing> {
  fn add_keys(edit self, key: (Party, Reference), filing: Filing) {
    (author, _) = key
    if filing.content is :report(wagon, _) { @wagon.add((wagon, author)) }
  }
}

pub data State {
  places: Atlas = store.Table(),
  wagons: store.Table<Wagon, Leases> = store.Table(),
  filings: store.Table<(Party, Reference), Filing, store.InMemory, FilingIndexes> = store.Table(),
}

pub State is store.Tables

pub const database = saved_state.Database<State>.new()

pub State is saved_state.Stored {
  fn rules(_before: State, _after: State, edit _tx: saved_state.Tx) {}
}

pub fn State.leases(self, wagon: Wagon) -> Leases {
  @wagons.get(wagon) else fail Rejection.unknown_wagon
}
