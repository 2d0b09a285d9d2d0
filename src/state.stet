// The stored data, and the rules that every change to it has to follow.
import server/saved_state
import server/store
import ./geography { Position }
import ./leases { Leases }
import ./names { Place, Wagon }
import ./rejection { Rejection }

pub data State {
  places: store.Table<Place, Position> = store.Table(),
  wagons: store.Table<Wagon, Leases> = store.Table(),
}

pub State is store.Tables

pub const database = saved_state.Database<State>.new()

pub State is saved_state.Stored {
  fn rules(_before: State, _after: State, edit _tx: saved_state.Tx) {}
}

pub fn State.leases(self, wagon: Wagon) -> Leases {
  @wagons.get(wagon) else fail Rejection.unknown_wagon
}
