// The saved data, and the rules that every change to it has to follow.
import server/saved_state
import server/store
import ./calendar { Day }
import ./names { Name, Units }
import ./shelves { Batch, Shelf }
import ./stock { Ledger }

pub type State {
  shelves: store.Table<(Name, Name), Shelf> = store.Table(),  // by warehouse and item
}

pub State is store.Tables

pub const database = saved_state.Database<State>.new()

pub fn State.new() -> State { State {} }

pub State is saved_state.Stored {
  // This runs after every change, and nothing is saved if a rule is broken.
  fn rules(_before: State, _after: State, edit _tx: saved_state.Tx) {}
}

pub fn State.shelf(self, warehouse: Name, item: Name) -> Shelf {
  @shelves.get((warehouse, item)) else Shelf {}
}

pub fn State.put_shelf(edit self, warehouse: Name, item: Name, take shelf: Shelf) {
  @shelves.put((warehouse, item), shelf)
}

pub fn State.ledger(self, warehouse: Name, item: Name, today: Day) -> Ledger {
  shelf = @shelf(warehouse, item)
  Ledger { on_hand: shelf.on_hand, batches: shelf.expected_lots(today) }
}
