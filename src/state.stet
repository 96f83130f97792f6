// The saved data. Its parts in state/ have the rows' types, the rules that every change has to
// follow, and the code that reads and writes each table.
part state/rows, state/rules, state/stock, state/orders, state/picks, state/shipments, state/crews
part books, proofs/books

import time { Date }
import server/saved_state
import server/store
import ./calendar { date_of, Day, first_possible_day, last_possible_day }
import ./catalog { Basket, Needs }
import ./crews { no_work, Workload }
import ./names { Name }
import ./network { Network, PostalCode }
import ./shelves { Shelf }
import ./stock { balance, can_spare, Ledger, Lot, total_by }

data PickIndexes { truck: store.Index<(Name, Date)> }

PickIndexes is store.Indexes<PickKey, Pick> {
  fn add_keys(edit self, _key: PickKey, pick: Pick) { @truck.add((pick.warehouse, pick.truck)) }
}

// The rows are in this order already, but a proof can't follow a walk that starts from a Date.
data WorkloadIndexes { day: store.Index<(Name, Int)> }

WorkloadIndexes is store.Indexes<(Name, Date), Workload> {
  fn add_keys(edit self, key: (Name, Date), _workload: Workload) {
    @day.add((key.0, key.1.day_number()))
  }
}

pub type State {
  shelves: store.Table<(Name, Name), Shelf> = store.Table(),  // by warehouse and item
  orders: store.Table<Name, Order> = store.Table(),
  picks: store.Table<PickKey, Pick, store.InMemory, PickIndexes> = store.Table(),
  // by order, warehouse and truck
  shipped_at: store.Table<(Name, Name, Date), Moment> = store.Table(),
  loads: store.Table<(Name, Name, Date), Load> = store.Table(),  // Older builds saved none.

  // These add up the picks and the visits, so that a quote doesn't have to read every order.
  promised: store.Table<(Name, Name, Date), Total> = store.Table(),  // by warehouse, item and truck
  // by depot and day
  workloads: store.Table<(Name, Date), Workload, store.InMemory, WorkloadIndexes> = store.Table(),

  // How often each order has been picked again. The rules only look at whether a change raised it.
  repicks: store.Table<Name, Size, store.Unsaved> = store.Table(),
}

pub State is store.Tables

pub const database = saved_state.Database<State>.new()

pub fn State.new() -> State { State {} }

// A warehouse, an item or a depot that open orders use, and that the network doesn't have. If it
// had been renamed, quotes would overlook those orders.
pub fn State.name_missing_from(self, network: Network, now: Moment) -> Name? {
  for (warehouse, item, _) in @promised.all().keys() {
    if not network.warehouses.has(warehouse) { return warehouse }
    if not network.catalog.items.has(item) { return item }
  }

  for pick in @picks.all().values() {
    if not network.depots.has(pick.depot) { return pick.depot }
  }

  // The depot's time zone is gone with it, and its date may be a day behind UTC's.
  earliest_today = time.date(now - 24h)
  for (depot, date) in @workloads.all().keys() {
    if date >= earliest_today and not network.depots.has(depot) { return depot }
  }

  none
}
