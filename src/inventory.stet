// The warehouse's requests. Those that write edit a draft of the State, as in orders.stet.
import ./calendar { date_of }
import ./names { Name }
import ./network { Network }
import ./protocol { ShelfReport, Supply }
import ./state { State }

pub fn report(
  network: Network,
  state: State,
  warehouse: Name,
  item: Name,
  now: Moment,
) -> ShelfReport {
  today = network.warehouse_for(warehouse, item).time_zone.today(now)
  shelf = state.shelf(warehouse, item)
  ledger = state.ledger(warehouse, item, today)
  ShelfReport {
    version: shelf.version,
    on_hand: shelf.on_hand,
    batches: shelf.batches,
    promised: ledger.promised.sum(lot => lot.units),
    short_on: ledger.first_shortage(today).map(day => date_of(day)),
  }
}

// Bad news is accepted even if it leaves orders short, since quotes have to know about it.
pub fn set_supply(edit state: State, network: Network, supply: Supply, now: Moment) -> ShelfReport {
  var shelf = state.shelf(supply.warehouse, supply.item)
  shelf.replace(supply.version, supply.on_hand, supply.batches)
  state.put_shelf(supply.warehouse, supply.item, shelf)
  report(network, state, supply.warehouse, supply.item, now)
}
