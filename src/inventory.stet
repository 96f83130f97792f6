// The warehouse's requests. Those that write edit a draft of the State, as in orders.stet.
import ./arrivals { Trip }
import ./calendar { date_of }
import ./names { Name }
import ./network { Network }
import ./old_data
import ./protocol { PickLine, PickList, PickQuery, Receipt, ShelfReport, Shipment, Supply }
import ./rejection { Rejection }
import ./state { Load, Pick, State, Visit }
import ./terms { Setting }

const picks_per_page = 20

// A larger load gets a page to itself. This many lines fit in a datagram with the longest names.
const max_picks_per_page = 200

pub fn report(
  network: Network,
  state: State,
  warehouse: Name,
  item: Name,
  now: Moment,
) -> ShelfReport {
  today = network.warehouse_for(warehouse, item).time_zone.today(now)
  shelf = state.shelf(warehouse, item)
  ledger = state.ledger(warehouse, item, today)
  ShelfReport {
    version: shelf.version,
    on_hand: shelf.on_hand,
    batches: shelf.batches,
    promised: ledger.promised.sum(lot => lot.units),
    short_on: ledger.first_shortage(today).map(day => date_of(day)),
  }
}

// Bad news is accepted even if it leaves orders short, since quotes have to know about it.
pub fn set_supply(edit state: State, network: Network, supply: Supply, now: Moment) -> ShelfReport {
  // A count that's repeated or late changes nothing.
  spec before = (old state).shelf(supply.warehouse, supply.item)
  claim if before.version != supply.version { state.shelf(supply.warehouse, supply.item) == before }

  // One that's confirmed is what the shelf has.
  claim if succeeds {
    state.shelf(supply.warehouse, supply.item).on_hand == supply.on_hand
      and state.shelf(supply.warehouse, supply.item).batches == supply.batches
  }

  var shelf = state.shelf(supply.warehouse, supply.item)
  shelf.replace(supply.version, supply.on_hand, supply.batches)
  state.put_shelf(supply.warehouse, supply.item, shelf)
  report(network, state, supply.warehouse, supply.item, now)
}

// A page ends between loads, since shipping a load takes all of its picks off the list, including
// any that the warehouse hasn't seen yet.
pub fn list_picks(network: Network, state: State, query: PickQuery) -> PickList {
  if not network.warehouses.has(query.warehouse) { fail Rejection.unknown_warehouse }
  ahead = state.picks_through(query.warehouse, query.through, query.cursor, max_picks_per_page)
  var size = 0
  for load in ahead.items.chunks_by(((order, pick)) => (order, pick.truck)) {
    if size > 0 and size + load.size > picks_per_page { break }
    size += load.size
  }

  page = state.picks_through(query.warehouse, query.through, query.cursor, size)
  picks = page.items.map(((order, pick)) => PickLine {
    order,
    truck: pick.truck,
    depot: pick.depot,
    item: pick.item,
    units: pick.units,
  })

  PickList { picks, next: page.next }
}

// The units leave the shelf and stop being promised in the same change, so they're never counted
// twice or missed.
pub fn ship(edit state: State, network: Network, shipment: Shipment, now: Moment) {
  claim if succeeds {
    state.has_shipped(shipment.order, shipment.warehouse, shipment.truck)
  }

  // A copy that's repeated or late changes nothing.
  claim if (old state).has_shipped(shipment.order, shipment.warehouse, shipment.truck) {
    succeeds and identical(state, old state)
  }

  // A load ships only on a truck that's there to take it, and no such truck is said to have gone.
  claim if not (old state).has_shipped(shipment.order, shipment.warehouse, shipment.truck)
      and (old state).order(shipment.order) is some(:booked(booking)) {
    if Setting.at(network, booking.depot, now)
        .can_load(shipment.warehouse, shipment.truck.day_number()) {
      never fails Rejection.truck_gone
    } else {
      fails and identical(state, old state)
    }
  }

  Shipment { order, warehouse, truck } = shipment
  if state.has_shipped(order, warehouse, truck) { return }
  if state.order(order) is some(:canceled) { fail Rejection.order_canceled }
  picks = state.picks_of(order).filter(pick => pick.warehouse == warehouse and pick.truck == truck)
  if picks.is_empty() { fail Rejection.no_such_pick }
  some(:booked(booking)) = state.order(order) else panic("an order with picks is booked")
  trip = Trip { warehouse, depot: booking.depot, truck }
  if not trip.can_load(network, now) { fail Rejection.truck_gone }

  for pick in picks {
    invariant state.only_drops_load(order, warehouse, truck, old state)

    // This is why a shipment keeps the store's rule about versions.
    invariant state.versions_rise_from(old state)

    var shelf = state.shelf(warehouse, pick.item)
    shelf.take_out(pick.units)
    state.put_shelf(warehouse, pick.item, shelf)
    state.remove_pick(order, pick)
  }

  // A load may leave ahead of its day, but not with units that an earlier truck needs.
  today = network.warehouses[warehouse].time_zone.today(now)
  for pick in picks {
    shortage = state.ledger(warehouse, pick.item, today).first_shortage(today)
    if shortage is some(day) and day < truck.day_number() { fail Rejection.needed_sooner }
  }

  state.mark_shipped(order, warehouse, truck, now)
  state.add_load(order, warehouse, truck, load_of(network, trip, booking.visits, picks))
}

fn load_of(network: Network, trip: Trip, visits: [Visit], picks: [Pick]) -> Load {
  Load {
    items: Map.of(picks, pick => (pick.item, Int(pick.units))),
    arrivals: if picks.all(pick => old_data.is_old(pick)) {
      old_data.due_dates(network, trip, visits)
    } else {
      trip.due_dates(network, visits, picks)
    },
  }
}

// What a shipment took. It's read from what was saved, so that a repeat gets the same reply.
pub fn receipt(state: State, shipment: Shipment) -> Receipt {
  Receipt { items: state.load(shipment.order, shipment.warehouse, shipment.truck)?.items }
}
