// The rules that every change to the saved data has to follow.
part of state

pub State is saved_state.Stored {
  // This runs after every change, and nothing is saved if a rule is broken.
  fn rules(before: State, after: State, edit tx: saved_state.Tx) {
    tx.guard_rule("no order takes units that another needs", takes_only_spare_units(before, after))
    tx.guard_rule(
      "the promised units are the sum of the orders' picks",
      totals_follow_picks(before, after),
    )
    tx.guard_rule(
      "the workloads are the sum of the booked visits",
      workloads_follow_orders(before, after),
    )
    tx.guard_rule("no pick joins a load that has shipped", picks_can_ship(before, after))

    // The rest are why a datagram that's repeated or late can't do anything twice.
    kept_orders = tx.keeps_rule(
      "an order is never forgotten, and can only be moved or canceled",
      orders_are_final(before, after),
    )
    proved require kept_orders

    kept_picks = tx.keeps_rule(
      "a pick comes with a new order, and stays until it's shipped, canceled, moved or picked again",
      picks_are_final(before, after),
    )
    proved require kept_picks

    kept_shipments =
      tx.keeps_rule("a shipment is never forgotten", shipments_are_final(before, after))
    proved require kept_shipments

    kept_versions =
      tx.keeps_rule("each change to a shelf raises its version", versions_rise(before, after))
    proved require kept_versions
  }
}

// This doesn't know the warehouse's date, so it's more lenient than a quote about late batches.
fn takes_only_spare_units(before: State, after: State) -> Bool {
  after.promised.all_changes(before.promised, ((warehouse, item, truck), was, now) => {
    (now?.units else 0) <= (was?.units else 0)
      or after.ledger(warehouse, item, 0).first_shortage(truck.day_number()) is none
  })
}

fn totals_follow_picks(before: State, after: State) -> Bool {
  after.picks.totals_match(
    before.picks,
    pick => (pick.warehouse, pick.item, pick.truck),
    pick => pick.units,
    after.promised,
    before.promised,
    total => total.units,
  )
}

// Whether each day's workload has moved by as much as the visits of the orders that changed.
fn workloads_follow_orders(before: State, after: State) -> Bool {
  var gaps = Map<(Name, Date), Gap>()
  _ = after.orders.all_changes(before.orders, (_, was, now) => {
    for (order, sign) in [(was, -1), (now, 1)] {
      some(:booked(booking)) = order else continue
      for visit in booking.visits {
        edit gap = gaps.get_or_insert((booking.depot, visit.date), Gap {})
        gap.stops += sign
        if visit.collect { gap.collections += sign }
      }
    }

    true
  })

  _ = after.workloads.all_changes(before.workloads, (key, was, now) => {
    edit gap = gaps.get_or_insert(key, Gap {})
    gap.stops -= (now?.stops else 0) - (was?.stops else 0)
    gap.collections -= (now?.collections else 0) - (was?.collections else 0)
    true
  })

  gaps.all((_, gap) => gap == Gap {})
}

// How much more a change added to a day's visits than to its workload.
data Gap { stops: Int = 0, collections: Int = 0 }

fn picks_can_ship(before: State, after: State) -> Bool {
  after.picks.all_changes(before.picks, ((order, warehouse, truck, _), _, now) => {
    now is none or not after.has_shipped(order, warehouse, truck)
  })
}

fn orders_are_final(before: State, after: State) -> Bool {
  after.orders.all_changes(before.orders, (_, was, now) => {
    was is none
      or now is some(:canceled)
      or was is some(:booked(earlier)) and now is some(:booked(later)) and later.is_move_of(earlier)
  })
}

fn picks_are_final(before: State, after: State) -> Bool {
  after.picks.all_changes(before.picks, ((order, warehouse, truck, _), _, now) => {
    if after.is_repicked(order, before) or after.revision(order) > before.revision(order) {
      return true
    }

    if now is not none {
      return before.order(order) is none and after.order(order) is some(:booked(_))
    }

    after.order(order) is some(:canceled)
      or after.has_shipped(order, warehouse, truck)
        and not before.has_shipped(order, warehouse, truck)
  })
}

fn shipments_are_final(before: State, after: State) -> Bool {
  after.shipped_at.all_old_rows(before.shipped_at, _ => false)
    and after.loads.all_old_rows(before.loads, _ => false)
}

fn versions_rise(before: State, after: State) -> Bool {
  after.shelves.all_changes(before.shelves, (_, was, now) => {
    (now?.version else 0) > (was?.version else 0)
  })
}
