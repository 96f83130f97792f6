// Finds the loads that a new network file has stranded, and picks their units again.
part proofs/stranded

import time { Date }
import ./catalog { Needs }
import ./names { Name }
import ./network { Network }
import ./outlooks
import ./picking
import ./portions
import ./rejection { Rejection }
import ./state { Pick, raises_row, State }
import ./terms { Setting, units_picked }

// Units that a visit has lost with their truck.
data Loss { depot: Name, visit: Date, item: Name, units: Size }

spec fn Loss.units_of(self, item: Name) -> Int {
  if @item == item { @units } else { 0 }
}

spec fn harms_nobody(network: Network, before: State, after: State, now: Moment) -> Bool {
  every depot: Name {
    Setting.at(network, depot, now).orders_stay_covered(before.books(), after.books())
  }
}

// The orders that have a stranded load, by their earliest stranded truck and then by name.
pub fn orders(network: Network, state: State, now: Moment) -> List<Name> {
  var found = List<(Date, Name)>()
  for order in state.orders_with_picks() {
    trucks = portions.picks_of(network, state, order)
      .filter(pick => pick.portions.any(portion => is_stranded(network, pick, portion.visit, now)))
      .map(pick => pick.truck)
    if trucks.min() is some(truck) { found.push((truck, order)) }
  }

  found.sorted().map(((_, order)) => order)
}

// The cutoff doesn't matter here, since the pick was in before it.
fn is_stranded(network: Network, pick: Pick, visit: Date, now: Moment) -> Bool {
  warehouse = network.warehouses[pick.warehouse]
  truck = pick.truck.day_number()
  if truck < warehouse.time_zone.today(now) { return false }
  route = network.route(pick.warehouse, pick.depot) else return true
  not route.runs_on(warehouse, truck) or truck + route.transit_days > visit.day_number()
}

// Edits a draft of the State. It fails if any unit can't be placed, and the draft is then
// discarded, which leaves the whole order as it was.
pub fn pick_again(edit state: State, network: Network, order: Name, now: Moment) {
  claim state.is_repicked(order, old state) and state.only_repicks(order, old state)
  claim if succeeds {
    every item: Name {
      units_picked(state, order, item) == units_picked(old state, order, item)
    }
  }

  claim harms_nobody(network, old state, state, now)

  state.begin_repick(order)

  // As in a booking, the earlier visit picks first.
  losses = release(edit state, network, order, now).sorted_by(loss => loss.visit.day_number())
  for at, loss in losses {
    invariant harms_nobody(network, old state, state, now)
    invariant every item: Name {
      units_picked(state, order, item) + losses[at..].sum(later => later.units_of(item))
        == units_picked(old state, order, item)
    }

    place(edit state, network, order, loss, now)
  }
}

// Takes the order's stranded units off their trucks.
fn release(edit state: State, network: Network, order: Name, now: Moment) -> List<Loss> {
  claim state.only_repicks(order, old state) and harms_nobody(network, old state, state, now)
  claim every item: Name {
    units_picked(state, order, item) + result.sum(loss => loss.units_of(item))
      == units_picked(old state, order, item)
  }

  var losses = List<Loss>()
  for pick in portions.picks_of(network, state, order) {
    invariant state.only_repicks(order, old state)
    invariant harms_nobody(network, old state, state, now)
    invariant every item: Name {
      units_picked(state, order, item) + losses.sum(loss => loss.units_of(item))
        == units_picked(old state, order, item)
    }

    lost = pick.portions
      .filter(portion => is_stranded(network, pick, portion.visit, now))
      .map(portion => Loss {
        depot: pick.depot,
        visit: portion.visit,
        item: pick.item,
        units: portion.units,
      })

    kept = pick.portions.filter(portion => not is_stranded(network, pick, portion.visit, now))
    spec before = state
    state.reduce_pick(order, pick, lost.sum(loss => loss.units), kept)
    proof losses_are_counted(order, before, state, pick, lost)
    losses.append(lost)
  }

  losses
}

fn place(edit state: State, network: Network, order: Name, loss: Loss, now: Moment) {
  spec setting = Setting.at(network, loss.depot, now)
  claim state.only_repicks(order, old state) and harms_nobody(network, old state, state, now)
  claim if succeeds {
    picking.has_reserved(
      setting,
      order,
      old state,
      state,
      loss.visit.day_number(),
      item => loss.units_of(item),
    )
  }

  var needs = Needs()
  needs[loss.item] = loss.units
  day = loss.visit.day_number()
  outlook = outlooks.gather_for_order(network, state, order, loss.depot, needs, now, day)
  if not outlook.has_goods(needs, day) { fail Rejection.date_gone }
  picking.reserve(edit state, order, loss.depot, outlook, needs, day, proof_only(setting))
}
