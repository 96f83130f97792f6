// Finds the loads that a new network file has stranded, and picks their units again.
import time { Date }
import ./catalog { Needs }
import ./losses { harms_nobody, Loss, release }
import ./names { Name }
import ./network { Network }
import ./outlooks
import ./picking
import ./portions
import ./rejection { Rejection }
import ./soundness { misses_visit }
import ./state { Pick, State }
import ./terms { Setting, units_picked }

// The orders that have a stranded load, by their earliest stranded truck and then by name.
pub fn orders(network: Network, state: State, now: Moment) -> List<Name> {
  var found = List<(Date, Name)>()
  portions.each_order_with_picks(network, state, (order, picks) => {
    trucks = picks
      .filter(pick => pick.portions.any(portion => is_stranded(network, pick, portion.visit, now)))
      .map(pick => pick.truck)
    if trucks.min() is some(truck) { found.push((truck, order)) }
  })

  found.sorted().map(((_, order)) => order)
}

// The cutoff doesn't matter here, since the pick was in before it.
fn is_stranded(network: Network, pick: Pick, visit: Date, now: Moment) -> Bool {
  pick.truck.day_number() >= network.warehouses[pick.warehouse].time_zone.today(now)
    and misses_visit(network, pick, visit)
}

// Edits a draft of the State. It fails if any unit can't be placed, and the draft is then
// discarded, which leaves the whole order as it was.
pub fn pick_again(edit state: State, network: Network, order: Name, now: Moment) {
  claim state.is_repicked(order, old state) and state.only_repicks(order, old state)
  claim if succeeds {
    every item: Name {
      units_picked(state, order, item) == units_picked(old state, order, item)
    }
  }

  claim harms_nobody(network, old state, state, now)

  state.begin_repick(order)

  // As in a booking, the earlier visit picks first.
  losses = release(
    edit state,
    network,
    order,
    (pick, visit) => is_stranded(network, pick, visit, now),
  ).sorted_by(loss => loss.visit.day_number())
  for at, loss in losses {
    invariant harms_nobody(network, old state, state, now)
    invariant every item: Name {
      units_picked(state, order, item) + losses[at..].sum(later => later.units_of(item))
        == units_picked(old state, order, item)
    }

    place(edit state, network, order, loss, now)
  }
}

fn place(edit state: State, network: Network, order: Name, loss: Loss, now: Moment) {
  spec setting = Setting.at(network, loss.depot, now)
  claim state.only_repicks(order, old state) and harms_nobody(network, old state, state, now)
  claim if succeeds {
    picking.has_reserved(
      setting,
      order,
      old state,
      state,
      loss.visit.day_number(),
      item => loss.units_of(item),
    )
  }

  var needs = Needs()
  needs[loss.item] = loss.units
  day = loss.visit.day_number()
  goods = outlooks.goods_for_order(network, state, order, loss.depot, needs, now, day)
  if not goods.cover(needs, day) { fail Rejection.date_gone }
  picking.reserve(edit state, order, loss.depot, goods, needs, day, proof_only(setting))
}
