// Takes some of an order's units off their trucks, so that they can be picked again.
part proofs/losses

import time { Date }
import ./names { Name }
import ./network { Network }
import ./picking
import ./portions
import ./state { Pick, raises_row, State }
import ./terms { Setting, units_picked }

// Units that a visit no longer has on a truck.
pub data Loss { depot: Name, visit: Date, item: Name, units: Size }

pub spec fn Loss.units_of(self, item: Name) -> Int {
  if @item == item { @units } else { 0 }
}

pub spec fn harms_nobody(network: Network, before: State, after: State, now: Moment) -> Bool {
  every depot: Name {
    Setting.at(network, depot, now).orders_stay_covered(before.books(), after.books())
  }
}

// Takes a pick's units for a visit off their truck wherever `is_lost` says so.
pub fn release(
  edit state: State,
  network: Network,
  order: Name,
  is_lost: pure fn(Pick, Date) -> Bool,
) -> List<Loss> {
  claim state.only_repicks(order, old state)
  claim every now: Moment { harms_nobody(network, old state, state, now) }
  claim every item: Name {
    units_picked(state, order, item) + result.sum(loss => loss.units_of(item))
      == units_picked(old state, order, item)
  }

  var losses = List<Loss>()
  for pick in portions.picks_of(network, state, order) {
    invariant state.only_repicks(order, old state)
    invariant every now: Moment { harms_nobody(network, old state, state, now) }

    lost = pick.portions.filter(portion => is_lost(pick, portion.visit)).map(portion => Loss {
      depot: pick.depot,
      visit: portion.visit,
      item: pick.item,
      units: portion.units,
    })

    // A pick that loses nothing is written too, which saves the portions of an older build's.
    kept = pick.portions.filter(portion => not is_lost(pick, portion.visit))
    spec before = state
    state.reduce_pick(order, pick, lost.sum(loss => loss.units), kept)
    proof losses_are_counted(order, before, state, pick, lost)
    losses.append(lost)
  }

  losses
}
