// Which visit each of a pick's units is for. Older builds didn't save that, so this works it out,
// by the rule in README.md.
import time { Date }
import ./calendar { Day }
import ./catalog { Needs }
import ./names { Name }
import ./network { Network }
import ./state { Pick, Portion, State, Visit }
import ./terms { units_picked }

// An order's first and last visits that bring goods, which may be the same one.
data Plan { depot: Name, first: Visit, last: Visit }

// The order's picks, each with its portions. Releasing any units saves those of all its picks, so
// an order never has a mix.
pub fn picks_of(network: Network, state: State, order: Name) -> List<Pick> {
  fill_in(network, state, order, state.picks_of(order))
}

// The same, for a caller that has already read all of the order's picks.
pub fn fill_in(network: Network, state: State, order: Name, take picks: List<Pick>) -> List<Pick> {
  if picks.all(pick => not pick.portions.is_empty()) { return picks }

  some(:booked(booking)) = state.order(order) else panic("an order with picks is booked")
  visits =
    booking.visits.filter(visit => not visit.basket.is_empty()).sorted_by(visit => visit.date)
  plan = Plan { depot: booking.depot, first: visits[0], last: visits[visits.size - 1] }
  var wanted = plan.first_needs(network, picks, state.shipped_loads(order))
  picks.sort_by(pick => plan.days_late(network, pick.warehouse, pick.truck))
  for edit pick in picks {
    edit missing = wanted.get_or_insert(pick.item, 0)
    early = if pick.truck < plan.first.date { min(pick.units, missing) } else { 0 }
    missing -= early
    pick.portions = [
      Portion { visit: plan.first.date, units: early },
      Portion { visit: plan.last.date, units: pick.units - early },
    ].filter(portion => portion.units > 0)
  }

  picks
}

spec fn leaves_the_same(before: State, after: State) -> Bool {
  every warehouse: Name, item: Name, today: Day, day: Int {
    after.books().left_on(warehouse, item, today, day)
      == before.books().left_on(warehouse, item, today, day)
  }
}

// The units that were for the visit on `from` stay on their trucks, and are for the one on `to`.
pub fn redate(edit state: State, order: Name, from: Date, to: Date) {
  claim state.only_repicks(order, old state) and leaves_the_same(old state, state)
  claim every item: Name {
    units_picked(state, order, item) == units_picked(old state, order, item)
  }

  for pick in state.picks_of(order) {
    invariant state.only_repicks(order, old state) and leaves_the_same(old state, state)
    invariant every item: Name {
      units_picked(state, order, item) == units_picked(old state, order, item)
    }

    portions = pick.portions.map(portion => Portion {
      ..portion,
      visit: if portion.visit == from { to } else { portion.visit },
    })

    if portions != pick.portions { state.reduce_pick(order, pick, 0, portions) }
  }
}

// How late a truck is for the first visit. One whose route has gone was just in time, if it could
// be.
fn Plan.days_late(self, network: Network, warehouse: Name, truck: Date) -> Int {
  leaves = truck.day_number() - @first.date.day_number()
  route = network.route(warehouse, @depot) else return max(leaves + 1, 0)
  leaves + route.transit_days
}

// The most that the first visit may still need. What was in a shipped load isn't saved, and a
// basket can't be counted once its bundle has left the catalog.
fn Plan.first_needs(self, network: Network, picks: [Pick], shipped: [(Name, Date)]) -> Needs {
  var unshipped = Needs()
  for pick in picks { unshipped.get_or_insert(pick.item, 0) += pick.units }

  if shipped.all(((warehouse, truck)) => @days_late(network, warehouse, truck) <= 0)
      and needs_of(network, @last) is some(later) {
    return Map.of_pairs(
      unshipped.map((item, units) => (item, max(units - (later.get(item) else 0), 0)))
    )
  }

  needs_of(network, @first) else unshipped
}

fn needs_of(network: Network, visit: Visit) -> Needs? {
  network.catalog.needs(visit.basket) catch _ { return none }
}
