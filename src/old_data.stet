// Works out what older builds didn't save, by the rules in README.md's "Data from older builds".
import time { Date }
import ./catalog { Needs }
import ./names { Name }
import ./network { Network }
import ./state { Pick, Portion, State, Visit }

// ## Which visit a pick's units are for

// Today's build saves at least one portion with every pick.
pub fn is_old(pick: Pick) -> Bool { pick.portions.is_empty() }

// Takes all of an order's picks, and gives portions to old ones. Releasing any units saves those of
// all its picks, so an order never has a mix.
pub fn with_portions(
  network: Network,
  state: State,
  order: Name,
  take picks: List<Pick>,
) -> List<Pick> {
  if not picks.any(pick => is_old(pick)) { return picks }

  some(:booked(booking)) = state.order(order) else panic("an order with picks is booked")
  visits =
    booking.visits.filter(visit => not visit.basket.is_empty()).sorted_by(visit => visit.date)
  plan = Plan { depot: booking.depot, first: visits[0], last: visits[visits.size - 1] }
  var wanted = plan.first_needs(network, picks, state.shipped_loads(order))
  picks.sort_by(pick => plan.days_late(network, pick.warehouse, pick.truck))
  for edit pick in picks {
    edit missing = wanted.get_or_insert(pick.item, 0)
    early = if pick.truck < plan.first.date { min(pick.units, missing) } else { 0 }
    missing -= early
    pick.portions = [
      Portion { visit: plan.first.date, units: early },
      Portion { visit: plan.last.date, units: pick.units - early },
    ].filter(portion => portion.units > 0)
  }

  picks
}

// An order's first and last visits that bring goods, which may be the same one.
data Plan { depot: Name, first: Visit, last: Visit }

// How late a truck is for the first visit. One whose route has gone was just in time, if it could
// be.
fn Plan.days_late(self, network: Network, warehouse: Name, truck: Date) -> Int {
  leaves = truck.day_number() - @first.date.day_number()
  route = network.route(warehouse, @depot) else return max(leaves + 1, 0)
  leaves + route.transit_days
}

// The most that the first visit may still need. Older builds didn't save what was in a shipped
// load, so this goes by the loads' trucks alone. A basket can't be counted once its bundle has left
// the catalog.
fn Plan.first_needs(self, network: Network, picks: [Pick], shipped: [(Name, Date)]) -> Needs {
  var unshipped = Needs()
  for pick in picks { unshipped.get_or_insert(pick.item, 0) += pick.units }

  if shipped.all(((warehouse, truck)) => @days_late(network, warehouse, truck) <= 0)
      and needs_of(network, @last) is some(later) {
    return Map.of_pairs(
      unshipped.map((item, units) => (item, max(units - (later.get(item) else 0), 0)))
    )
  }

  needs_of(network, @first) else unshipped
}

fn needs_of(network: Network, visit: Visit) -> Needs? {
  network.catalog.needs(visit.basket) catch _ { return none }
}
