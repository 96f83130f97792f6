// Works out what older builds didn't save, by the rules in README.md's "Data from older builds".
import time { Date }
import ./arrivals { Trip }
import ./catalog { Needs }
import ./names { Name }
import ./network { Network }
import ./state { Arrivals, Booking, Pick, Portion, State, Visit }

// ## Which visit a pick's units are for

// Today's build saves at least one portion with every pick.
pub fn is_old(pick: Pick) -> Bool { pick.portions.is_empty() }

// Takes all of an order's picks, and gives portions to old ones. Releasing any units saves those of
// all its picks, so an order never has a mix.
pub fn with_portions(
  network: Network,
  state: State,
  order: Name,
  take picks: List<Pick>,
) -> List<Pick> {
  if not picks.any(pick => is_old(pick)) { return picks }

  some(:booked(booking)) = state.order(order) else panic("an order with picks is booked")
  visits =
    booking.visits.filter(visit => not visit.basket.is_empty()).sorted_by(visit => visit.date)
  plan = Plan { depot: booking.depot, first: visits[0], last: visits[visits.size - 1] }
  var wanted = plan.first_needs(network, picks, state.shipped_loads(order))
  picks.sort_by(pick => plan.days_late(network, pick.warehouse, pick.truck))
  for edit pick in picks {
    edit missing = wanted.get_or_insert(pick.item, 0)
    early = if pick.truck < plan.first.date { min(pick.units, missing) } else { 0 }
    missing -= early
    pick.portions = [
      Portion { visit: plan.first.date, units: early },
      Portion { visit: plan.last.date, units: pick.units - early },
    ].filter(portion => portion.units > 0)
  }

  picks
}

// An order's first and last visits that bring goods, which may be the same one.
data Plan { depot: Name, first: Visit, last: Visit }

// How late a truck is for the first visit. One whose route has gone was just in time, if it could
// be.
fn Plan.days_late(self, network: Network, warehouse: Name, truck: Date) -> Int {
  leaves = truck.day_number() - @first.date.day_number()
  route = network.route(warehouse, @depot) else return max(leaves + 1, 0)
  leaves + route.transit_days
}

// The most that the first visit may still need. Older builds didn't save what was in a shipped
// load, so this goes by the loads' trucks alone. A basket can't be counted once its bundle has left
// the catalog.
fn Plan.first_needs(self, network: Network, picks: [Pick], shipped: [(Name, Date)]) -> Needs {
  var unshipped = Needs()
  for pick in picks { unshipped.get_or_insert(pick.item, 0) += pick.units }

  if shipped.all(((warehouse, truck)) => @days_late(network, warehouse, truck) <= 0)
      and needs_of(network, @last) is some(later) {
    return Map.of_pairs(
      unshipped.map((item, units) => (item, max(units - (later.get(item) else 0), 0)))
    )
  }

  needs_of(network, @first) else unshipped
}

fn needs_of(network: Network, visit: Visit) -> Needs? {
  network.catalog.needs(visit.basket) catch _ { return none }
}

// ## Which visits a shipped load is for

// Stands in for `Trip.due_dates` if nothing says. The load counts for each visit that it could be
// for, and if it has no truck, it's due on the visit's own date.
pub fn due_dates(network: Network, trip: Trip, visits: [Visit]) -> Arrivals {
  var dates = Arrivals()
  for at, visit in visits {
    if not visit.basket.is_empty() and trip.truck < visit.date {
      dates[at] = trip.scheduled_arrival(network) else visit.date
    }
  }

  dates
}

// For a question about the visits on `date`, and no others. The builds that saved no loads had no
// moves, so the load shipped for the visits as they were first booked.
pub fn due_dates_of_unsaved_load(
  network: Network,
  state: State,
  order: Name,
  booking: Booking,
  trip: Trip,
  date: Date,
) -> Arrivals {
  if has_shipped_nothing(state, order, booking, date) { return Arrivals() }
  due_dates(network, trip, booking.first_visits())
}

// The picks for the visits on `date` still hold their whole baskets. That's never so of a bundle,
// which may have had other items when it was booked.
fn has_shipped_nothing(state: State, order: Name, booking: Booking, date: Date) -> Bool {
  var missing = Map<Name, Int>()
  for visit in booking.visits.filter(visit => visit.date == date) {
    for product, quantity in visit.basket { missing.get_or_insert(product, 0) += quantity }
  }

  for pick in state.picks_of(order) {
    for portion in pick.portions {
      if portion.visit == date { missing.get_or_insert(pick.item, 0) -= portion.units }
    }
  }

  missing.all((_, units) => units == 0)
}
