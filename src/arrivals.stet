// When shipped loads reach the crew, which is as early as their visits can move.
import time { Date }
import ./calendar { date_of, Day, first_possible_day }
import ./names { Name }
import ./network { Network }
import ./state { Arrivals, Booking, Portion, State, Visit }
import ./terms { Setting }

pub data Trip { warehouse: Name, depot: Name, truck: Date }

// The truck runs, and its day hasn't passed. Its cutoff is for new orders, and not for loading.
pub fn Trip.can_load(self, network: Network, now: Moment) -> Bool {
  claim result == Setting.at(network, @depot, now).can_load(@warehouse, @truck.day_number())

  route = network.route(@warehouse, @depot) else return false
  (warehouse, truck) = (network.warehouses[@warehouse], @truck.day_number())
  truck >= warehouse.time_zone.today(now) and route.runs_on(warehouse, truck)
}

// A load whose truck doesn't run goes on the route's next one that does, if there's one.
pub fn Trip.arrival(self, network: Network) -> Date? {
  claim every now: Moment, day: Day {
    (result is some(date) and date.day_number() <= day)
      == Setting.at(network, @depot, now).can_bring(@warehouse, @truck.day_number(), day)
  }

  route = try network.route(@warehouse, @depot)
  truck = try route.next_truck(network.warehouses[@warehouse], @truck.day_number())
  date_of(truck + route.transit_days)
}

// The whole route has gone, but the truck's day has passed, so the load is taken to have left.
fn Trip.has_outlived_route(self, network: Network, now: Moment) -> Bool {
  claim result
    == Setting.at(network, @depot, now).has_outlived_route(@warehouse, @truck.day_number())

  if network.route(@warehouse, @depot) is not none { return false }

  // The warehouse may have gone too, along with its clock.
  clock = network.warehouses.get(@warehouse)?.time_zone else network.depots[@depot].time_zone
  @truck.day_number() < clock.today(now)
}

// If no `portions` say which visits the load is for, it counts for each that it could be for. With
// no truck, it's due on the visit's own date.
pub fn Trip.arrivals(self, network: Network, visits: [Visit], portions: [Portion]) -> Arrivals {
  var arrivals = Arrivals()
  for at, visit in visits {
    could_be_for = not visit.basket.is_empty() and @truck < visit.date
    if could_be_for
        and (portions.is_empty() or portions.any(portion => portion.visit == visit.date)) {
      arrivals[at] = @arrival(network) else visit.date
    }
  }

  arrivals
}

// The day from which the crew has all that has shipped for the visits on `date`, or none if it
// never will. This looks at their picks, so ask before those are given up.
pub fn latest(
  network: Network,
  state: State,
  order: Name,
  booking: Booking,
  date: Date,
  now: Moment,
) -> Day? {
  latest_of(network, state, order, booking, state.shipped_loads(order), date, now)
}

// The same, for a caller that has already read the order's `shipped_loads`.
pub fn latest_of(
  network: Network,
  state: State,
  order: Name,
  booking: Booking,
  loads: [(Name, Date)],
  date: Date,
  now: Moment,
) -> Day? {
  spec setting = Setting.at(network, booking.depot, now)
  claim if result is some(first) and identical(loads, state.shipped_loads(order)) {
    every later: Day {
      later < first or setting.has_loads_by(state, order, booking.visits, date, later)
    }
  }

  if not network.depots.has(booking.depot) { return none }

  var day = first_possible_day
  for done, (warehouse, truck) in loads {
    invariant every trip in loads[..done] {
      if state.load(order, trip.0, trip.1) is some(load) {
        every later: Day {
          later < day
            or setting.has_load_by(trip.0, trip.1, load.arrivals, booking.visits, date, later)
        }
      }
    }

    trip = Trip { warehouse, depot: booking.depot, truck }

    // A load that wasn't saved is from an older build, and so from before any move.
    saved = state.load(order, warehouse, truck)
    if saved is none and has_shipped_nothing(state, order, booking, date) { continue }
    arrivals = saved?.arrivals else trip.arrivals(network, booking.first_visits(), [])
    day = max(day, try trip.arrival_for(network, arrivals, booking.visits, date, now))
  }

  day
}

// As `latest`, for one load.
fn Trip.arrival_for(
  self,
  network: Network,
  arrivals: Arrivals,
  visits: [Visit],
  date: Date,
  now: Moment,
) -> Day? {
  spec setting = Setting.at(network, @depot, now)
  claim if result is some(first) {
    every later: Day {
      later < first or setting.has_load_by(@warehouse, @truck, arrivals, visits, date, later)
    }
  }

  var day = first_possible_day
  for at, due in arrivals {
    if visits[at].date != date { continue }

    // A new schedule can make a load later than it was due, but never sooner.
    arrival = if @has_outlived_route(network, now) { due } else { try @arrival(network) }
    day = max(day, max(due.day_number(), arrival.day_number()))
  }

  day
}

// The picks for the visits on `date` still hold their whole baskets. That's never so of a bundle,
// which may have had other items when it was booked.
fn has_shipped_nothing(state: State, order: Name, booking: Booking, date: Date) -> Bool {
  var missing = Map<Name, Int>()
  for visit in booking.visits.filter(visit => visit.date == date) {
    for product, quantity in visit.basket { missing.get_or_insert(product, 0) += quantity }
  }

  for pick in state.picks_of(order) {
    for portion in pick.portions {
      if portion.visit == date { missing.get_or_insert(pick.item, 0) -= portion.units }
    }
  }

  missing.all((_, units) => units == 0)
}
