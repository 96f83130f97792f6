// When shipped loads reach the crew, which is as early as their visits can move.
import time { Date }
import ./calendar { date_of, Day, first_possible_day }
import ./names { Name }
import ./network { Network }
import ./old_data
import ./state { Arrivals, Booking, Pick, State, Visit }
import ./terms { Setting }

pub data Trip { warehouse: Name, depot: Name, truck: Date }

// The truck runs, and its day hasn't passed. Its cutoff is for new orders, and not for loading.
pub fn Trip.can_load(self, network: Network, now: Moment) -> Bool {
  claim result == Setting.at(network, @depot, now).can_load(@warehouse, @truck.day_number())

  route = network.route(@warehouse, @depot) else return false
  (warehouse, truck) = (network.warehouses[@warehouse], @truck.day_number())
  truck >= warehouse.time_zone.today(now) and route.runs_on(warehouse, truck)
}

// When a load gets there by today's network file. If its truck doesn't run, it goes on the route's
// next one that does, if there's one.
pub fn Trip.scheduled_arrival(self, network: Network) -> Date? {
  claim every now: Moment, day: Day {
    (result is some(date) and date.day_number() <= day)
      == Setting.at(network, @depot, now).can_bring(@warehouse, @truck.day_number(), day)
  }

  route = try network.route(@warehouse, @depot)
  truck = try route.next_truck(network.warehouses[@warehouse], @truck.day_number())
  date_of(truck + route.transit_days)
}

// The whole route has gone, but the truck's day has passed, so the load is taken to have left.
fn Trip.has_outlived_route(self, network: Network, now: Moment) -> Bool {
  claim result
    == Setting.at(network, @depot, now).has_outlived_route(@warehouse, @truck.day_number())

  if network.route(@warehouse, @depot) is not none { return false }

  // The warehouse may have gone too, along with its clock.
  clock = network.warehouses.get(@warehouse)?.time_zone else network.depots[@depot].time_zone
  @truck.day_number() < clock.today(now)
}

// What's saved as these picks ship: the date on which they're due, for each visit that they're for.
pub fn Trip.due_dates(self, network: Network, visits: [Visit], picks: [Pick]) -> Arrivals {
  due = @scheduled_arrival(network) else panic("a load ships on a truck that runs")
  var dates = Arrivals()
  for at, visit in visits {
    has_units = picks.any(pick => pick.portions.any(portion => portion.visit == visit.date))
    if has_units and not visit.basket.is_empty() { dates[at] = due }
  }

  dates
}

// The day from which the crew has all that has shipped for the visits on `date`, or none if it
// never will. This looks at their picks, so ask before those are given up.
pub fn latest(
  network: Network,
  state: State,
  order: Name,
  booking: Booking,
  date: Date,
  now: Moment,
) -> Day? {
  latest_of(network, state, order, booking, state.shipped_loads(order), date, now)
}

// The same, for a caller that has already read the order's `shipped_loads`.
pub fn latest_of(
  network: Network,
  state: State,
  order: Name,
  booking: Booking,
  loads: [(Name, Date)],
  date: Date,
  now: Moment,
) -> Day? {
  spec setting = Setting.at(network, booking.depot, now)
  claim if result is some(first) and identical(loads, state.shipped_loads(order)) {
    every later: Day {
      later < first or setting.has_loads_by(state, order, booking.visits, date, later)
    }
  }

  if not network.depots.has(booking.depot) { return none }

  var day = first_possible_day
  for done, (warehouse, truck) in loads {
    invariant every trip in loads[..done] {
      if state.load(order, trip.0, trip.1) is some(load) {
        every later: Day {
          later < day
            or setting.has_load_by(trip.0, trip.1, load.arrivals, booking.visits, date, later)
        }
      }
    }

    trip = Trip { warehouse, depot: booking.depot, truck }
    due_dates = state.load(order, warehouse, truck)?.arrivals
      else old_data.due_dates_of_unsaved_load(network, state, order, booking, trip, date)
    day = max(day, try trip.first_delivery_day(network, due_dates, booking.visits, date, now))
  }

  day
}

// The first day that this one load allows for the visits on `date`, or none if it never arrives.
fn Trip.first_delivery_day(
  self,
  network: Network,
  due_dates: Arrivals,
  visits: [Visit],
  date: Date,
  now: Moment,
) -> Day? {
  spec setting = Setting.at(network, @depot, now)
  claim if result is some(first) {
    every later: Day {
      later < first or setting.has_load_by(@warehouse, @truck, due_dates, visits, date, later)
    }
  }

  var day = first_possible_day
  for at, due in due_dates {
    if visits[at].date != date { continue }

    // A new schedule can make a load later than it was due, but never sooner.
    arrival = if @has_outlived_route(network, now) { due } else { try @scheduled_arrival(network) }
    day = max(day, max(due.day_number(), arrival.day_number()))
  }

  day
}
