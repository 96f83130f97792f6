// SPEC.md's rules, in terms of the network, the saved rows and the time. Only claims use this. It
// knows nothing of projections, timetables or outlooks, which are proved to agree with it.
import ./calendar { date_of, Day, first_possible_day, last_possible_day, weekday_of }
import ./catalog { Basket, units_in }
import ./names { Name }
import ./network { Depot, Network }
import ./state { Books, State, Visit }
import ./trucks { Route, Warehouse }

// A truck leaves on this day, and its cutoff hasn't passed.
pub spec fn can_catch(route: Route, warehouse: Warehouse, now: Moment, truck: Int) -> Bool {
  today = warehouse.time_zone.today(now)
  if truck < today or truck > last_possible_day { return false }
  date = date_of(truck)
  (truck > today or warehouse.time_zone.time_of_day(now) < warehouse.cutoff)
    and route.days.has(weekday_of(date))
    and not route.canceled.has(date)
    and not warehouse.closed.has(date)
}

// The most spare units that any truck can take, up to the one on the day of `last_truck`.
pub spec fn most_by(
  books: Books,
  route: Route,
  warehouse: Warehouse,
  now: Moment,
  item: Name,
  last_truck: Int,
) -> Int {
  decreases last_truck - first_possible_day + 1
  claim result >= 0

  if last_truck < first_possible_day { return 0 }
  earlier = most_by(books, route, warehouse, now, item, last_truck - 1)
  if not can_catch(route, warehouse, now, last_truck) { return earlier }
  max(earlier, books.spare(route.from, item, warehouse.time_zone.today(now), last_truck))
}

pub spec fn most_from(
  network: Network,
  books: Books,
  route: Route,
  now: Moment,
  item: Name,
  day: Int,
) -> Int {
  claim result >= 0

  warehouse = network.warehouses.get(route.from) else return 0
  most_by(books, route, warehouse, now, item, day - route.transit_days)
}

// The most units that can reach the depot's crew by `day`, without any that an order needs.
pub spec fn available(
  network: Network,
  books: Books,
  depot: Depot,
  now: Moment,
  item: Name,
  day: Int,
) -> Int {
  claim result >= 0

  depot.trucks.sum(route => most_from(network, books, route, now, item, day))
}

// The day is within the horizon, and the crew has room for one more visit on it.
pub spec fn is_open(
  network: Network,
  state: State,
  name: Name,
  now: Moment,
  collect: Bool,
  day: Day,
) -> Bool {
  depot = network.depots.get(name) else return false
  today = depot.time_zone.today(now)
  capacity = depot.crew.capacity(day)
  booked = state.workload(name, date_of(day))
  today <= day <= today + network.horizon_days
    and booked.stops < capacity.stops
    and (not collect or booked.collections < capacity.collections)
}

pub spec fn can_keep(
  network: Network,
  state: State,
  name: Name,
  now: Moment,
  basket: Basket,
  collect: Bool,
  day: Day,
) -> Bool {
  depot = network.depots.get(name) else return false
  is_open(network, state, name, now, collect, day) and every item: Name {
    network.catalog.units_needed(basket, item)
      <= available(network, state.books(), depot, now, item, day)
  }
}

// Each visit is on a later day than the one before. It can be kept even if all the units of those
// before it are gone.
pub spec fn can_keep_all(
  network: Network,
  state: State,
  name: Name,
  now: Moment,
  visits: [Visit],
) -> Bool {
  depot = network.depots.get(name) else return false
  every at, visit in visits {
    is_open(network, state, name, now, visit.collect, visit.date.day_number())
      and (every i in 0..at { visits[i].date.day_number() < visit.date.day_number() })
      and every item: Name {
        visits[..at + 1].sum(each => network.catalog.units_needed(each.basket, item))
          <= available(network, state.books(), depot, now, item, visit.date.day_number())
      }
  }
}

// One of some product in the basket could be delivered on this day, with no collection.
pub spec fn can_keep_part(
  network: Network,
  state: State,
  name: Name,
  now: Moment,
  basket: Basket,
  day: Day,
) -> Bool {
  depot = network.depots.get(name) else return false
  is_open(network, state, name, now, false, day) and any product, _ in basket {
    every item: Name {
      units_in(network.catalog, product, item)
        <= available(network, state.books(), depot, now, item, day)
    }
  }
}
