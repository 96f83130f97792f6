// SPEC.md's rules, in terms of the network, the saved rows and the time. Only claims use this. It
// knows nothing of projections, timetables or outlooks, which are proved to agree with it.
import ./calendar { date_of, Day, first_possible_day, last_possible_day, weekday_of }
import ./catalog { Basket, units_in }
import ./names { Name }
import ./network { Network }
import ./state { Books, State, Visit }
import ./trucks { Route, Warehouse }

// The trucks on one route, as they stand at one moment.
pub spec data Lane { route: Route, warehouse: Warehouse, now: Moment }

pub spec fn Lane.today(self) -> Day { @warehouse.time_zone.today(@now) }

// A truck leaves on this day, and its cutoff hasn't passed.
pub spec fn Lane.can_catch(self, truck: Int) -> Bool {
  if truck < @today() or truck > last_possible_day { return false }
  date = date_of(truck)
  (truck > @today() or @warehouse.time_zone.time_of_day(@now) < @warehouse.cutoff)
    and @route.days.has(weekday_of(date))
    and not @route.canceled.has(date)
    and not @warehouse.closed.has(date)
}

pub spec fn Lane.spare(self, books: Books, item: Name, truck: Int) -> Int {
  max(books.spare(@route.from, item, @today(), truck), 0)
}

// The most spare units that any truck can take, up to the one on the day of `last_truck`.
pub spec fn Lane.most_by(self, books: Books, item: Name, last_truck: Int) -> Int {
  decreases last_truck - first_possible_day + 1
  claim result >= 0

  if last_truck < first_possible_day { return 0 }
  earlier = @most_by(books, item, last_truck - 1)
  if @can_catch(last_truck) { max(earlier, @spare(books, item, last_truck)) } else { earlier }
}

// One depot's place in the network, at one moment.
pub spec data Setting { network: Network, depot: Name, now: Moment }

pub spec fn Setting.at(network: Network, depot: Name, now: Moment) -> Setting {
  Setting { network, depot, now }
}

pub spec fn Setting.routes(self) -> [Route] {
  if @network.depots.get(@depot) is some(depot) { depot.trucks } else { [] }
}

pub spec fn Setting.lane(self, route: Route) -> Lane? {
  Lane { route, warehouse: try @network.warehouses.get(route.from), now: @now }
}

pub spec fn Setting.most_from(self, books: Books, route: Route, item: Name, day: Int) -> Int {
  claim result >= 0

  lane = @lane(route) else return 0
  lane.most_by(books, item, day - route.transit_days)
}

// The most units that can reach the crew by `day`, without any that an order needs.
pub spec fn Setting.available(self, books: Books, item: Name, day: Int) -> Int {
  claim result >= 0

  @routes().sum(route => @most_from(books, route, item, day))
}

pub spec fn Setting.needed(self, basket: Basket, item: Name) -> Int {
  @network.catalog.units_needed(basket, item)
}

// The day is within the horizon, and the crew has room for one more visit on it.
pub spec fn Setting.is_open(self, state: State, collect: Bool, day: Day) -> Bool {
  depot = @network.depots.get(@depot) else return false
  today = depot.time_zone.today(@now)
  capacity = depot.crew.capacity(day)
  booked = state.workload(@depot, date_of(day))
  today <= day <= today + @network.horizon_days
    and booked.stops < capacity.stops
    and (not collect or booked.collections < capacity.collections)
}

pub spec fn Setting.can_keep(self, state: State, basket: Basket, collect: Bool, day: Day) -> Bool {
  @is_open(state, collect, day) and every item: Name {
    @needed(basket, item) <= @available(state.books(), item, day)
  }
}

// Each visit is on a later day than the one before. It can be kept even if all the units of those
// before it are gone.
pub spec fn Setting.can_keep_all(self, state: State, visits: [Visit]) -> Bool {
  every at, visit in visits {
    @is_open(state, visit.collect, visit.day())
      and (every earlier in visits[..at] { earlier.day() < visit.day() })
      and every item: Name {
        visits[..at + 1].sum(each => @needed(each.basket, item))
          <= @available(state.books(), item, visit.day())
      }
  }
}

// One of some product in the basket could be delivered on this day, with no collection.
pub spec fn Setting.can_keep_part(self, state: State, basket: Basket, day: Day) -> Bool {
  @is_open(state, false, day) and any product, _ in basket {
    every item: Name {
      units_in(@network.catalog, product, item) <= @available(state.books(), item, day)
    }
  }
}
