// SPEC.md's rules, in terms of the network, the saved rows and the time. Only claims use this. It
// knows nothing of projections, timetables or outlooks, which are proved to agree with it.
import time { Date }
import ./calendar { date_of, Day, first_possible_day, last_possible_day, weekday_of }
import ./catalog { Basket, Needs, units_in }
import ./names { Name }
import ./network { Network, PostalCode }
import ./state { Arrivals, Books, Pick, PickKey, State, Visit }
import ./trucks { Route, Warehouse }

spec fn has_truck(route: Route, warehouse: Warehouse, day: Day) -> Bool {
  date = date_of(day)
  route.days.has(weekday_of(date))
    and not route.canceled.has(date)
    and not warehouse.closed.has(date)
}

// The trucks on one route, as they stand at one moment.
pub spec data Lane { route: Route, warehouse: Warehouse, now: Moment }

pub spec fn Lane.today(self) -> Day { @warehouse.time_zone.today(@now) }

// A truck leaves on this day, and its cutoff hasn't passed.
pub spec fn Lane.can_catch(self, truck: Int) -> Bool {
  if truck < @today() or truck > last_possible_day { return false }
  (truck > @today() or @warehouse.time_zone.time_of_day(@now) < @warehouse.cutoff)
    and has_truck(@route, @warehouse, truck)
}

pub spec fn Lane.spare(self, books: Books, item: Name, truck: Int) -> Int {
  max(books.spare(@route.from, item, @today(), truck), 0)
}

// The most spare units that any truck can take, up to the one on the day of `last_truck`.
pub spec fn Lane.most_by(self, books: Books, item: Name, last_truck: Int) -> Int {
  decreases last_truck - first_possible_day + 1
  claim result >= 0

  if last_truck < first_possible_day { return 0 }
  earlier = @most_by(books, item, last_truck - 1)
  if @can_catch(last_truck) { max(earlier, @spare(books, item, last_truck)) } else { earlier }
}

// One depot's place in the network, at one moment.
pub spec data Setting { network: Network, depot: Name, now: Moment }

pub spec fn Setting.at(network: Network, depot: Name, now: Moment) -> Setting {
  Setting { network, depot, now }
}

pub spec fn Setting.routes(self) -> [Route] {
  if @network.depots.get(@depot) is some(depot) { depot.trucks } else { [] }
}

pub spec fn Setting.lane(self, route: Route) -> Lane? {
  Lane { route, warehouse: try @network.warehouses.get(route.from), now: @now }
}

pub spec fn Setting.most_from(self, books: Books, route: Route, item: Name, day: Int) -> Int {
  claim result >= 0

  lane = @lane(route) else return 0
  lane.most_by(books, item, day - route.transit_days)
}

// The most units that can reach the crew by `day`, without any that an order needs.
pub spec fn Setting.available(self, books: Books, item: Name, day: Int) -> Int {
  claim result >= 0

  @routes().sum(route => @most_from(books, route, item, day))
}

pub spec fn Setting.needed(self, basket: Basket, item: Name) -> Int {
  @network.catalog.units_needed(basket, item)
}

pub spec fn Setting.needed_for(self, visits: [Visit], item: Name) -> Int {
  visits.sum(visit => @needed(visit.basket, item))
}

pub spec fn Setting.needed_by(self, visits: [Visit], item: Name, day: Day) -> Int {
  visits.sum(visit => if visit.day() <= day { @needed(visit.basket, item) } else { 0 })
}

// The day is within the horizon, and the crew has room for one more visit on it.
pub spec fn Setting.is_open(self, state: State, collect: Bool, day: Day) -> Bool {
  depot = @network.depots.get(@depot) else return false
  today = depot.time_zone.today(@now)
  capacity = depot.crew.capacity(day)
  booked = state.workload(@depot, date_of(day))
  today <= day <= today + @network.horizon_days
    and booked.stops < capacity.stops
    and (not collect or booked.collections < capacity.collections)
}

pub spec fn Setting.can_keep(self, state: State, basket: Basket, collect: Bool, day: Day) -> Bool {
  @is_open(state, collect, day) and every item: Name {
    @needed(basket, item) <= @available(state.books(), item, day)
  }
}

// Each visit is on a later day than the one before. It can be kept even if all the units of those
// before it are gone.
pub spec fn Setting.can_keep_all(self, state: State, visits: [Visit]) -> Bool {
  every at, visit in visits {
    @is_open(state, visit.collect, visit.day())
      and (every earlier in visits[..at] { earlier.day() < visit.day() })
      and every item: Name {
        @needed_for(visits[..at + 1], item) <= @available(state.books(), item, visit.day())
      }
  }
}

// One of the product could be delivered on this day, with no collection.
pub spec fn Setting.can_keep_one(self, state: State, product: Name, day: Day) -> Bool {
  @is_open(state, false, day) and every item: Name {
    units_in(@network.catalog, product, item) <= @available(state.books(), item, day)
  }
}

// ## What a booking does

pub spec fn is_same_code(a: PostalCode, b: PostalCode) -> Bool {
  a.trim().upper_ascii() == b.trim().upper_ascii()
}

// Some goods have come by the day of each collection.
pub spec fn collects_after_goods(visits: [Visit]) -> Bool {
  every visit in visits {
    not visit.collect
      or any other in visits { not other.basket.is_empty() and other.day() <= visit.day() }
  }
}

pub spec fn Setting.today_at(self, warehouse: Name) -> Day {
  if @network.warehouses.get(warehouse) is some(found) { found.time_zone.today(@now) } else { 0 }
}

// No order that had its units has lost them, and none that was short is any shorter.
pub spec fn Setting.orders_stay_covered(self, before: Books, after: Books) -> Bool {
  every warehouse: Name, item: Name, day: Day {
    after.left_on(warehouse, item, @today_at(warehouse), day)
      >= min(before.left_on(warehouse, item, @today_at(warehouse), day), 0)
  }
}

// A truck from this warehouse can still be caught on the day of `truck`, and arrives by `day`.
pub spec fn Setting.is_in_time(self, from: Name, truck: Day, day: Day) -> Bool {
  opaque
  any route in @routes() {
    route.from == from
      and @lane(route) is some(lane)
      and lane.can_catch(truck)
      and truck + route.transit_days <= day
  }
}

// All of an item's units in the order's picks.
pub spec fn units_picked(state: State, order: Name, item: Name) -> Int {
  state.pick_rows().sum(row => if row.0.0 == order and row.0.3 == item { row.1.units } else { 0 })
}

// Those of them that are in time for `day`.
pub spec fn Setting.units_in_time(self, state: State, order: Name, item: Name, day: Day) -> Int {
  state.pick_rows().sum(row => if @brings(row.0, order, item, day) { row.1.units } else { 0 })
}

pub spec fn Setting.brings(self, key: PickKey, order: Name, item: Name, day: Day) -> Bool {
  opaque
  key.0 == order and key.3 == item and @is_in_time(key.1, key.2.day_number(), day)
}

// The order has been given just the visits' units, each in time for its visit, and no other order
// has lost anything by it.
pub spec fn Setting.has_goods_for(
  self,
  order: Name,
  before: State,
  after: State,
  visits: [Visit],
) -> Bool {
  @orders_stay_covered(before.books(), after.books())
    and (every item: Name {
      units_picked(after, order, item)
        == units_picked(before, order, item) + @needed_for(visits, item)
    })
    and every item: Name, day: Day {
      @units_in_time(after, order, item, day)
        >= @units_in_time(before, order, item, day) + @needed_by(visits, item, day)
    }
}

// Just these visits have been added to the crew's schedule, on open days, and they fit.
pub spec fn Setting.has_stops_for(self, before: State, after: State, visits: [Visit]) -> Bool {
  (every depot: Name, date: Date {
    after.workload(depot, date).stops
        == before.workload(depot, date).stops
          + visits.count(visit => depot == @depot and visit.date == date)
      and after.workload(depot, date).collections
        == before.workload(depot, date).collections
          + visits.count(visit => depot == @depot and visit.date == date and visit.collect)
  })
    and every visit in visits {
      @is_open(before, visit.collect, visit.day()) and @fits(after, visit)
    }
}

// The visit's day is within the crew's stops, and if it collects, within its collections.
pub spec fn Setting.fits(self, state: State, visit: Visit) -> Bool {
  depot = @network.depots.get(@depot) else return false
  capacity = depot.crew.capacity(visit.day())
  booked = state.workload(@depot, visit.date)
  booked.stops <= capacity.stops
    and (not visit.collect or booked.collections <= capacity.collections)
}

// ## What a shipment does

// A truck from this warehouse runs on that day, which is today or later there.
pub spec fn Setting.can_load(self, from: Name, truck: Day) -> Bool {
  any route in @routes() {
    route.from == from
      and @lane(route) is some(lane)
      and has_truck(route, lane.warehouse, truck)
      and truck >= lane.today()
  }
}

// A truck from this warehouse runs on the day of `truck` or later, and reaches the crew by `day`.
pub spec fn Setting.can_bring(self, from: Name, truck: Day, day: Day) -> Bool {
  any route in @routes() {
    route.from == from and @lane(route) is some(lane) and any next: Day {
      next >= truck and has_truck(route, lane.warehouse, next) and next + route.transit_days <= day
    }
  }
}

// The whole route has gone, and the truck's day has passed.
pub spec fn Setting.has_outlived_route(self, from: Name, truck: Day) -> Bool {
  home = @network.depots.get(@depot) else return false
  clock = @network.warehouses.get(from)?.time_zone else home.time_zone
  truck < clock.today(@now) and every route in home.trucks { route.from != from }
}

// If a load that shipped for this truck is for a visit that's now on `date`, it's there by `day`.
pub spec fn Setting.has_load_by(
  self,
  from: Name,
  truck: Date,
  arrivals: Arrivals,
  visits: [Visit],
  date: Date,
  day: Day,
) -> Bool {
  every at, due in arrivals {
    if visits.get(at) is some(visit) and visit.date == date {
      due.day_number() <= day
        and (@can_bring(from, truck.day_number(), day)
          or @has_outlived_route(from, truck.day_number()))
    }
  }
}

// That's so of each load that the order has shipped, apart from an older build's.
pub spec fn Setting.has_loads_by(
  self,
  state: State,
  order: Name,
  visits: [Visit],
  date: Date,
  day: Day,
) -> Bool {
  every trip in state.shipped_loads(order) {
    if state.load(order, trip.0, trip.1) is some(load) {
      @has_load_by(trip.0, trip.1, load.arrivals, visits, date, day)
    }
  }
}

// ## What a move does

// The pick's truck runs, and reaches the crew by `date`.
pub spec fn arrives_by(network: Network, pick: Pick, date: Date) -> Bool {
  depot = network.depots.get(pick.depot) else return false
  warehouse = network.warehouses.get(pick.warehouse) else return false
  any route in depot.trucks {
    route.from == pick.warehouse
      and has_truck(route, warehouse, pick.day())
      and pick.day() + route.transit_days <= date.day_number()
  }
}

spec fn day_after_move(visit: Visit, from: Date, to: Date) -> Day {
  if visit.date == from { to.day_number() } else { visit.day() }
}

pub spec fn moves_just(before: [Visit], after: [Visit], from: Date, to: Date) -> Bool {
  before.size == after.size
    and every at, visit in before { after[at].day() == day_after_move(visit, from, to) }
}

// Goods that were due by a collection's day still are.
pub spec fn goods_stay_due(visits: [Visit], from: Date, to: Date) -> Bool {
  every goods in visits {
    every other in visits {
      if other.collect and not goods.basket.is_empty() and goods.day() <= other.day() {
        day_after_move(goods, from, to) <= day_after_move(other, from, to)
      }
    }
  }
}

// The new day is within the horizon, the moved visits fit on it, and no other day has more to do.
pub spec fn Setting.has_moved_stops(
  self,
  before: State,
  after: State,
  visits: [Visit],
  from: Date,
  to: Date,
) -> Bool {
  home = @network.depots.get(@depot) else return false
  0 <= to.day_number() - home.time_zone.today(@now) <= @network.horizon_days
    and (every visit in visits {
      visit.date != from or @fits(after, Visit { ..visit, date: to })
    })
    and every depot: Name, date: Date {
      depot == @depot and date == to
        or after.workload(depot, date).stops <= before.workload(depot, date).stops
          and after.workload(depot, date).collections <= before.workload(depot, date).collections
    }
}

// As `available`, but without the trucks for which the order has shipped a load.
pub spec fn Setting.available_to(self, state: State, order: Name, item: Name, day: Day) -> Int {
  @routes().sum(route => {
    @most_from(state.books(), route.without(state.shipped_trucks(order, route.from)), item, day)
  })
}

// The day is within the horizon, the crew has room for all the visits, and `needs` can be there.
pub spec fn Setting.can_take(
  self,
  state: State,
  order: Name,
  visits: [Visit],
  needs: Needs,
  day: Day,
) -> Bool {
  home = @network.depots.get(@depot) else return false
  capacity = home.crew.capacity(day)
  booked = state.workload(@depot, date_of(day))
  collections = visits.count(visit => visit.collect)
  0 <= day - home.time_zone.today(@now) <= @network.horizon_days
    and booked.stops + visits.size <= capacity.stops
    and (collections == 0 or booked.collections + collections <= capacity.collections)
    and every item, units in needs { units <= @available_to(state, order, item, day) }
}
