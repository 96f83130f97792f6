// Gathers an Outlook from the network, the saved state and the time.
part proofs/outlooks

import ./calendar { Day, first_possible_day, last_possible_day }
import ./catalog { Basket, Needs }
import ./crews { Diary, has_room }
import ./names { Name }
import ./network { Network }
import ./promise { Goods, Outlook, Source }
import ./state { Books, State }
import ./stock { Projection }
import ./terms { Lane, Setting }
import ./trucks { Route, Timetable }

// The outlook has room on just the days that the saved workloads leave open, and for each item
// that's needed, just the units that are available.
pub spec fn is_faithful(outlook: Outlook, setting: Setting, state: State, needs: Needs) -> Bool {
  (every day: Day, collect: Bool {
    setting.is_open(state, collect, day)
      == (outlook.today <= day <= outlook.goods.last_day and has_room(outlook.diary, day, collect))
  })
    and every item: Name, day: Day {
      if needs.has(item) and day <= outlook.goods.last_day {
        outlook.goods.most(item, day) == setting.available(state.books(), item, day)
      }
    }
}

// Each truck that the source offers is in time, and has just its warehouse's spare units.
pub spec fn has_true_loads(
  source: Source,
  setting: Setting,
  books: Books,
  needs: Needs,
  last_day: Day,
) -> Bool {
  every item: Name, day: Day {
    if needs.has(item) and day <= last_day and source.trucks.last_truck_for(day) is some(truck) {
      setting.is_in_time(source.warehouse, truck, day)
        and source.most(item, day)
          == max(books.spare(source.warehouse, item, setting.today_at(source.warehouse), truck), 0)
    }
  }
}

pub fn gather(
  network: Network,
  state: State,
  depot_name: Name,
  needs: Needs,
  now: Moment,
) -> Outlook {
  spec setting = Setting.at(network, depot_name, now)
  claim is_faithful(result, setting, state, needs)
  claim every source in result.goods.sources {
    has_true_loads(source, setting, state.books(), needs, result.goods.last_day)
  }

  depot = network.depots[depot_name]
  today = depot.time_zone.today(now)
  last_day: Day = today + network.horizon_days
  sources =
    depot.trucks.map(route => gather_source(network, state, route, needs, now, today, last_day))
  prove every item: Name, day: Day {
    if needs.has(item) and day <= last_day {
      sources.sum(source => source.most(item, day)) == setting.available(state.books(), item, day)
    }
  } by {
    prove every at, source in sources {
      source.most(item, day) == setting.most_from(state.books(), depot.trucks[at], item, day)
    }
  }

  diary = Diary { crew: depot.crew, booked: state.workloads_from(depot_name, today) }
  Outlook { today, diary, goods: Goods(last_day, sources) }
}

// For picking more units for an order's visit by `day`, even if that's now beyond the horizon. A
// load ships only once, so this leaves out the trucks for which the order has shipped one.
pub fn goods_for_order(
  network: Network,
  state: State,
  order: Name,
  depot_name: Name,
  needs: Needs,
  now: Moment,
  day: Day,
) -> Goods {
  claim result.last_day == day
  claim every source in result.sources {
    has_true_loads(source, Setting.at(network, depot_name, now), state.books(), needs, day)
  }

  claim every item: Name, due: Day {
    if needs.has(item) and due <= day {
      result.most(item, due)
        == Setting.at(network, depot_name, now).available_to(state, order, item, due)
    }
  }

  depot = network.depots[depot_name]
  sources = depot.trucks.map(route => {
    shipped = state.shipped_trucks(order, route.from)
    gather_source(network, state, route.without(shipped), needs, now, day, day)
  })

  Goods(day, sources)
}

// Its stock can be asked about from `first_day`, or from the warehouse's date if that's earlier.
fn gather_source(
  network: Network,
  state: State,
  route: Route,
  needs: Needs,
  now: Moment,
  first_day: Day,
  last_day: Day,
) -> Source {
  proved require network.warehouses.has(route.from)
  spec lane = Lane { route, warehouse: network.warehouses[route.from], now }
  claim result.warehouse == route.from
  claim every name, depot in network.depots {
    if any each in depot.trucks { route.is_part_of(each) } {
      has_true_loads(result, Setting.at(network, name, now), state.books(), needs, last_day)
    }
  }

  claim every item: Name, day: Day {
    if needs.has(item) and day <= last_day {
      result.most(item, day) == lane.most_by(state.books(), item, day - route.transit_days)
    }
  } by {
    source_has_most(result, lane, state.books(), item, day, last_day)
  }

  warehouse = network.warehouses[route.from]

  // Around midnight, the warehouse's date may differ from the depot's.
  warehouse_today = warehouse.time_zone.today(now)
  var stock = Map<Name, Projection>()
  for item, _ in needs {
    invariant every done, _ in needs { _rest.has(done) or stock.has(done) }
    invariant every done, projection in stock {
      projection.last_day == last_day
        and is_projected(projection, state.books(), route.from, done, warehouse_today)
    }

    ledger = state.ledger(route.from, item, warehouse_today)
    projection = Projection(ledger, min(first_day, warehouse_today), last_day)
    prove is_projected(projection, state.books(), route.from, item, warehouse_today)
    stock[item] = projection
  }

  trucks = Timetable(route, warehouse, now, last_day)
  prove lists_trucks(trucks, lane, last_day)
  Source { warehouse: route.from, trucks, stock }
}
