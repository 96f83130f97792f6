// Gathers an Outlook from the network, the saved state and the time.
part proofs/outlooks

import ./calendar { Day, first_possible_day, last_possible_day }
import ./catalog { Basket, Needs }
import ./crews { Diary, has_room }
import ./names { Name }
import ./network { Network }
import ./promise { Outlook, Source }
import ./state { Books, State }
import ./stock { Projection }
import ./terms { available, can_catch, can_keep, is_open, most_by, most_from }
import ./trucks { Route, Timetable, Warehouse }

// The outlook has room on just the days that the saved workloads leave open, and for each item
// that's needed, just the units that are available.
pub spec fn is_faithful(
  outlook: Outlook,
  network: Network,
  state: State,
  name: Name,
  needs: Needs,
  now: Moment,
) -> Bool {
  depot = network.depots.get(name) else return false
  (every day: Day, collect: Bool {
    is_open(network, state, name, now, collect, day)
      == (outlook.today <= day <= outlook.last_day and has_room(outlook.diary, day, collect))
  })
    and every item: Name, day: Day {
      if needs.has(item) and day <= outlook.last_day {
        outlook.most(item, day) == available(network, state.books(), depot, now, item, day)
      }
    }
}

pub fn gather(
  network: Network,
  state: State,
  depot_name: Name,
  needs: Needs,
  now: Moment,
) -> Outlook {
  claim is_faithful(result, network, state, depot_name, needs, now)

  depot = network.depots[depot_name]
  today = depot.time_zone.today(now)
  last_day: Day = today + network.horizon_days
  sources =
    depot.trucks.map(route => gather_source(network, state, route, needs, now, today, last_day))
  prove every item: Name, day: Day {
    if needs.has(item) and day <= last_day {
      sources.sum(source => source.most(item, day))
        == available(network, state.books(), depot, now, item, day)
    }
  } by {
    prove every at, source in sources {
      source.most(item, day) == most_from(network, state.books(), depot.trucks[at], now, item, day)
    }
  }

  diary = Diary { crew: depot.crew, booked: state.workloads_from(depot_name, today) }
  Outlook(today, last_day, diary, sources)
}

fn gather_source(
  network: Network,
  state: State,
  route: Route,
  needs: Needs,
  now: Moment,
  today: Day,
  last_day: Day,
) -> Source {
  claim result.warehouse == route.from
  claim every item: Name, day: Day {
    if needs.has(item) and day <= last_day {
      result.most(item, day) == most_from(network, state.books(), route, now, item, day)
    }
  }

  warehouse = network.warehouses[route.from]

  // Around midnight, the warehouse's date may differ from the depot's.
  warehouse_today = warehouse.time_zone.today(now)
  var stock = Map<Name, Projection>()
  for item, _ in needs {
    invariant every done: Name {
      if needs.has(done) and not _rest.has(done) { stock.has(done) }
    }

    invariant every done, projection in stock {
      is_projected(projection, state.books(), route.from, done, warehouse_today, last_day)
    }

    stock[item] =
      project(state, route.from, item, warehouse_today, min(today, warehouse_today), last_day)
  }

  source = Source {
    warehouse: route.from,
    trucks: Timetable(route, warehouse, now, last_day),
    stock,
  }

  prove lists_trucks(source.trucks, route, warehouse, now, last_day)
  prove every item: Name, day: Day {
    if needs.has(item) and day <= last_day {
      source.most(item, day) == most_from(network, state.books(), route, now, item, day)
    }
  } by {
    source_has_most(source, state.books(), route, warehouse, now, item, day, last_day)
  }

  source
}

fn project(
  state: State,
  warehouse: Name,
  item: Name,
  today: Day,
  first_day: Day,
  last_day: Day,
) -> Projection {
  require first_day <= today
  claim is_projected(result, state.books(), warehouse, item, today, last_day)

  Projection(state.ledger(warehouse, item, today), first_day, last_day)
}
