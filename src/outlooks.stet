// Gathers an Outlook from the network, the saved state and the time.
import ./calendar { Day }
import ./catalog { Needs }
import ./crews { Diary }
import ./names { Name }
import ./network { Network }
import ./promise { Outlook, Source }
import ./state { State }
import ./stock { Projection }
import ./trucks { Route, Timetable }

pub fn gather(
  network: Network,
  state: State,
  depot_name: Name,
  needs: Needs,
  now: Moment,
) -> Outlook {
  depot = network.depots[depot_name]
  today = depot.time_zone.today(now)
  last_day: Day = today + network.horizon_days
  sources =
    depot.trucks.map(route => gather_source(network, state, route, needs, now, today, last_day))
  diary = Diary { crew: depot.crew, booked: state.workloads_from(depot_name, today) }
  Outlook(today, last_day, diary, sources)
}

fn gather_source(
  network: Network,
  state: State,
  route: Route,
  needs: Needs,
  now: Moment,
  today: Day,
  last_day: Day,
) -> Source {
  claim result.warehouse == route.from

  warehouse = network.warehouses[route.from]

  // Around midnight, the warehouse's date may differ from the depot's.
  warehouse_today = warehouse.time_zone.today(now)
  var stock = Map<Name, Projection>()
  for item, _ in needs {
    ledger = state.ledger(route.from, item, warehouse_today)
    stock[item] = Projection(ledger, min(today, warehouse_today), last_day)
  }

  Source { warehouse: route.from, trucks: Timetable(route, warehouse, now, last_day), stock }
}
