// Why an Outlook has as many units as terms.stet allows.
part of outlooks

// `stock` was projected from the rows, for every day on which a truck could leave.
spec fn is_projected(
  stock: Projection,
  books: Books,
  warehouse: Name,
  item: Name,
  today: Day,
  last_day: Day,
) -> Bool {
  stock.first_day <= today
    and stock.last_day == last_day
    and every day in stock.first_day..=last_day {
      stock.free(day) == max(books.spare(warehouse, item, today, day), 0)
    }
}

spec fn lists_trucks(
  trucks: Timetable,
  route: Route,
  warehouse: Warehouse,
  now: Moment,
  last_day: Day,
) -> Bool {
  trucks.transit_days == route.transit_days and every day: Day {
    trucks.departures.has(day) == (day <= last_day and can_catch(route, warehouse, now, day))
  }
}

proof fn spare_only_rises(
  books: Books,
  warehouse: Name,
  item: Name,
  today: Day,
  day: Int,
  later: Int,
) {
  require day <= later <= last_possible_day
  decreases later - day
  claim books.spare(warehouse, item, today, day) <= books.spare(warehouse, item, today, later)

  if day < later {
    spare_only_rises(books, warehouse, item, today, day + 1, later)
  }
}

proof fn no_truck_takes_nothing(
  books: Books,
  route: Route,
  warehouse: Warehouse,
  now: Moment,
  item: Name,
  last: Int,
) {
  require every day: Day { day > last or not can_catch(route, warehouse, now, day) }
  decreases last - first_possible_day + 1
  claim most_by(books, route, warehouse, now, item, last) == 0

  if last >= first_possible_day {
    no_truck_takes_nothing(books, route, warehouse, now, item, last - 1)
  }
}

proof fn no_truck_takes_more(
  books: Books,
  route: Route,
  warehouse: Warehouse,
  now: Moment,
  item: Name,
  last: Int,
  truck: Day,
) {
  require last <= truck
  decreases last - first_possible_day + 1
  claim most_by(books, route, warehouse, now, item, last)
    <= max(books.spare(route.from, item, warehouse.time_zone.today(now), truck), 0)

  if last >= first_possible_day {
    no_truck_takes_more(books, route, warehouse, now, item, last - 1, truck)
    spare_only_rises(books, route.from, item, warehouse.time_zone.today(now), last, truck)
  }
}

proof fn last_truck_takes_most(
  books: Books,
  route: Route,
  warehouse: Warehouse,
  now: Moment,
  item: Name,
  last: Int,
  truck: Day,
) {
  require truck <= last, can_catch(route, warehouse, now, truck)
  require every day: Day {
    day <= truck or day > last or not can_catch(route, warehouse, now, day)
  }

  decreases last - truck
  claim most_by(books, route, warehouse, now, item, last)
    == max(books.spare(route.from, item, warehouse.time_zone.today(now), truck), 0)

  if last > truck {
    last_truck_takes_most(books, route, warehouse, now, item, last - 1, truck)
  } else {
    no_truck_takes_more(books, route, warehouse, now, item, last - 1, truck)
  }
}

proof fn source_has_most(
  source: Source,
  books: Books,
  route: Route,
  warehouse: Warehouse,
  now: Moment,
  item: Name,
  day: Day,
  last_day: Day,
) {
  require day <= last_day, lists_trucks(source.trucks, route, warehouse, now, last_day)
  require source.stock.get(item) is some(stock)
    and is_projected(stock, books, route.from, item, warehouse.time_zone.today(now), last_day)
  claim source.most(item, day)
    == most_by(books, route, warehouse, now, item, day - route.transit_days)

  match source.trucks.last_truck_for(day) {
    some(truck) =>
      last_truck_takes_most(books, route, warehouse, now, item, day - route.transit_days, truck)
    none => no_truck_takes_nothing(books, route, warehouse, now, item, day - route.transit_days)
  }
}

pub proof fn allows_what_can_be_kept(
  outlook: Outlook,
  network: Network,
  state: State,
  name: Name,
  needs: Needs,
  now: Moment,
  basket: Basket,
  collect: Bool,
  day: Day,
) {
  require is_faithful(outlook, network, state, name, needs, now)
  require every item: Name {
    (needs.get(item) else 0) == network.catalog.units_needed(basket, item)
  }

  claim outlook.allows(needs, collect, day)
    == can_keep(network, state, name, now, basket, collect, day)
}
