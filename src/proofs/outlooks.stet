// Why an Outlook has as many units as terms.stet allows.
part of outlooks

// `stock` was projected from the rows, for every day on which a truck could leave.
spec fn is_projected(
  stock: Projection,
  books: Books,
  warehouse: Name,
  item: Name,
  today: Day,
) -> Bool {
  stock.first_day <= today and every day in stock.first_day..=stock.last_day {
    stock.free(day) == max(books.spare(warehouse, item, today, day), 0)
  }
}

spec fn lists_trucks(trucks: Timetable, lane: Lane, last_day: Day) -> Bool {
  trucks.transit_days == lane.route.transit_days and every day: Day {
    trucks.departures.has(day) == (day <= last_day and lane.can_catch(day))
  }
}

proof fn spare_only_rises(lane: Lane, books: Books, item: Name, day: Int, later: Int) {
  require day <= later <= last_possible_day
  decreases later - day
  claim lane.spare(books, item, day) <= lane.spare(books, item, later)

  if day < later { spare_only_rises(lane, books, item, day + 1, later) }
}

proof fn no_truck_takes_nothing(lane: Lane, books: Books, item: Name, last: Int) {
  require every day: Day { day > last or not lane.can_catch(day) }
  decreases last - first_possible_day + 1
  claim lane.most_by(books, item, last) == 0

  if last >= first_possible_day { no_truck_takes_nothing(lane, books, item, last - 1) }
}

proof fn no_truck_takes_more(lane: Lane, books: Books, item: Name, last: Int, truck: Day) {
  require last <= truck
  decreases last - first_possible_day + 1
  claim lane.most_by(books, item, last) <= lane.spare(books, item, truck)

  if last >= first_possible_day {
    no_truck_takes_more(lane, books, item, last - 1, truck)
    spare_only_rises(lane, books, item, last, truck)
  }
}

proof fn last_truck_takes_most(lane: Lane, books: Books, item: Name, last: Int, truck: Day) {
  require truck <= last, lane.can_catch(truck)
  require every day: Day { day <= truck or day > last or not lane.can_catch(day) }
  decreases last - truck
  claim lane.most_by(books, item, last) == lane.spare(books, item, truck)

  if last > truck {
    last_truck_takes_most(lane, books, item, last - 1, truck)
  } else {
    no_truck_takes_more(lane, books, item, last - 1, truck)
  }
}

proof fn source_has_most(
  source: Source,
  lane: Lane,
  books: Books,
  item: Name,
  day: Day,
  last_day: Day,
) {
  require day <= last_day, lists_trucks(source.trucks, lane, last_day)
  require source.stock.get(item) is some(stock)
    and stock.last_day == last_day
    and is_projected(stock, books, lane.route.from, item, lane.today())
  claim source.most(item, day) == lane.most_by(books, item, day - lane.route.transit_days)

  match source.trucks.last_truck_for(day) {
    some(truck) => last_truck_takes_most(lane, books, item, day - lane.route.transit_days, truck)
    none => no_truck_takes_nothing(lane, books, item, day - lane.route.transit_days)
  }
}

pub proof fn allows_what_can_be_kept(
  outlook: Outlook,
  setting: Setting,
  state: State,
  needs: Needs,
  basket: Basket,
) {
  require is_faithful(outlook, setting, state, needs)
  require every item: Name { (needs.get(item) else 0) == setting.needed(basket, item) }
  claim every collect: Bool, day: Day {
    outlook.allows(needs, collect, day) == setting.can_keep(state, basket, collect, day)
  }
}
