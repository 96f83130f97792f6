// What one more pick does to the stock that's left, spare and available.
part of picking

// The pick's units can go on its truck, with enough left for every order.
spec fn is_spare(setting: Setting, books: Books, pick: Pick) -> Bool {
  pick.units <= books.spare(pick.warehouse, pick.item, setting.today_at(pick.warehouse), pick.day())
}

spec fn others_stay_spare(setting: Setting, before: Books, after: Books, pick: Pick) -> Bool {
  every other: Pick {
    (other.warehouse, other.item) == (pick.warehouse, pick.item)
      or is_spare(setting, after, other)
      or not is_spare(setting, before, other)
  }
}

// One of the sources has the pick's units, on its last truck that's in time for `day`.
spec fn is_from(goods: Goods, day: Day, pick: Pick) -> Bool {
  any source in goods.sources {
    source.warehouse == pick.warehouse
      and source.trucks.last_truck_for(day) == some(pick.day())
      and 0 < pick.units <= source.most(pick.item, day)
  }
}

proof fn pick_lowers_spare(
  before: Books,
  after: Books,
  pick: Pick,
  warehouse: Name,
  item: Name,
  today: Day,
  day: Int,
) {
  require after.take_just(pick, before)
  decreases last_possible_day - day
  claim after.spare(warehouse, item, today, day)
    >= before.spare(warehouse, item, today, day) - pick.units_from(warehouse, item)

  if day < last_possible_day {
    pick_lowers_spare(before, after, pick, warehouse, item, today, day + 1)
  }
}

proof fn pick_lowers_most(
  lane: Lane,
  before: Books,
  after: Books,
  pick: Pick,
  item: Name,
  last: Int,
) {
  require after.take_just(pick, before)
  decreases last - first_possible_day + 1
  claim lane.most_by(after, item, last)
    >= lane.most_by(before, item, last) - pick.units_from(lane.route.from, item)

  if last >= first_possible_day {
    pick_lowers_most(lane, before, after, pick, item, last - 1)
    pick_lowers_spare(before, after, pick, lane.route.from, item, lane.today(), last)
  }
}

// Just one route is from the pick's warehouse, so the depot loses the pick's units only once.
proof fn pick_lowers_routes(
  setting: Setting,
  before: Books,
  after: Books,
  pick: Pick,
  routes: [Route],
  item: Name,
  day: Day,
) {
  require after.take_just(pick, before), routes.all_distinct(route => route.from)
  decreases routes.size
  claim routes.sum(route => setting.most_from(after, route, item, day))
    >= routes.sum(route => setting.most_from(before, route, item, day))
      - if any route in routes { route.from == pick.warehouse } { pick.units_of(item) } else { 0 }

  if routes.last() is some(route) {
    pick_lowers_routes(setting, before, after, pick, routes[..routes.size - 1], item, day)
    if setting.lane(route) is some(lane) {
      pick_lowers_most(lane, before, after, pick, item, day - route.transit_days)
    }
  }
}

proof fn spare_is_left_later(
  books: Books,
  warehouse: Name,
  item: Name,
  today: Day,
  day: Day,
  later: Day,
) {
  decreases last_possible_day - day
  claim if day <= later {
    books.spare(warehouse, item, today, day) <= books.left_on(warehouse, item, today, later)
  }

  if day < later {
    spare_is_left_later(books, warehouse, item, today, day + 1, later)
  }
}

proof fn spare_pick_harms_nobody(setting: Setting, before: Books, after: Books, pick: Pick) {
  require after.take_just(pick, before), is_spare(setting, before, pick)
  claim setting.orders_stay_covered(before, after)
  claim others_stay_spare(setting, before, after, pick)
  claim every item: Name, day: Day {
    setting.available(after, item, day)
      >= setting.available(before, item, day) - pick.units_of(item)
  } by {
    pick_lowers_routes(setting, before, after, pick, setting.routes(), item, day)
  }

  spec today = setting.today_at(pick.warehouse)
  prove every day: Day {
    day < pick.day() or pick.units <= before.left_on(pick.warehouse, pick.item, today, day)
  } by {
    spare_is_left_later(before, pick.warehouse, pick.item, today, pick.day(), day)
  }

  prove every other: Pick {
    (other.warehouse, other.item) == (pick.warehouse, pick.item)
      or is_spare(setting, after, other)
      or not is_spare(setting, before, other)
  } by {
    pick_lowers_spare(
      before,
      after,
      pick,
      other.warehouse,
      other.item,
      setting.today_at(other.warehouse),
      other.day(),
    )
  }
}

proof fn row_raises_sum(
  before: [PickRow],
  after: [PickRow],
  key: PickKey,
  units: Int,
  counts: fn(PickKey) -> Bool,
) {
  require raises_row(before, after, key, units)
  claim after.sum(row => if counts(row.0) { row.1.units } else { 0 })
    == before.sum(row => if counts(row.0) { row.1.units } else { 0 })
      + if counts(key) { units } else { 0 }
}

proof fn pick_is_counted(setting: Setting, order: Name, before: State, after: State, pick: Pick) {
  spec key = pick.key(order)

  require raises_row(before.pick_rows(), after.pick_rows(), key, pick.units)

  claim every item: Name {
    units_picked(after, order, item) == units_picked(before, order, item) + pick.units_of(item)
  }

  claim every item: Name, due: Day {
    setting.units_in_time(after, order, item, due)
      == setting.units_in_time(before, order, item, due)
        + if setting.brings(key, order, item, due) { pick.units } else { 0 }
  } by {
    // Without this, the proof takes a long search.
    row_raises_sum(
      before.pick_rows(),
      after.pick_rows(),
      key,
      pick.units,
      other => setting.brings(other, order, item, due),
    )
  }
}

proof fn pick_is_brought(setting: Setting, order: Name, pick: Pick, day: Day) {
  require setting.is_in_time(pick.warehouse, pick.day(), day)
  claim every due: Day {
    due < day or setting.brings(pick.key(order), order, pick.item, due)
  }
}

proof fn reserves_add_up(
  setting: Setting,
  order: Name,
  first: State,
  before: State,
  after: State,
  day: Day,
  picks: [Pick],
  at: Int,
) {
  require 0 <= at < picks.size
  require has_reserved(
    setting,
    order,
    first,
    before,
    day,
    item => picks[..at].sum(done => done.units_of(item)),
  )
  require has_reserved(setting, order, before, after, day, item => picks[at].units_of(item))
  claim has_reserved(
    setting,
    order,
    first,
    after,
    day,
    item => picks[..at + 1].sum(done => done.units_of(item)),
  )
}
