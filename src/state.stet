// The saved data. state/rules.stet has the rules that every change to it has to follow.
part books, proofs/books, state/rules

import time { Date }
import server/saved_state
import server/store
import ./calendar { date_of, Day, first_possible_day, last_possible_day }
import ./catalog { Basket, Needs }
import ./crews { no_work, Workload }
import ./names { Name }
import ./network { Network, PostalCode }
import ./shelves { Shelf }
import ./stock { balance, can_spare, Ledger, Lot, total_by }

// A canceled order is remembered, so that a late copy of its booking doesn't bring it back.
pub type Order = booked(Booking) | canceled

pub data Booking { postal_code: PostalCode, depot: Name, visits: List<Visit>, moved: Moved? = none }

// An order's latest move, with the revision that it made, and the visits as they were first booked.
pub data Moved { revision: Size, from: Date, to: Date, first_visits: List<Visit> }

pub fn Booking.revision(self) -> Size { @moved?.revision else 0 }

pub fn Booking.first_visits(self) -> [Visit] {
  if @moved is some(moved) { moved.first_visits } else { @visits }
}

// Each visit keeps its position in the list.
pub fn Booking.after_move(self, from: Date, to: Date) -> Booking {
  Booking {
    ..self,
    visits: @visits.map(visit => Visit {
      ..visit,
      date: if visit.date == from { to } else { visit.date },
    }),
    moved: Moved { revision: @revision() + 1, from, to, first_visits: copy @first_visits() },
  }
}

// It's the next revision, and differs in nothing else but its dates.
pub fn Booking.is_move_of(self, before: Booking) -> Bool {
  @revision() == before.revision() + 1
    and @postal_code == before.postal_code
    and @depot == before.depot
    and @first_visits() == before.first_visits()
    and @visits.size == before.visits.size
    and every at, visit in @visits {
      visit.basket == before.visits[at].basket and visit.collect == before.visits[at].collect
    }
}

// One call at the customer's door.
pub data Visit { date: Date, basket: Basket, collect: Bool }

pub spec fn Visit.day(self) -> Day { @date.day_number() }

// Units that an order needs to be on a truck, and that haven't left the warehouse yet.
pub data Pick {
  warehouse: Name,
  depot: Name,
  item: Name,
  truck: Date,
  units: Size,
  portions: List<Portion> = [],  // They add up to `units`, but older builds saved none.
}

// The units of a pick that are for the visit on one date.
pub data Portion { visit: Date, units: Size }

// What an order has shipped on one truck.
pub data Load { items: Needs, arrivals: Arrivals }

// When a load reaches the crew, by the position in its booking of each visit that it's for.
pub type Arrivals = Map<Size, Date>

pub type PickKey = (Name, Name, Date, Name)  // order, warehouse, truck and item

pub fn Pick.key(self, order: Name) -> PickKey { (order, @warehouse, @truck, @item) }

data PickIndexes { truck: store.Index<(Name, Date)> }

PickIndexes is store.Indexes<PickKey, Pick> {
  fn add_keys(edit self, _key: PickKey, pick: Pick) { @truck.add((pick.warehouse, pick.truck)) }
}

// The rows are in this order already, but a proof can't follow a walk that starts from a Date.
data WorkloadIndexes { day: store.Index<(Name, Int)> }

WorkloadIndexes is store.Indexes<(Name, Date), Workload> {
  fn add_keys(edit self, key: (Name, Date), _workload: Workload) {
    @day.add((key.0, key.1.day_number()))
  }
}

data Total { units: Size }

pub type State {
  shelves: store.Table<(Name, Name), Shelf> = store.Table(),  // by warehouse and item
  orders: store.Table<Name, Order> = store.Table(),
  picks: store.Table<PickKey, Pick, store.InMemory, PickIndexes> = store.Table(),
  // by order, warehouse and truck
  shipped_at: store.Table<(Name, Name, Date), Moment> = store.Table(),
  loads: store.Table<(Name, Name, Date), Load> = store.Table(),  // Older builds saved none.

  // These add up the picks and the visits, so that a quote doesn't have to read every order.
  promised: store.Table<(Name, Name, Date), Total> = store.Table(),  // by warehouse, item and truck
  // by depot and day
  workloads: store.Table<(Name, Date), Workload, store.InMemory, WorkloadIndexes> = store.Table(),

  // How often each order has been picked again. The rules only look at whether a change raised it.
  repicks: store.Table<Name, Size, store.Unsaved> = store.Table(),
}

pub State is store.Tables

pub const database = saved_state.Database<State>.new()

pub fn State.new() -> State { State {} }

// A warehouse, an item or a depot that open orders use, and that the network doesn't have. If it
// had been renamed, quotes would overlook those orders.
pub fn State.name_missing_from(self, network: Network, now: Moment) -> Name? {
  for (warehouse, item, _) in @promised.all().keys() {
    if not network.warehouses.has(warehouse) { return warehouse }
    if not network.catalog.items.has(item) { return item }
  }

  for pick in @picks.all().values() {
    if not network.depots.has(pick.depot) { return pick.depot }
  }

  // The depot's time zone is gone with it, and its date may be a day behind UTC's.
  earliest_today = time.date(now - 24h)
  for (depot, date) in @workloads.all().keys() {
    if date >= earliest_today and not network.depots.has(depot) { return depot }
  }

  none
}

// ## Stock

pub fn State.shelf(self, warehouse: Name, item: Name) -> Shelf {
  @shelves.get((warehouse, item)) else Shelf {}
}

// Each shelf that has changed since `before` has a higher version.
pub spec fn State.versions_rise_from(self, before: State) -> Bool {
  every key: (Name, Name) {
    identical(@shelves.row(key), before.shelves.row(key))
      or (@shelves.row(key)?.version else 0) > (before.shelves.row(key)?.version else 0)
  }
}

pub fn State.put_shelf(edit self, warehouse: Name, item: Name, take shelf: Shelf) {
  @shelves.put((warehouse, item), shelf)
}

pub spec fn State.books(self) -> Books {
  Books { shelves: @shelves.contents(), promised: @promised.contents() }
}

// A pick counts until it's shipped or canceled, even if its truck has gone.
pub fn State.ledger(self, warehouse: Name, item: Name, today: Day) -> Ledger {
  claim @books().agree_with(result, warehouse, item, today)
  claim every day: Day {
    can_spare(result, day, @books().spare(warehouse, item, today, day))
      and not can_spare(result, day, @books().spare(warehouse, item, today, day) + 1)
  } by {
    spare_is_the_most(@books(), result, warehouse, item, today, day)
  }

  shelf = @shelf(warehouse, item)
  batches = shelf.expected_lots(today)
  promised = @promised_lots(warehouse, item)
  prove every day: Int {
    total_by(promised, day) == @books().promised_by(warehouse, item, day)
  } by {
    lots_add_up(@books(), promised, warehouse, item, day)
  }

  prove every day: Int {
    shelf.on_hand + total_by(batches, day) == @books().supplied_by(warehouse, item, today, day)
  }

  Ledger { on_hand: shelf.on_hand, batches, promised }
}

fn State.promised_lots(self, warehouse: Name, item: Name) -> List<Lot> {
  claim @books().are_listed_in(result, warehouse, item)

  rows = @promised.all().under((warehouse, item)).to_list()
  prove every row in rows { row.0.0 == warehouse and row.0.1 == item }
  prove every i in 0..rows.size {
    every j in 0..i { rows[i].0.2 != rows[j].0.2 }
  }

  prove every day: Day {
    @promised.row((warehouse, item, date_of(day))) is none
      or any row in rows { row.0.2 == date_of(day) }
  }

  rows.map(((key, total)) => Lot { day: key.2.day_number(), units: total.units })
}

// ## Orders

pub fn State.order(self, order: Name) -> Order? { @orders.get(order) }
pub fn State.put_order(edit self, order: Name, take value: Order) { @orders.put(order, value) }

pub fn State.revision(self, order: Name) -> Size {
  if @order(order) is some(:booked(booking)) { booking.revision() } else { 0 }
}

pub fn State.each_booking(self, look_at: fn(Name, Booking)) {
  for row in @orders.all() {
    if row.value() is :booked(booking) { look_at(row.key(), booking) }
  }
}

pub fn State.picks_of(self, order: Name) -> List<Pick> { @picks.all().under(order).values() }

// Gives each order that has any picks, with all of them.
pub fn State.each_order_with_picks(self, look_at: fn(Name, take List<Pick>)) {
  var walk = OrderWalk<Pick> {}
  for row in @picks.all() { walk.add(row.key().0, row.value(), look_at) }
  walk.end_order(look_at)
}

// Gathers each order's rows from a table whose keys begin with the order.
data OrderWalk<T> { order: Name? = none, rows: List<T> = [] }

fn OrderWalk.add(edit self, order: Name, take row: T, look_at: fn(Name, take List<T>)) {
  if @order != order {
    @end_order(look_at)
    @order = order
  }

  @rows.push(row)
}

fn OrderWalk.end_order(edit self, look_at: fn(Name, take List<T>)) {
  if @order is some(order) { look_at(order, replace(edit @rows, [])) }
}

pub spec fn State.keeps_other_orders(self, order: Name, before: State) -> Bool {
  every other: Name {
    other == order or identical(@orders.row(other), before.orders.row(other))
  }
}

pub type PickRow = (PickKey, Pick)

// The row under `key` is new or has been raised, by `units`, and the others are as they were.
pub spec fn raises_row(before: [PickRow], after: [PickRow], key: PickKey, units: Int) -> Bool {
  any at, row in after {
    row.0 == key
      and (identical(before, after.without(at)) and row.1.units == units
        or before.size == after.size
          and identical(before, after.with_item_at(at, before[at]))
          and before[at].0 == key
          and row.1.units == before[at].1.units + units)
  }
}

pub spec fn State.pick_rows(self) -> List<PickRow> { @picks.entries() }

// Since `before`, this order may have been given picks, and no other pick has changed.
pub spec fn State.only_adds_picks_to(self, order: Name, before: State) -> Bool {
  every key: PickKey {
    identical(@picks.row(key), before.picks.row(key))
      or key.0 == order and @picks.row(key) is not none
  }
}

pub spec fn State.only_drops_picks_of(self, order: Name, before: State) -> Bool {
  every key: PickKey {
    identical(@picks.row(key), before.picks.row(key)) or key.0 == order and @picks.row(key) is none
  }
}

pub spec fn State.only_drops_load(
  self,
  order: Name,
  warehouse: Name,
  truck: Date,
  before: State,
) -> Bool {
  every key: PickKey {
    identical(@picks.row(key), before.picks.row(key))
      or (key.0, key.1, key.2) == (order, warehouse, truck) and @picks.row(key) is none
  }
}

// Both visits of a split may use the same truck, and then they share a pick.
pub fn State.add_pick(edit self, order: Name, pick: Pick) {
  claim @books().take_just(pick, (old self).books())
  claim raises_row((old self).pick_rows(), @pick_rows(), pick.key(order), pick.units)

  spec before = @books()
  key = pick.key(order)
  earlier = @picks.get(key) else Pick { ..pick, units: 0, portions: [] }
  portions = earlier.portions + pick.portions
  @picks.put(key, Pick { ..pick, units: earlier.units + pick.units, portions })
  @add_to_promised(pick, pick.units)
  prove every warehouse: Name, item: Name, day: Int {
    @books().promised_by(warehouse, item, day)
      == before.promised_by(warehouse, item, day)
        + if pick.day() <= day { pick.units_from(warehouse, item) } else { 0 }
  } by {
    pick_raises_promised(before, @books(), pick, warehouse, item, day)
  }
}

pub fn State.remove_pick(edit self, order: Name, pick: Pick) {
  @picks.remove(pick.key(order))
  @add_to_promised(pick, -pick.units)
}

// Lets this change move the order's picks.
pub fn State.begin_repick(edit self, order: Name) {
  @repicks.put(order, (@repicks.get(order) else 0) + 1)
}

pub fn State.is_repicked(self, order: Name, before: State) -> Bool {
  @repicks.get(order) != before.repicks.get(order)
}

// Since `before`, nothing has changed but this order's picks and their totals.
pub spec fn State.only_repicks(self, order: Name, before: State) -> Bool {
  identical(self, State { ..before, picks: @picks, promised: @promised, repicks: @repicks })
    and @keeps_other_picks(order, before)
}

pub spec fn State.keeps_other_picks(self, order: Name, before: State) -> Bool {
  every key: PickKey {
    key.0 == order or identical(@picks.row(key), before.picks.row(key))
  }
}

// Takes `units` out of one of the order's picks, and leaves it with `portions`.
pub fn State.reduce_pick(
  edit self,
  order: Name,
  pick: Pick,
  units: Size,
  take portions: List<Portion>,
) {
  spec freed = Pick { ..pick, units }
  claim (old self).books().take_just(freed, @books())
  claim raises_row(@pick_rows(), (old self).pick_rows(), pick.key(order), units)

  spec before = @books()
  key = pick.key(order)
  left = (@picks.get(key)?.units else panic("the order has this pick")) - units
  if left == 0 {
    @picks.remove(key)
  } else {
    @picks.put(key, Pick { ..pick, units: left, portions })
  }

  @add_to_promised(pick, -units)
  prove every warehouse: Name, item: Name, day: Int {
    before.promised_by(warehouse, item, day)
      == @books().promised_by(warehouse, item, day)
        + if freed.day() <= day { freed.units_from(warehouse, item) } else { 0 }
  } by {
    pick_raises_promised(@books(), before, freed, warehouse, item, day)
  }
}

fn State.add_to_promised(edit self, pick: Pick, change: Int) {
  key = (pick.warehouse, pick.item, pick.truck)
  units = (@promised.get(key)?.units else 0) + change
  if units == 0 { @promised.remove(key) } else { @promised.put(key, Total { units }) }
}

// ## Shipping

// One page of a warehouse's picks with their orders' names, earliest truck first.
pub fn State.picks_through(
  self,
  warehouse: Name,
  last_truck: Date,
  cursor: Str,
  limit: Int,
) -> store.Page<(Name, Pick)> {
  @picks
    .all_by(it => it.truck)
    .under(warehouse)
    .through((warehouse, last_truck)).page<(Name, Pick)>(
      cursor,
      limit,
      (key, pick) => (key.0, pick),
    )
}

pub fn State.has_shipped(self, order: Name, warehouse: Name, truck: Date) -> Bool {
  @shipped_at.has((order, warehouse, truck))
}

// Each one's warehouse and truck.
pub fn State.shipped_loads(self, order: Name) -> List<(Name, Date)> {
  @shipped_at.all().under(order).keys().map(((_, warehouse, truck)) => (warehouse, truck))
}

// Gives each order that has shipped anything, with its `shipped_loads`.
pub fn State.each_order_with_loads(self, look_at: fn(Name, take List<(Name, Date)>)) {
  var walk = OrderWalk<(Name, Date)> {}
  for row in @shipped_at.all() {
    (order, warehouse, truck) = row.key()
    walk.add(order, (warehouse, truck), look_at)
  }

  walk.end_order(look_at)
}

pub fn State.shipped_trucks(self, order: Name, warehouse: Name) -> List<Date> {
  @shipped_loads(order).filter(((from, _)) => from == warehouse).map(((_, truck)) => truck)
}

pub fn State.mark_shipped(edit self, order: Name, warehouse: Name, truck: Date, now: Moment) {
  @shipped_at.insert((order, warehouse, truck), now)
}

pub fn State.load(self, order: Name, warehouse: Name, truck: Date) -> Load? {
  @loads.get((order, warehouse, truck))
}

pub fn State.add_load(edit self, order: Name, warehouse: Name, truck: Date, take load: Load) {
  @loads.insert((order, warehouse, truck), load)
}

// ## Crews

pub fn State.workloads_from(self, depot: Name, first_day: Day) -> Map<Day, Workload> {
  claim every day: Day {
    if day >= first_day {
      (result.get(day) else no_work) == @workload(depot, date_of(day))
    }
  }

  rows = @workloads.all_by(it => it.day).from((depot, first_day)).under(depot).to_list()
  prove every row in rows { row.0.0 == depot }
  prove every day: Day {
    day < first_day
      or @workloads.row((depot, date_of(day))) is none
      or any row in rows { row.0.1 == date_of(day) }
  }

  Map.of_pairs(rows.map(((key, workload)) => (key.1.day_number(), workload)))
}

pub spec fn State.workload(self, depot: Name, date: Date) -> Workload {
  @workloads.row((depot, date)) else no_work
}

pub fn State.add_stop(edit self, depot: Name, visit: Visit) { @add_to_workload(depot, visit, 1) }

pub fn State.remove_stop(edit self, depot: Name, visit: Visit) {
  @add_to_workload(depot, visit, -1)
}

fn State.add_to_workload(edit self, depot: Name, visit: Visit, change: Int) {
  key = (depot, visit.date)
  var workload = @workloads.get(key) else no_work
  workload.stops += change
  if visit.collect { workload.collections += change }
  if workload == no_work { @workloads.remove(key) } else { @workloads.put(key, workload) }
}
