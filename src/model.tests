// Plays random histories against a slow model, in which three depots compete for two warehouses'
// stock. The model has its own copy of model-network.json, and calls none of the server's code. It
// makes its own picks, and checks the server's against them. Day 0 is Monday, March 1.
import json
import sim
import time
import ./desk { Desk, march }
import ./catalog { Basket }
import ./crews { Capacity }
import ./inventory
import ./moves
import ./names { Name, Quantity }
import ./network { Network, NetworkFile }
import ./orders
import ./protocol { Move, MoveReport, Risk, Shipment, VisitAtRisk }
import ./risks
import ./shelves { Shelf }
import ./state { Visit }
import ./waits { Blocker, Cause, Wait }

const usual_network: Str = embed "model-network.json"
const horizon = 14
const items: [Str; 4] = ["queen", "twin", "base", "pillow"]
const products: [Str; 4] = ["queen", "pillow", "queen-set", "twin-set"]

// `summer_hour` is when daylight saving time starts there, in hours from the start of day 0 in UTC.
table Site | cutoff_hour: Int | utc_offset: Int | summer_hour: Int {
  reno     | 14               | -8              | 322
  dallas   | 12               | -6              | 320
}

// A depot's clocks show the same time as those of the warehouse in `clock`.
table Depot | postal_code: Str | clock: Site {
  oakland   | "94110"          | :reno
  napa      | "94558"          | :reno
  austin    | "78701"          | :dallas
}

// In the order in which their stock is used.
table sites_of(depot: Depot) -> List<Site> {
  :oakland => [:reno, :dallas]
  :napa    => [:reno]
  :austin  => [:dallas, :reno]
}

table usual_transit(site: Site, depot: Depot) -> Int {
  :dallas | :oakland => 5
  :reno   | :austin  => 2
  _       | _        => 1
}

fn has_usual_truck(site: Site, depot: Depot, day: Int) -> Bool {
  if site is :reno and day == 10 { return false }
  match (site, depot) {
    (:reno, :oakland) => day % 7 is 0 | 3
    (:reno, :napa) => day % 7 == 3
    (:reno, :austin) => day % 7 is 0 | 3 and day != 14
    (:dallas, :oakland) => day % 7 == 2
    (:dallas, :napa) => false
    (:dallas, :austin) => day % 7 == 4
  }
}

// The crew's stops and collections.
fn Depot.usual_capacity(self, day: Int) -> (Int, Int) {
  if self is :austin and day == 16 { return (0, 0) }
  if self is :austin and day == 20 { return (1, 1) }
  match (self, day % 7) {
    (:oakland, 1) | (:austin, 5) => (2, 1)
    (:oakland, 2) => (2, 0)
    (:oakland, 5) => (8, 4)
    (:napa, 4) => (4, 0)
    (:austin, 2) => (1, 1)
    else => (0, 0)
  }
}

fn units_needed(basket: Basket, item: Str) -> Int {
  queen_sets = basket.get("queen-set") else 0
  twin_sets = basket.get("twin-set") else 0
  in_bundles = match item {
    "twin" => twin_sets
    "pillow" => 2 * queen_sets + twin_sets
    else => queen_sets
  }

  in_bundles + (basket.get(item) else 0)
}

fn site_named(name: Str) -> Site { Site.from_name(name) else panic("not a warehouse") }

fn day_of(date: time.Date) -> Int { time.days_between(march(1), date) }
fn date_at(day: Int) -> time.Date { march(1).plus_days(day) else panic("not a date") }

// A way in which the operator's file differs from the usual one.
type Upset =
  | canceled(Site, Depot, Int)
  | closed(Site, Int)
  | a_day_slower(Site, Depot)
  | no_route(Site, Depot)
  | no_days(Site, Depot)
  | crew(Depot, Int, Capacity)

fn network_with(upsets: [Upset]) -> Network {
  var file = json.decode_strict<NetworkFile>(usual_network)
  for upset in upsets {
    match upset {
      :canceled(site, depot, day) => for edit route in file.depots[depot.name].trucks {
        if route.from == site.name { _ = route.canceled.add(date_at(day)) }
      }
      :crew(depot, day, capacity) => file.depots[depot.name].crew.dates[date_at(day)] = capacity
      :closed(site, day) => _ = file.warehouses[site.name].closed.add(date_at(day))
      :a_day_slower(site, depot) => for edit route in file.depots[depot.name].trucks {
        if route.from == site.name { route.transit_days += 1 }
      }
      :no_route(site, depot) =>
        file.depots[depot.name].trucks.retain(route => route.from != site.name)
      :no_days(site, depot) => for edit route in file.depots[depot.name].trucks {
        if route.from == site.name { route.days.clear() }
      }
    }
  }

  Network(file)
}

data Batch { site: Site, item: Text, ready: Int, units: Int }

// The units of an item that go on the truck of one day, for the order's visit on another.
data Pick { order: Text, visit: Int, site: Site, truck: Int, item: Text, units: Int }

data Stop { order: Text, depot: Depot, day: Int, collect: Bool, basket: Basket }

fn Stop.is_for(self, order: Str, day: Int) -> Bool { @order == order and @day == day }

// A pick that has shipped, and when it was then due at the depot.
data Shipped { pick: Pick, arrival: Int }

data Model {
  hour: Int = 17,
  on_hand: Map<(Site, Text), Int> = Map(),
  batches: List<Batch> = [],
  picks: List<Pick> = [],
  stops: List<Stop> = [],
  shipped: List<Shipped> = [],
  upsets: List<Upset> = [],
}

fn Model.sites(self, depot: Depot) -> List<Site> {
  sites_of(depot).filter(site => not @upsets.has(:no_route(site, depot)))
}

fn Model.has_truck(self, site: Site, depot: Depot, day: Int) -> Bool {
  has_usual_truck(site, depot, day)
    and not @upsets.has(:no_route(site, depot))
    and not @upsets.has(:no_days(site, depot))
    and not @upsets.has(:canceled(site, depot, day))
    and not @upsets.has(:closed(site, day))
}

fn Model.transit(self, site: Site, depot: Depot) -> Int {
  usual_transit(site, depot) + @upsets.count(upset => upset == :a_day_slower(site, depot))
}

fn Model.capacity(self, depot: Depot, day: Int) -> (Int, Int) {
  for upset in reverse @upsets {
    if upset is :crew(whose, when, capacity) and (whose, when) == (depot, day) {
      return (capacity.stops, capacity.collections)
    }
  }

  depot.usual_capacity(day)
}

fn Model.local_hour(self, site: Site) -> Int {
  @hour + site.utc_offset + if @hour >= site.summer_hour { 1 } else { 0 }
}

fn Model.today(self, site: Site) -> Int { @local_hour(site) / 24 }

// No order is for a later day than this, at any depot.
fn Model.last_day(self) -> Int { @today(:dallas) + horizon }

// An overdue batch doesn't count, but a pick whose truck has gone does.
fn Model.balance(self, site: Site, item: Str, day: Int) -> Int {
  made = @batches.sum(batch => {
    is_in = batch.site == site and batch.item == item and @today(site) <= batch.ready <= day
    if is_in { batch.units } else { 0 }
  })

  taken = @picks.sum(pick => {
    if pick.site == site and pick.item == item and pick.truck <= day { pick.units } else { 0 }
  })

  @on_hand[(site, item)] + made - taken
}

fn Model.can_catch(self, site: Site, depot: Depot, truck: Int, delivery: Int) -> Bool {
  @has_truck(site, depot, truck)
    and @local_hour(site) < truck * 24 + site.cutoff_hour
    and truck + @transit(site, depot) <= delivery
}

// The units that can leave on this day, with enough left for every order.
fn Model.spare(self, site: Site, item: Str, day: Int) -> Int {
  var spare = @balance(site, item, day)
  for later in day..=@last_day() { spare = min(spare, @balance(site, item, later)) }
  spare
}

fn Model.most_from(self, site: Site, depot: Depot, item: Str, delivery: Int) -> Int {
  var most = 0
  for truck in 0..delivery {
    if @can_catch(site, depot, truck, delivery) { most = max(most, @spare(site, item, truck)) }
  }

  most
}

fn Model.has_enough(self, depot: Depot, basket: Basket, item: Str, day: Int) -> Bool {
  needed = units_needed(basket, item)
  needed == 0 or needed <= Site.all.sum(site => @most_from(site, depot, item, day))
}

fn Model.has_goods(self, depot: Depot, basket: Basket, day: Int) -> Bool {
  items.all(item => @has_enough(depot, basket, item, day))
}

fn Model.obstacle(self, depot: Depot, collect: Bool, day: Int) -> Cause? {
  (stops, collections) = @capacity(depot, day)
  booked = @stops.filter(stop => stop.depot == depot and stop.day == day)
  if stops == 0 { return :crew_off }
  if booked.size >= stops { return :crew_full }
  if collect and booked.count(stop => stop.collect) >= collections { return :collections_full }
  none
}

fn Model.can_deliver(self, depot: Depot, basket: Basket, collect: Bool, day: Int) -> Bool {
  @obstacle(depot, collect, day) is none and @has_goods(depot, basket, day)
}

fn Model.first_day(self, depot: Depot, test: fn(Int) -> Bool) -> Int? {
  for day in @today(depot.clock)..=@today(depot.clock) + horizon {
    if test(day) { return day }
  }

  none
}

// A split's first visit, if anything can come before `together`.
fn Model.first_visit(self, depot: Depot, basket: Basket, together: Int) -> Visit? {
  for lead, _ in basket {
    day = @first_day(depot, sooner => {
      sooner < together and @can_deliver(depot, desk.basket(lead), false, sooner)
    }) else continue

    var early = Map<Name, Quantity>()
    for product, quantity in basket {
      for count in 1..=quantity {
        var more = copy early
        more[product] = count
        if @has_goods(depot, more, day) { early = more }
      }
    }

    return Visit { date: date_at(day), basket: early, collect: false }
  }

  none
}

// The units of an item that a basket needs. Only those that are free by `free_by` can meet it.
data Demand { depot: Depot, item: Text, units: Int, free_by: Int }

fn Model.demand(self, depot: Depot, basket: Basket, item: Str) -> Demand {
  Demand { depot, item, units: units_needed(basket, item), free_by: @last_day() }
}

// The units at one warehouse that can meet the demand, and that the crew can have by `delivery`.
fn Model.free_from(self, site: Site, demand: Demand, delivery: Int) -> Int {
  free = max(@spare(site, demand.item, demand.free_by), 0)
  min(free, @most_from(site, demand.depot, demand.item, delivery))
}

fn Model.can_meet(self, demand: Demand, delivery: Int) -> Bool {
  Site.all.sum(site => @free_from(site, demand, delivery)) >= demand.units
}

// The first day on which enough of the item is free, anywhere, for a delivery on `together`.
fn Model.day_in_stock(self, demand: Demand, together: Int) -> Int {
  @first_day(demand.depot, day => @can_meet(Demand { ..demand, free_by: day }, together))
    else panic("no stock")
}

// The units that the crew can have on the day of `arrival`, leaving out those that would only just
// make it and aren't yet free on `day`.
fn Model.ready_from(self, site: Site, demand: Demand, arrival: Int, day: Int) -> Int {
  so_far = Demand { ..demand, free_by: min(day, demand.free_by) }
  max(@free_from(site, demand, arrival - 1), @free_from(site, so_far, arrival))
}

fn Model.is_ready(self, demand: Demand, arrival: Int, day: Int) -> Bool {
  Site.all.sum(site => @ready_from(site, demand, arrival, day)) >= demand.units
}

// Every true account of the days until `together`. It follows the units that come first, unless
// that would blame an item that's in stock for the date, and then it follows those in stock first.
fn Model.accounts(
  self,
  depot: Depot,
  basket: Basket,
  collect: Bool,
  together: Int,
) -> List<List<Wait>> {
  demands = items.map(item => @demand(depot, basket, item))
  in_stock = demands.map(demand => Demand { ..demand, free_by: @day_in_stock(demand, together) })
  soonest = @accounts_of(depot, demands, collect, together).filter(waits => {
    waits.all(wait => in_stock.all(demand => {
      wait.item != demand.item or @today(depot.clock) + wait.days <= demand.free_by
    }))
  })

  if not soonest.is_empty() { return soonest }
  @accounts_of(depot, in_stock, collect, together)
}

// There's more than one if items or trucks tie.
fn Model.accounts_of(
  self,
  depot: Depot,
  demands: [Demand],
  collect: Bool,
  together: Int,
) -> List<List<Wait>> {
  today = @today(depot.clock)
  arrival =
    @first_day(depot, day => demands.all(demand => @can_meet(demand, day))) else panic("no goods")
  ready = @first_day(depot, day => demands.all(demand => @is_ready(demand, arrival, day)))
    else panic("no stock")

  var accounts = List<List<Wait>>()
  for demand in demands {
    is_last = arrival == today
      or not @can_meet(demand, arrival - 1)
        and (ready == today or not @is_ready(demand, arrival, ready - 1))
    if not is_last { continue }

    for site in Site.all {
      sooner = @free_from(site, demand, arrival - 1)
      if arrival > today and @ready_from(site, demand, arrival, ready) == sooner { continue }

      missed_cutoff = @has_truck(site, depot, @today(site))
        and @local_hour(site) % 24 >= site.cutoff_hour
        and @is_ready(demand, arrival, @today(site))
      causes: List<Cause> = List.filled_by(together - today, at => {
        day = today + at
        if day >= arrival {
          return @obstacle(depot, collect, day) else panic("a day with room")
        }

        if day < ready { return :stock }
        if day >= arrival - @transit(site, depot) { return :transit }
        if missed_cutoff { :cutoff } else { :truck }
      })

      accounts.push(causes.group_by(cause => cause).map((cause, days) => Wait {
        cause,
        days: days.size,
        item: if cause is :stock { demand.item } else { none },
      }))
    }
  }

  accounts
}

// Whether this is what keeps a basket from having any date.
fn Model.is_blocker(self, depot: Depot, basket: Basket, collect: Bool, blocker: Blocker) -> Bool {
  last_day = @today(depot.clock) + horizon
  sites = @sites(depot)
  unmade = items.filter(item => {
    sites.sum(site => max(@spare(site, item, last_day), 0)) < units_needed(basket, item)
  })

  if blocker.item is some(item) {
    if not unmade.is_empty() { return blocker.cause is :stock and unmade.has(item) }
    return blocker.cause is :truck and not @has_enough(depot, basket, item, last_day)
  }

  arrival = @first_day(depot, day => @has_goods(depot, basket, day)) else return false
  obstacles = List.filled_by(last_day - arrival + 1, at => @obstacle(depot, collect, arrival + at))
  closest_first: [Cause; 3] = [:collections_full, :crew_full, :crew_off]
  closest_first.first_where(cause => obstacles.has(cause)) == blocker.cause
}

// Takes the units from each warehouse in turn, on its last truck that's in time and that the order
// hasn't shipped. Returns false if there aren't enough.
fn Model.pick(edit self, order: Str, depot: Depot, item: Str, units: Int, visit: Int) -> Bool {
  var missing = units
  for site in @sites(depot) {
    for truck in reverse 0..visit {
      if missing == 0 or not @can_catch(site, depot, truck, visit) { continue }
      share = min(missing, @spare(site, item, truck))
      pick = Pick { order, visit, site, truck, item, units: share }
      if @shipped.any(gone => is_same_load(gone.pick, pick)) { continue }
      if share > 0 {
        @picks.push(pick)
        missing -= share
      }

      break
    }
  }

  missing == 0
}

fn Model.depot_of(self, order: Str) -> Depot {
  @stops.first_where(stop => stop.order == order)?.depot else panic("not an order")
}

fn Model.is_stranded(self, pick: Pick) -> Bool {
  depot = @depot_of(pick.order)
  pick.truck >= @today(pick.site)
    and (not @has_truck(pick.site, depot, pick.truck)
      or pick.truck + @transit(pick.site, depot) > pick.visit)
}

// Returns the orders that stay stranded.
fn Model.pick_again(edit self) -> List<Text> {
  var orders = List<Text>(), named = List<Text>()
  stranded = @picks.filter(pick => @is_stranded(pick))
  for pick in stranded.sorted_by(pick => (pick.truck, pick.order[..])) {
    orders.push_unique(pick.order)
  }

  for order in orders {
    lost = stranded.filter(pick => pick.order == order).sorted_by(pick => pick.visit)
    var draft = copy self, is_placed = true
    draft.picks.retain(pick => not lost.has(pick))
    for pick in lost {
      if not draft.pick(order, @depot_of(order), pick.item, pick.units, pick.visit) {
        is_placed = false
      }
    }

    if is_placed { self = draft } else { named.push(order) }
  }

  named
}

fn Model.is_overbooked(self, depot: Depot, day: Int) -> Bool {
  (stops, collections) = @capacity(depot, day)
  booked = @stops.filter(stop => stop.depot == depot and stop.day == day)
  booked.size > stops or booked.count(stop => stop.collect) > collections
}

fn Model.overbooked(self) -> List<Text> {
  var lines = List<Text>()
  for depot in Depot.all {
    for day in @today(depot.clock)..=@last_day() {
      if @is_overbooked(depot, day) {
        booked = @stops.filter(stop => stop.depot == depot and stop.day == day)
        orders = Set.of(booked.map(stop => copy stop.order)).keys().sorted().join(" ")
        lines.push("overbooked: {depot} {date_at(day)} {orders}")
      }
    }
  }

  lines.sorted()
}

fn Model.stops_of(self, order: Str) -> List<Stop> { @stops.filter(stop => stop.order == order) }

// It was due by `day` when it shipped, and its truck or a later one still gets it there by then.
fn Model.is_there_by(self, gone: Shipped, depot: Depot, day: Int) -> Bool {
  (site, truck) = (gone.pick.site, gone.pick.truck)
  has_outlived_route = not @sites(depot).has(site) and truck < @today(site)
  gone.arrival <= day
    and (has_outlived_route or any next in truck..day {
      @has_truck(site, depot, next) and next + @transit(site, depot) <= day
    })
}

fn Model.has_late_load(self, stop: Stop) -> Bool {
  @shipped.any(gone => {
    gone.pick.order == stop.order
      and gone.pick.visit == stop.day
      and not @is_there_by(gone, stop.depot, stop.day)
  })
}

fn Model.collects_too_early(self, order: Str, from: Int, to: Int) -> Bool {
  moved = @stops_of(order).map(stop => (stop, if stop.day == from { to } else { stop.day }))
  moved.any(((goods, due)) => moved.any(((collection, collected)) => {
    not goods.basket.is_empty()
      and collection.collect
      and goods.day <= collection.day
      and due > collected
  }))
}

fn Model.is_short(self, pick: Pick) -> Bool { @balance(pick.site, pick.item, pick.truck) < 0 }

fn Model.is_off_schedule(self, pick: Pick) -> Bool {
  @is_stranded(pick) or pick.truck < @today(pick.site)
}

fn Model.picks_for(self, order: Str, visit: Int) -> List<Pick> {
  @picks.filter(pick => pick.order == order and pick.visit == visit)
}

// Returns none if the date can't be kept.
fn Model.after_move(self, order: Str, from: Int, to: Int) -> Model? {
  sound_and_in_time = @picks_for(order, from).filter(pick => {
    not @is_short(pick)
      and not @is_off_schedule(pick)
      and pick.truck + @transit(pick.site, @depot_of(order)) <= to
  })

  @after_move_keeping([], order, from, to)
    else @after_move_keeping(sound_and_in_time, order, from, to)
}

fn Model.after_move_keeping(self, kept: [Pick], order: Str, from: Int, to: Int) -> Model? {
  depot = @depot_of(order)
  if not (0 <= to - @today(depot.clock) <= horizon) { return none }

  // The stops leave the schedule, and then each has to find room as a new one would.
  var rest = copy self
  rest.stops.retain(stop => not stop.is_for(order, from))
  for stop in @stops.filter(stop => stop.is_for(order, from)) {
    if rest.obstacle(depot, stop.collect, to) is not none { return none }
    rest.stops.push(Stop { ..stop, day: to })
  }

  var after = copy self
  for edit stop in after.stops {
    if stop.is_for(order, from) { stop.day = to }
  }

  for edit gone in after.shipped {
    if gone.pick.order != order or gone.pick.visit != from { continue }
    if not @is_there_by(gone, depot, to) { return none }
    gone.pick.visit = to
  }

  lost = @picks_for(order, from).filter(pick => not kept.has(pick))
  after.picks.retain(pick => not lost.has(pick))
  for edit pick in after.picks {
    if kept.has(pick) { pick.visit = to }
  }

  for pick in lost {
    if not after.pick(order, depot, pick.item, pick.units, to) { return none }
  }

  after
}

fn Model.leaves_nobody_shorter(self, before: Model) -> Bool {
  @picks.filter(pick => not before.picks.has(pick)).all(pick => {
    every day in @today(pick.site)..=@last_day() {
      @balance(pick.site, pick.item, day) >= min(before.balance(pick.site, pick.item, day), 0)
    }
  })
}

fn Model.at_risk(self) -> List<VisitAtRisk> {
  var visits = List<VisitAtRisk>()
  for stop in @stops.sorted_by(stop => (stop.day, stop.order[..])) {
    picks = @picks_for(stop.order, stop.day)
    is_ahead = stop.day >= @today(stop.depot.clock)
    var causes = List<Risk>()
    if picks.any(pick => @is_short(pick)) { causes.push(:stock) }
    if picks.any(pick => @is_off_schedule(pick)) or is_ahead and @has_late_load(stop) {
      causes.push(:truck)
    }

    if is_ahead and @is_overbooked(stop.depot, stop.day) { causes.push(:crew) }

    collects = @stops_of(stop.order).any(each => each.day == stop.day and each.collect)
    if is_ahead and collects and visits.any(earlier => {
      earlier.order == stop.order
        and day_of(earlier.date) < stop.day
        and (earlier.causes.has(:stock) or earlier.causes.has(:truck))
    }) {
      causes.push(:goods)
    }

    if not causes.is_empty() {
      visits.push_unique(VisitAtRisk { order: stop.order, date: date_at(stop.day), causes })
    }
  }

  visits
}

data Game {
  desk: Desk,
  model: Model = Model {},
  orders: Int = 0,
  sent: List<Sent> = [],
  canceled: Set<Name> = Set(),
}

// A request that was carried out, and whose datagram may come again at any time.
type Sent =
  | booking(Name, Depot, List<Visit>)
  | shipment(Name, time.Date, Site)
  | move(Move, time.Date)

fn Game.restock(edit self, site: Site, item: Str) {
  var shelf = Shelf { on_hand: Sim.below(6) }
  @model.on_hand[(site, item)] = shelf.on_hand
  @model.batches.retain(batch => batch.site != site or batch.item != item)
  for _ in 0..Sim.below(3) {
    (ready, units) = (@model.today(site) - 1 + Sim.below(horizon), 1 + Sim.below(6))
    shelf.batches.push(shelves.Batch { ready: date_at(ready), units })
    @model.batches.push(Batch { site, item, ready, units })
  }

  @desk.state.put_shelf(site.name, item, shelf)
}

// Checks a quote, and then books its date, its split or a day at random.
fn Game.shop(edit self, depot: Depot) {
  today = @model.today(depot.clock)
  text =
    List.filled_by(1 + Sim.below(3), _ => "{sim.one_of(products)}*{1 + Sim.below(2)}").join(" ")
  (basket, collect) = (desk.basket(text), Sim.below(2) == 0)
  expected = @model.first_day(depot, day => @model.can_deliver(depot, basket, collect, day))
  reply = @desk.quote(text, collect, depot.postal_code)
  :quote(offer) = reply else {
    expect expected is none
    expect reply is :unavailable(blocker) and @model.is_blocker(depot, basket, collect, blocker)
    return
  }

  together = day_of(offer.date)
  expect together == expected
  expect offer.waits.sum(wait => wait.days) == together - today

  // On the last day that an item is blamed for, what's free of it couldn't keep the date.
  for wait in offer.waits {
    item = wait.item else continue
    expect today + wait.days <= @model.day_in_stock(@model.demand(depot, basket, item), together)
  }

  accounts = @model.accounts(depot, basket, collect, together)
  expect accounts.has(offer.waits)

  expect offer.split.map(visits => copy visits[0]) == @model.first_visit(depot, basket, together)

  if offer.split is some(visits) and Sim.below(2) == 0 {
    expect visits[1].date == offer.date and visits[1].collect == collect and not visits[0].collect
    for product in products {
      expect visits.sum(visit => visit.basket.get(product) else 0) == (basket.get(product) else 0)
    }

    return @book(depot, visits)
  }

  day = if Sim.below(2) == 0 { together } else { today + Sim.below(horizon + 1) }
  visits = [Visit { date: date_at(day), basket, collect }]
  if @model.can_deliver(depot, basket, collect, day) { return @book(depot, visits) }
  expect @desk.book("refused", visits, depot.postal_code) fails :date_gone
}

// Unlike in a quote's split, either visit may collect, and both may be on one day.
fn Game.book_two_visits(edit self, depot: Depot) {
  (first, second) = (desk.basket("queen"), desk.basket(sim.one_of(["", "pillow"])))
  collects = [Sim.below(3) == 0, second.is_empty() or Sim.below(3) > 0]
  early =
    @model.first_day(depot, day => @model.can_deliver(depot, first, collects[0], day)) else return

  var rest = copy @model
  rest.stops.push(Stop { order: "new", depot, day: early, collect: collects[0], basket: first })
  from = early + Sim.below(5)
  late = rest.first_day(depot, day => {
    day >= from and rest.can_deliver(depot, second, collects[1], day)
  }) else return

  @book(depot, [
    Visit { date: date_at(early), basket: first, collect: collects[0] },
    Visit { date: date_at(late), basket: second, collect: collects[1] },
  ])
}

fn Game.book(edit self, depot: Depot, visits: [Visit]) {
  @orders += 1
  order: Name = "{@orders}"
  before = copy @model
  @desk.book(order, visits, depot.postal_code)
  @sent.push(:booking(order, depot, copy visits))

  picks = @desk.state.picks_of(order)
  expect picks.all(pick => pick.depot == depot.name)

  // Each visit's goods are on trucks that can be caught, and that arrive in time.
  for at, visit in visits {
    day = day_of(visit.date)
    expect before.can_deliver(depot, visit.basket, visit.collect, day)
    @model.stops.push(Stop { order, depot, day, collect: visit.collect, basket: visit.basket })
    in_time = picks.filter(
      pick => before.can_catch(site_named(pick.warehouse), depot, day_of(pick.truck), day)
    )
    for item in items {
      expect in_time.sum(pick => if pick.item == item { pick.units } else { 0 })
        >= visits[..=at].sum(each => units_needed(each.basket, item))
    }
  }

  // It takes nothing extra, and nothing that another order needs.
  expect picks.sum(pick => pick.units)
    == visits.sum(visit => items.sum(item => units_needed(visit.basket, item)))
  for visit in visits {
    for item in items {
      expect @model.pick(order, depot, item, units_needed(visit.basket, item), day_of(visit.date))
    }
  }

  @compare_picks(order)
  for pick in picks {
    for day in day_of(pick.truck)..=before.last_day() {
      expect @model.balance(site_named(pick.warehouse), pick.item, day) >= 0
    }
  }
}

fn Game.compare_picks(self, order: Name) {
  var expected = Map<(Text, Int, Text), Int>(), found = Map<(Text, Int, Text), Int>()
  for pick in @model.picks {
    if pick.order != order { continue }
    expected.get_or_insert((pick.site.name, pick.truck, pick.item), 0) += pick.units
  }

  for pick in @desk.state.picks_of(order) {
    found[(pick.warehouse, day_of(pick.truck), pick.item)] = pick.units
  }

  expect found == expected
}

// The operator may undo the earlier upsets, adds some more, and starts the server again.
fn Game.restart(edit self) {
  if Sim.below(3) > 0 { @model.upsets.clear() }
  for _ in 0..Sim.below(12) {
    (site, depot) = (sim.one_of(Site.all), sim.one_of(Depot.all))
    day = @model.today(site) - 1 + Sim.below(horizon)
    @model.upsets.push(match Sim.below(13) {
      0..=2 => :canceled(site, depot, day)
      3 | 4 => :closed(site, day)
      5 | 6 => :a_day_slower(site, depot)
      7 => :no_route(site, depot)
      8 => :no_days(site, depot)
      else => :crew(depot, day, Capacity { stops: Sim.below(3), collections: Sim.below(2) })
    })
  }

  before = copy @model
  @desk.network = network_with(@model.upsets)
  expect @desk.restart()
    == @model.pick_again().map(order => "stranded: {order}") + @model.overbooked()
  for order in 1..=@orders { @compare_picks("{order}") }
  expect @model.leaves_nobody_shorter(before)
}

fn Game.cancel(edit self) {
  if @orders == 0 { return }
  order: Name = "{1 + Sim.below(@orders)}"
  @desk.cancel(order)
  @canceled.add(order)
  @model.picks.retain(pick => pick.order != order)
  @model.stops.retain(stop => stop.order != order)
}

// Ships any load, if its truck is there and the shelf has it.
fn Game.ship(edit self) {
  if @model.picks.is_empty() { return }
  first = sim.one_of(@model.picks)
  Pick { order, site, truck, .. } = first
  load = @model.picks.filter(pick => is_same_load(pick, first))
  (depot, date) = (@model.depot_of(order), date_at(truck))
  if truck < @model.today(site) or not @model.has_truck(site, depot, truck) {
    expect @desk.ship(order, date, site.name) fails :truck_gone
    return
  }

  if load.any(pick => @model.on_hand[(site, pick.item)] < units_in(load, pick.item)) {
    expect @desk.ship(order, date, site.name) fails :not_on_hand
    return
  }

  is_needed_sooner = load.any(pick => {
    any day in @model.today(site)..truck {
      @model.balance(site, pick.item, day) < units_in(load, pick.item)
    }
  })

  if is_needed_sooner {
    expect @desk.ship(order, date, site.name) fails :needed_sooner
    return
  }

  // Shipping a load never hides that it will be late.
  late = @visits_at_risk_for(:truck)
  @desk.ship(order, date, site.name)
  expect @visits_at_risk_for(:truck) == late

  @sent.push(:shipment(order, date, site))
  @model.picks.retain(pick => not load.has(pick))
  for pick in load {
    @model.on_hand[(site, pick.item)] -= pick.units
    @model.shipped.push(Shipped { pick, arrival: truck + @model.transit(site, depot) })
  }

  @compare_receipt(order, date, site)
}

// A load has a pick for each visit, so an item may be in it twice.
fn units_in(load: [Pick], item: Str) -> Int {
  load.sum(pick => if pick.item == item { pick.units } else { 0 })
}

fn is_same_load(a: Pick, b: Pick) -> Bool {
  a.order == b.order and a.site == b.site and a.truck == b.truck
}

// The model ignores a late copy, so the server has to as well.
fn Game.repeat(edit self) {
  if @sent.is_empty() { return }
  match copy @sent[Sim.below(@sent.size)] {
    :booking(order, depot, visits) if @canceled.has(order) => {
      expect @desk.book(order, visits, depot.postal_code) fails :order_canceled
    }
    :booking(order, depot, visits) => @desk.book(order, visits, depot.postal_code)
    :shipment(order, truck, site) => {
      @desk.ship(order, truck, site.name)
      @compare_receipt(order, truck, site)
    }
    :move(request, date) => {
      again = Move { ..request, to: if Sim.below(2) == 0 { request.to } else { none } }
      if @canceled.has(request.order) {
        expect @desk.send_move(again) fails :order_canceled
      } else if request.revision + 1 == @revision(request.order) {
        expect @desk.send_move(again) == MoveReport { revision: request.revision + 1, date }
      } else {
        expect @desk.send_move(again) fails :stale_revision
      }
    }
  }
}

fn Game.compare_receipt(self, order: Name, truck: time.Date, site: Site) {
  var expected = Map<Name, Int>()
  for Shipped { pick, .. } in @model.shipped {
    if pick.order == order and pick.site == site and pick.truck == day_of(truck) {
      expected.get_or_insert(pick.item, 0) += pick.units
    }
  }

  expect inventory.receipt(@desk.state, Shipment { order, warehouse: site.name, truck }).items
    == expected
}

fn Game.revision(self, order: Name) -> Int {
  @sent.count(sent => sent is :move(request, _) and request.order == order)
}

// Checks a visit's requote, and then moves it to that date, to one of its order's, to any day or
// without a `to`.
fn Game.move(edit self) {
  if @model.stops.is_empty() { return }
  stop = sim.one_of(@model.stops)
  (order, from): (Name, Int) = (stop.order, stop.day)
  earliest = @model.first_day(stop.depot, day => {
    (day >= from or not @model.collects_too_early(order, from, day))
      and @model.after_move(order, from, day) is not none
  })

  expect moves.requote(@desk.network, @desk.state, order, date_at(from), @desk.now)
    == earliest.map(day => date_at(day))

  asked: Int? = match Sim.below(5) {
    0 => earliest else from
    1 => sim.one_of(@model.stops_of(order)).day
    2 => @model.today(stop.depot.clock) - 1 + Sim.below(horizon + 3)
    else => none
  }

  request = Move {
    order,
    revision: @revision(order),
    from: date_at(from),
    to: asked.map(day => date_at(day)),
  }

  target = asked else @model.first_day(stop.depot, day => {
    day >= from and @model.after_move(order, from, day) is not none
  })

  if target is some(to) and @model.collects_too_early(order, from, to) {
    expect @desk.send_move(request) fails :collection_too_early
  } else if target is some(to) and @model.after_move(order, from, to) is some(after) {
    date = date_at(to)
    expect @desk.send_move(request) == MoveReport { revision: request.revision + 1, date }
    expect after.leaves_nobody_shorter(@model)

    // I'm never confirmed a date that my goods can't make. A visit that this one joins keeps its
    // own picks, and so their risks.
    for cause in [Risk.stock, :truck] {
      expect not @visits_at_risk_for(cause).has((order, to))
        or to != from and @model.at_risk().any(visit => {
          visit.order == order and visit.date == date and visit.causes.has(cause)
        })
    }

    @sent.push(:move(request, date))
    @model = after
  } else {
    expect @desk.send_move(request) fails :date_gone
  }

  @compare_picks(order)
  report = orders.report(@desk.state, order)
  expect report.revision == @revision(order)
  expect report.visits == @model.stops_of(order).sorted_by(each => each.day).map(each => {
    Visit { date: date_at(each.day), basket: each.basket, collect: each.collect }
  })
}

// This goes by the server's own list, and not by the model's rule for a move.
fn Game.check_safe_visits_can_stay(self) {
  at_risk = Risk.all.flat_map(cause => @visits_at_risk_for(cause))
  for stop in @model.stops {
    if stop.day < @model.today(stop.depot.clock) or at_risk.has((stop.order, stop.day)) { continue }
    var trial = copy @desk
    request = Move { order: stop.order, revision: @revision(stop.order), from: date_at(stop.day) }
    expect trial.send_move(request).date == request.from
  }
}

// Each one's order and day, as the server lists them.
fn Game.visits_at_risk_for(self, cause: Risk) -> List<(Name, Int)> {
  risks.list(@desk.network, @desk.state, "", @desk.now).visits
    .filter(visit => visit.causes.has(cause))
    .map(visit => (visit.order, day_of(visit.date)))
}

fn Game.compare_risks(self) {
  var found = List<VisitAtRisk>(), cursor = ""
  loop {
    page = risks.list(@desk.network, @desk.state, cursor, @desk.now, limit: 2)
    found.extend(page.visits)
    cursor = page.next else break
  }

  expect found == @model.at_risk()
}

// Each shelf's report has the model's units, and the first day on which its orders are short.
fn Game.audit(self) {
  for site in Site.all {
    for item in items {
      report = inventory.report(@desk.network, @desk.state, site.name, item, @desk.now)
      expect report.on_hand == @model.on_hand[(site, item)]
      expect report.promised == units_in(@model.picks.filter(pick => pick.site == site), item)
      short_on = List
        .filled_by(@model.last_day() - @model.today(site) + 1, at => @model.today(site) + at)
        .first_where(day => @model.balance(site, item, day) < 0)
      expect report.short_on.map(date => day_of(date)) == short_on
    }
  }
}

fn Game.pass_time(edit self) {
  hours = Sim.below(72)
  @model.hour += hours
  @desk.now += 1h * hours
}

fn Game.new() -> Game {
  var game = Game { desk: Desk() }
  game.desk.network = network_with([])
  for site in Site.all {
    for item in items { game.restock(site, item) }
  }

  game
}

fn Game.take_step(edit self) {
  match Sim.below(11) {
    0 | 1 => @restock(sim.one_of(Site.all), sim.one_of(items))
    2 | 3 => @pass_time()
    4 => @cancel()
    5 => @ship()
    6 => @repeat()
    else => @shop(sim.one_of(Depot.all))
  }
}

test "quotes and bookings agree with the model" {
  set_time_limit(120s)
  simulate(() => {
    var game = Game()
    for step in 0..100 {
      game.take_step()
      if step % 20 == 19 { game.audit() }
    }
  })
}

test "restarts on other schedules agree with the model" {
  set_time_limit(120s)
  simulate(() => {
    var game = Game()
    for step in 0..60 {
      game.take_step()
      if step % 5 == 4 { game.restart() }
    }

    game.audit()
  })
}

test "moves, requotes and the visits at risk agree with the model" {
  set_time_limit(120s)
  simulate(() => {
    var game = Game()
    for step in 0..50 {
      game.take_step()
      if step % 10 == 9 { game.restart() }
      if step % 2 == 1 { game.move() }
      game.compare_risks()
    }

    game.audit()
  })
}

test "loads that ship while the schedules keep changing agree with the model" {
  set_time_limit(120s)
  simulate(() => {
    var game = Game()
    for _ in 0..12 {
      game.shop(sim.one_of(Depot.all))
      game.take_step()
      game.restart()
      for _ in 0..2 { game.ship() }
      game.compare_risks()
      game.move()
    }
  })
}

test "a collection is at risk whenever goods that were due before it are" {
  set_time_limit(120s)
  simulate(() => {
    var game = Game()
    for _ in 0..12 {
      game.book_two_visits(sim.one_of(Depot.all))
      game.restock(sim.one_of(Site.all), sim.one_of(items))
      game.take_step()
      game.ship()
      if Sim.below(3) == 0 { game.restart() } else { game.move() }
      game.compare_risks()
    }
  })
}

test "a move never delays a visit that has nothing wrong with it, however scarce its goods are" {
  set_time_limit(120s)
  simulate(() => {
    var game = Game()
    for step in 0..12 {
      for _ in 0..2 { game.shop(sim.one_of(Depot.all)) }
      for _ in 0..2 { game.restock(sim.one_of(Site.all), sim.one_of(items)) }
      game.take_step()
      if step % 4 == 3 { game.restart() }
      game.check_safe_visits_can_stay()
      game.move()
      game.compare_risks()
    }
  })
}

test "waits agree with the model when the crews are off for long enough for slow trucks to come" {
  set_time_limit(120s)
  simulate(() => {
    var game = Game()
    for _ in 0..12 {
      game.pass_time()
      depot = sim.one_of([Depot.oakland, :austin])
      today = game.model.today(depot.clock)
      day_off = Capacity { stops: 0, collections: 0 }
      game.model.upsets =
        List.filled_by(Sim.below(horizon), days => :crew(depot, today + days, day_off))
      game.desk.network = network_with(game.model.upsets)
      for site in Site.all {
        for item in items { game.restock(site, item) }
      }

      for _ in 0..4 { game.shop(depot) }
    }
  })
}
