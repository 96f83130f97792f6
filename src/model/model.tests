// A slow model of the server, which calls none of its code and makes its own picks. game.tests
// checks the server against it.
import ../catalog { Basket }
import ../desk
import ../names { Name, Quantity }
import ../protocol { Risk, VisitAtRisk }
import ../state { Visit }
import ../waits { Cause }
import ./world {
  date_at, day_of, Depot, has_usual_truck, horizon, items, Site, sites_of, units_needed, Upset,
  usual_transit,
}

pub data Batch { site: Site, item: Text, ready: Int, units: Int }

// The units of an item that go on the truck of one day, for the order's visit on another.
pub data Pick { order: Text, visit: Int, site: Site, truck: Int, item: Text, units: Int }

pub data Stop { order: Text, depot: Depot, day: Int, collect: Bool, basket: Basket }

fn Stop.is_for(self, order: Str, day: Int) -> Bool { @order == order and @day == day }

// A pick that has shipped, and when it was then due at the depot.
pub data Shipped { pick: Pick, arrival: Int }

pub data Model {
  hour: Int = 17,
  on_hand: Map<(Site, Text), Int> = Map(),
  batches: List<Batch> = [],
  picks: List<Pick> = [],
  stops: List<Stop> = [],
  shipped: List<Shipped> = [],
  upsets: List<Upset> = [],
}

pub fn Model.sites(self, depot: Depot) -> List<Site> {
  sites_of(depot).filter(site => not @upsets.has(:no_route(site, depot)))
}

pub fn Model.has_truck(self, site: Site, depot: Depot, day: Int) -> Bool {
  has_usual_truck(site, depot, day)
    and not @upsets.has(:no_route(site, depot))
    and not @upsets.has(:no_days(site, depot))
    and not @upsets.has(:canceled(site, depot, day))
    and not @upsets.has(:closed(site, day))
}

pub fn Model.transit(self, site: Site, depot: Depot) -> Int {
  usual_transit(site, depot) + @upsets.count(upset => upset == :a_day_slower(site, depot))
}

pub fn Model.capacity(self, depot: Depot, day: Int) -> (Int, Int) {
  for upset in reverse @upsets {
    if upset is :crew(whose, when, capacity) and (whose, when) == (depot, day) {
      return (capacity.stops, capacity.collections)
    }
  }

  depot.usual_capacity(day)
}

pub fn Model.local_hour(self, site: Site) -> Int {
  @hour + site.utc_offset + if @hour >= site.summer_hour { 1 } else { 0 }
}

pub fn Model.today(self, site: Site) -> Int { @local_hour(site) / 24 }

// No order is for a later day than this, at any depot.
pub fn Model.last_day(self) -> Int { @today(:dallas) + horizon }

// An overdue batch doesn't count, but a pick whose truck has gone does.
pub fn Model.balance(self, site: Site, item: Str, day: Int) -> Int {
  made = @batches.sum(batch => {
    is_in = batch.site == site and batch.item == item and @today(site) <= batch.ready <= day
    if is_in { batch.units } else { 0 }
  })

  taken = @picks.sum(pick => {
    if pick.site == site and pick.item == item and pick.truck <= day { pick.units } else { 0 }
  })

  @on_hand[(site, item)] + made - taken
}

pub fn Model.can_catch(self, site: Site, depot: Depot, truck: Int, delivery: Int) -> Bool {
  @has_truck(site, depot, truck)
    and @local_hour(site) < truck * 24 + site.cutoff_hour
    and truck + @transit(site, depot) <= delivery
}

// The units that can leave on this day, with enough left for every order.
pub fn Model.spare(self, site: Site, item: Str, day: Int) -> Int {
  var spare = @balance(site, item, day)
  for later in day..=@last_day() { spare = min(spare, @balance(site, item, later)) }
  spare
}

pub fn Model.most_from(self, site: Site, depot: Depot, item: Str, delivery: Int) -> Int {
  var most = 0
  for truck in 0..delivery {
    if @can_catch(site, depot, truck, delivery) { most = max(most, @spare(site, item, truck)) }
  }

  most
}

pub fn Model.has_enough(self, depot: Depot, basket: Basket, item: Str, day: Int) -> Bool {
  needed = units_needed(basket, item)
  needed == 0 or needed <= Site.all.sum(site => @most_from(site, depot, item, day))
}

pub fn Model.has_goods(self, depot: Depot, basket: Basket, day: Int) -> Bool {
  items.all(item => @has_enough(depot, basket, item, day))
}

pub fn Model.obstacle(self, depot: Depot, collect: Bool, day: Int) -> Cause? {
  (stops, collections) = @capacity(depot, day)
  booked = @stops.filter(stop => stop.depot == depot and stop.day == day)
  if stops == 0 { return :crew_off }
  if booked.size >= stops { return :crew_full }
  if collect and booked.count(stop => stop.collect) >= collections { return :collections_full }
  none
}

pub fn Model.can_deliver(self, depot: Depot, basket: Basket, collect: Bool, day: Int) -> Bool {
  @obstacle(depot, collect, day) is none and @has_goods(depot, basket, day)
}

pub fn Model.first_day(self, depot: Depot, test: fn(Int) -> Bool) -> Int? {
  for day in @today(depot.clock)..=@today(depot.clock) + horizon {
    if test(day) { return day }
  }

  none
}

// A split's first visit, if anything can come before `together`.
pub fn Model.first_visit(self, depot: Depot, basket: Basket, together: Int) -> Visit? {
  for lead, _ in basket {
    day = @first_day(depot, sooner => {
      sooner < together and @can_deliver(depot, desk.basket(lead), false, sooner)
    }) else continue

    var early = Map<Name, Quantity>()
    for product, quantity in basket {
      for count in 1..=quantity {
        var more = copy early
        more[product] = count
        if @has_goods(depot, more, day) { early = more }
      }
    }

    return Visit { date: date_at(day), basket: early, collect: false }
  }

  none
}

pub fn is_same_load(a: Pick, b: Pick) -> Bool {
  a.order == b.order and a.site == b.site and a.truck == b.truck
}

// Takes the units from each warehouse in turn, on its last truck that's in time and that the order
// hasn't shipped. Returns false if there aren't enough.
pub fn Model.pick(edit self, order: Str, depot: Depot, item: Str, units: Int, visit: Int) -> Bool {
  var missing = units
  for site in @sites(depot) {
    for truck in reverse 0..visit {
      if missing == 0 or not @can_catch(site, depot, truck, visit) { continue }
      share = min(missing, @spare(site, item, truck))
      pick = Pick { order, visit, site, truck, item, units: share }
      if @shipped.any(gone => is_same_load(gone.pick, pick)) { continue }
      if share > 0 {
        @picks.push(pick)
        missing -= share
      }

      break
    }
  }

  missing == 0
}

pub fn Model.depot_of(self, order: Str) -> Depot {
  @stops.first_where(stop => stop.order == order)?.depot else panic("not an order")
}

fn Model.is_stranded(self, pick: Pick) -> Bool {
  depot = @depot_of(pick.order)
  pick.truck >= @today(pick.site)
    and (not @has_truck(pick.site, depot, pick.truck)
      or pick.truck + @transit(pick.site, depot) > pick.visit)
}

// Returns the orders that stay stranded.
pub fn Model.pick_again(edit self) -> List<Text> {
  var orders = List<Text>(), named = List<Text>()
  stranded = @picks.filter(pick => @is_stranded(pick))
  for pick in stranded.sorted_by(pick => (pick.truck, pick.order[..])) {
    orders.push_unique(pick.order)
  }

  for order in orders {
    lost = stranded.filter(pick => pick.order == order).sorted_by(pick => pick.visit)
    var draft = copy self, is_placed = true
    draft.picks.retain(pick => not lost.has(pick))
    for pick in lost {
      if not draft.pick(order, @depot_of(order), pick.item, pick.units, pick.visit) {
        is_placed = false
      }
    }

    if is_placed { self = draft } else { named.push(order) }
  }

  named
}

fn Model.is_overbooked(self, depot: Depot, day: Int) -> Bool {
  (stops, collections) = @capacity(depot, day)
  booked = @stops.filter(stop => stop.depot == depot and stop.day == day)
  booked.size > stops or booked.count(stop => stop.collect) > collections
}

pub fn Model.overbooked(self) -> List<Text> {
  var lines = List<Text>()
  for depot in Depot.all {
    for day in @today(depot.clock)..=@last_day() {
      if @is_overbooked(depot, day) {
        booked = @stops.filter(stop => stop.depot == depot and stop.day == day)
        orders = Set.of(booked.map(stop => copy stop.order)).keys().sorted().join(" ")
        lines.push("overbooked: {depot} {date_at(day)} {orders}")
      }
    }
  }

  lines.sorted()
}

pub fn Model.stops_of(self, order: Str) -> List<Stop> { @stops.filter(stop => stop.order == order) }

// It was due by `day` when it shipped, and its truck or a later one still gets it there by then.
fn Model.is_there_by(self, gone: Shipped, depot: Depot, day: Int) -> Bool {
  (site, truck) = (gone.pick.site, gone.pick.truck)
  has_outlived_route = not @sites(depot).has(site) and truck < @today(site)
  gone.arrival <= day
    and (has_outlived_route or any next in truck..day {
      @has_truck(site, depot, next) and next + @transit(site, depot) <= day
    })
}

fn Model.has_late_load(self, stop: Stop) -> Bool {
  @shipped.any(gone => {
    gone.pick.order == stop.order
      and gone.pick.visit == stop.day
      and not @is_there_by(gone, stop.depot, stop.day)
  })
}

pub fn Model.collects_too_early(self, order: Str, from: Int, to: Int) -> Bool {
  moved = @stops_of(order).map(stop => (stop, if stop.day == from { to } else { stop.day }))
  moved.any(((goods, due)) => moved.any(((collection, collected)) => {
    not goods.basket.is_empty()
      and collection.collect
      and goods.day <= collection.day
      and due > collected
  }))
}

fn Model.is_short(self, pick: Pick) -> Bool { @balance(pick.site, pick.item, pick.truck) < 0 }

fn Model.is_off_schedule(self, pick: Pick) -> Bool {
  @is_stranded(pick) or pick.truck < @today(pick.site)
}

fn Model.picks_for(self, order: Str, visit: Int) -> List<Pick> {
  @picks.filter(pick => pick.order == order and pick.visit == visit)
}

// Returns none if the date can't be kept.
pub fn Model.after_move(self, order: Str, from: Int, to: Int) -> Model? {
  sound_and_in_time = @picks_for(order, from).filter(pick => {
    not @is_short(pick)
      and not @is_off_schedule(pick)
      and pick.truck + @transit(pick.site, @depot_of(order)) <= to
  })

  @after_move_keeping([], order, from, to)
    else @after_move_keeping(sound_and_in_time, order, from, to)
}

fn Model.after_move_keeping(self, kept: [Pick], order: Str, from: Int, to: Int) -> Model? {
  depot = @depot_of(order)
  if not (0 <= to - @today(depot.clock) <= horizon) { return none }

  // The stops leave the schedule, and then each has to find room as a new one would.
  var rest = copy self
  rest.stops.retain(stop => not stop.is_for(order, from))
  for stop in @stops.filter(stop => stop.is_for(order, from)) {
    if rest.obstacle(depot, stop.collect, to) is not none { return none }
    rest.stops.push(Stop { ..stop, day: to })
  }

  var after = copy self
  for edit stop in after.stops {
    if stop.is_for(order, from) { stop.day = to }
  }

  for edit gone in after.shipped {
    if gone.pick.order != order or gone.pick.visit != from { continue }
    if not @is_there_by(gone, depot, to) { return none }
    gone.pick.visit = to
  }

  lost = @picks_for(order, from).filter(pick => not kept.has(pick))
  after.picks.retain(pick => not lost.has(pick))
  for edit pick in after.picks {
    if kept.has(pick) { pick.visit = to }
  }

  for pick in lost {
    if not after.pick(order, depot, pick.item, pick.units, to) { return none }
  }

  after
}

pub fn Model.leaves_nobody_shorter(self, before: Model) -> Bool {
  @picks.filter(pick => not before.picks.has(pick)).all(pick => {
    every day in @today(pick.site)..=@last_day() {
      @balance(pick.site, pick.item, day) >= min(before.balance(pick.site, pick.item, day), 0)
    }
  })
}

pub fn Model.at_risk(self) -> List<VisitAtRisk> {
  var visits = List<VisitAtRisk>()
  for stop in @stops.sorted_by(stop => (stop.day, stop.order[..])) {
    picks = @picks_for(stop.order, stop.day)
    is_ahead = stop.day >= @today(stop.depot.clock)
    var causes = List<Risk>()
    if picks.any(pick => @is_short(pick)) { causes.push(:stock) }
    if picks.any(pick => @is_off_schedule(pick)) or is_ahead and @has_late_load(stop) {
      causes.push(:truck)
    }

    if is_ahead and @is_overbooked(stop.depot, stop.day) { causes.push(:crew) }

    collects = @stops_of(stop.order).any(each => each.day == stop.day and each.collect)
    if is_ahead and collects and visits.any(earlier => {
      earlier.order == stop.order
        and day_of(earlier.date) < stop.day
        and (earlier.causes.has(:stock) or earlier.causes.has(:truck))
    }) {
      causes.push(:goods)
    }

    if not causes.is_empty() {
      visits.push_unique(VisitAtRisk { order: stop.order, date: date_at(stop.day), causes })
    }
  }

  visits
}
