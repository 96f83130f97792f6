// Each step of a Game does the same thing, chosen at random, to the server and to the model, and
// expects them to agree.
import json
import sim
import time
import ../crews { Capacity }
import ../desk { Desk }
import ../inventory
import ../moves
import ../names { Name }
import ../network { Network, NetworkFile }
import ../orders
import ../protocol { Move, MoveReport, Risk, Shipment, VisitAtRisk }
import ../risks
import ../shelves { Shelf }
import ../state { Visit }
import ./causes
import ./model { Batch, is_same_load, Model, Pick, Shipped, Stop }
import ./world { date_at, day_of, Depot, horizon, items, Site, units_needed, Upset }

const usual_network: Str = embed "network.json"
const products: [Str; 4] = ["queen", "pillow", "queen-set", "twin-set"]

pub fn network_with(upsets: [Upset]) -> Network {
  var file = json.decode_strict<NetworkFile>(usual_network)
  for upset in upsets {
    match upset {
      :canceled(site, depot, day) => for edit route in file.depots[depot.name].trucks {
        if route.from == site.name { _ = route.canceled.add(date_at(day)) }
      }
      :crew(depot, day, capacity) => file.depots[depot.name].crew.dates[date_at(day)] = capacity
      :closed(site, day) => _ = file.warehouses[site.name].closed.add(date_at(day))
      :a_day_slower(site, depot) => for edit route in file.depots[depot.name].trucks {
        if route.from == site.name { route.transit_days += 1 }
      }
      :no_route(site, depot) =>
        file.depots[depot.name].trucks.retain(route => route.from != site.name)
      :no_days(site, depot) => for edit route in file.depots[depot.name].trucks {
        if route.from == site.name { route.days.clear() }
      }
    }
  }

  Network(file)
}

fn site_named(name: Str) -> Site { Site.from_name(name) else panic("not a warehouse") }

pub data Game {
  desk: Desk,
  model: Model = Model {},
  orders: Int = 0,
  sent: List<Sent> = [],
  canceled: Set<Name> = Set(),
}

// A request that was carried out, and whose datagram may come again at any time.
pub type Sent =
  | booking(Name, Depot, List<Visit>)
  | shipment(Name, time.Date, Site)
  | move(Move, time.Date)

pub fn Game.restock(edit self, site: Site, item: Str) {
  var shelf = Shelf { on_hand: Sim.below(6) }
  @model.on_hand[(site, item)] = shelf.on_hand
  @model.batches.retain(batch => batch.site != site or batch.item != item)
  for _ in 0..Sim.below(3) {
    (ready, units) = (@model.today(site) - 1 + Sim.below(horizon), 1 + Sim.below(6))
    shelf.batches.push(shelves.Batch { ready: date_at(ready), units })
    @model.batches.push(Batch { site, item, ready, units })
  }

  @desk.state.put_shelf(site.name, item, shelf)
}

// Checks a quote, and then books its date, its split or a day at random.
pub fn Game.shop(edit self, depot: Depot) {
  today = @model.today(depot.clock)
  text =
    List.filled_by(1 + Sim.below(3), _ => "{sim.one_of(products)}*{1 + Sim.below(2)}").join(" ")
  (basket, collect) = (desk.basket(text), Sim.below(2) == 0)
  expected = @model.first_day(depot, day => @model.can_deliver(depot, basket, collect, day))
  reply = @desk.quote(text, collect, depot.postal_code)
  :quote(offer) = reply else {
    expect expected is none
    expect reply is :unavailable(blocker)
      and causes.is_blocker(@model, depot, basket, collect, blocker)
    return
  }

  together = day_of(offer.date)
  expect together == expected
  expect offer.waits.sum(wait => wait.days) == together - today
  expect offer.waits.all(wait => causes.is_fair(@model, depot, basket, together, wait))
  expect causes.accounts(@model, depot, basket, collect, together).has(offer.waits)
  expect offer.split.map(visits => copy visits[0]) == @model.first_visit(depot, basket, together)

  if offer.split is some(visits) and Sim.below(2) == 0 {
    expect visits[1].date == offer.date and visits[1].collect == collect and not visits[0].collect
    for product in products {
      expect visits.sum(visit => visit.basket.get(product) else 0) == (basket.get(product) else 0)
    }

    return @book(depot, visits)
  }

  day = if Sim.below(2) == 0 { together } else { today + Sim.below(horizon + 1) }
  visits = [Visit { date: date_at(day), basket, collect }]
  if @model.can_deliver(depot, basket, collect, day) { return @book(depot, visits) }
  expect @desk.book("refused", visits, depot.postal_code) fails :date_gone
}

// Unlike in a quote's split, either visit may collect, and both may be on one day.
pub fn Game.book_two_visits(edit self, depot: Depot) {
  (first, second) = (desk.basket("queen"), desk.basket(sim.one_of(["", "pillow"])))
  collects = [Sim.below(3) == 0, second.is_empty() or Sim.below(3) > 0]
  early =
    @model.first_day(depot, day => @model.can_deliver(depot, first, collects[0], day)) else return

  var rest = copy @model
  rest.stops.push(Stop { order: "new", depot, day: early, collect: collects[0], basket: first })
  from = early + Sim.below(5)
  late = rest.first_day(depot, day => {
    day >= from and rest.can_deliver(depot, second, collects[1], day)
  }) else return

  @book(depot, [
    Visit { date: date_at(early), basket: first, collect: collects[0] },
    Visit { date: date_at(late), basket: second, collect: collects[1] },
  ])
}

fn Game.book(edit self, depot: Depot, visits: [Visit]) {
  @orders += 1
  order: Name = "{@orders}"
  before = copy @model
  @desk.book(order, visits, depot.postal_code)
  @sent.push(:booking(order, depot, copy visits))

  picks = @desk.state.picks_of(order)
  expect picks.all(pick => pick.depot == depot.name)

  // Each visit's goods are on trucks that can be caught, and that arrive in time.
  for at, visit in visits {
    day = day_of(visit.date)
    expect before.can_deliver(depot, visit.basket, visit.collect, day)
    @model.stops.push(Stop { order, depot, day, collect: visit.collect, basket: visit.basket })
    in_time = picks.filter(
      pick => before.can_catch(site_named(pick.warehouse), depot, day_of(pick.truck), day)
    )
    for item in items {
      expect in_time.sum(pick => if pick.item == item { pick.units } else { 0 })
        >= visits[..=at].sum(each => units_needed(each.basket, item))
    }
  }

  // It takes nothing extra, and nothing that another order needs.
  expect picks.sum(pick => pick.units)
    == visits.sum(visit => items.sum(item => units_needed(visit.basket, item)))
  for visit in visits {
    for item in items {
      expect @model.pick(order, depot, item, units_needed(visit.basket, item), day_of(visit.date))
    }
  }

  @compare_picks(order)
  for pick in picks {
    for day in day_of(pick.truck)..=before.last_day() {
      expect @model.balance(site_named(pick.warehouse), pick.item, day) >= 0
    }
  }
}

fn Game.compare_picks(self, order: Name) {
  var expected = Map<(Text, Int, Text), Int>(), found = Map<(Text, Int, Text), Int>()
  for pick in @model.picks {
    if pick.order != order { continue }
    expected.get_or_insert((pick.site.name, pick.truck, pick.item), 0) += pick.units
  }

  for pick in @desk.state.picks_of(order) {
    found[(pick.warehouse, day_of(pick.truck), pick.item)] = pick.units
  }

  expect found == expected
}

// The operator may undo the earlier upsets, adds some more, and starts the server again.
pub fn Game.restart(edit self) {
  if Sim.below(3) > 0 { @model.upsets.clear() }
  for _ in 0..Sim.below(12) {
    (site, depot) = (sim.one_of(Site.all), sim.one_of(Depot.all))
    day = @model.today(site) - 1 + Sim.below(horizon)
    @model.upsets.push(match Sim.below(13) {
      0..=2 => :canceled(site, depot, day)
      3 | 4 => :closed(site, day)
      5 | 6 => :a_day_slower(site, depot)
      7 => :no_route(site, depot)
      8 => :no_days(site, depot)
      else => :crew(depot, day, Capacity { stops: Sim.below(3), collections: Sim.below(2) })
    })
  }

  before = copy @model
  @desk.network = network_with(@model.upsets)
  expect @desk.restart()
    == @model.pick_again().map(order => "stranded: {order}") + @model.overbooked()
  for order in 1..=@orders { @compare_picks("{order}") }
  expect @model.leaves_nobody_shorter(before)
}

fn Game.cancel(edit self) {
  if @orders == 0 { return }
  order: Name = "{1 + Sim.below(@orders)}"
  @desk.cancel(order)
  @canceled.add(order)
  @model.picks.retain(pick => pick.order != order)
  @model.stops.retain(stop => stop.order != order)
}

// Ships any load, if its truck is there and the shelf has it.
pub fn Game.ship(edit self) {
  if @model.picks.is_empty() { return }
  first = sim.one_of(@model.picks)
  Pick { order, site, truck, .. } = first
  load = @model.picks.filter(pick => is_same_load(pick, first))
  (depot, date) = (@model.depot_of(order), date_at(truck))
  if truck < @model.today(site) or not @model.has_truck(site, depot, truck) {
    expect @desk.ship(order, date, site.name) fails :truck_gone
    return
  }

  if load.any(pick => @model.on_hand[(site, pick.item)] < units_in(load, pick.item)) {
    expect @desk.ship(order, date, site.name) fails :not_on_hand
    return
  }

  is_needed_sooner = load.any(pick => {
    any day in @model.today(site)..truck {
      @model.balance(site, pick.item, day) < units_in(load, pick.item)
    }
  })

  if is_needed_sooner {
    expect @desk.ship(order, date, site.name) fails :needed_sooner
    return
  }

  // Shipping a load never hides that it will be late.
  late = @visits_at_risk_for(:truck)
  @desk.ship(order, date, site.name)
  expect @visits_at_risk_for(:truck) == late

  @sent.push(:shipment(order, date, site))
  @model.picks.retain(pick => not load.has(pick))
  for pick in load {
    @model.on_hand[(site, pick.item)] -= pick.units
    @model.shipped.push(Shipped { pick, arrival: truck + @model.transit(site, depot) })
  }

  @compare_receipt(order, date, site)
}

// A load has a pick for each visit, so an item may be in it twice.
fn units_in(load: [Pick], item: Str) -> Int {
  load.sum(pick => if pick.item == item { pick.units } else { 0 })
}

// The model ignores a late copy, so the server has to as well.
fn Game.repeat(edit self) {
  if @sent.is_empty() { return }
  match copy @sent[Sim.below(@sent.size)] {
    :booking(order, depot, visits) if @canceled.has(order) => {
      expect @desk.book(order, visits, depot.postal_code) fails :order_canceled
    }
    :booking(order, depot, visits) => @desk.book(order, visits, depot.postal_code)
    :shipment(order, truck, site) => {
      @desk.ship(order, truck, site.name)
      @compare_receipt(order, truck, site)
    }
    :move(request, date) => {
      again = Move { ..request, to: if Sim.below(2) == 0 { request.to } else { none } }
      if @canceled.has(request.order) {
        expect @desk.send_move(again) fails :order_canceled
      } else if request.revision + 1 == @revision(request.order) {
        expect @desk.send_move(again) == MoveReport { revision: request.revision + 1, date }
      } else {
        expect @desk.send_move(again) fails :stale_revision
      }
    }
  }
}

fn Game.compare_receipt(self, order: Name, truck: time.Date, site: Site) {
  var expected = Map<Name, Int>()
  for Shipped { pick, .. } in @model.shipped {
    if pick.order == order and pick.site == site and pick.truck == day_of(truck) {
      expected.get_or_insert(pick.item, 0) += pick.units
    }
  }

  expect inventory.receipt(@desk.state, Shipment { order, warehouse: site.name, truck }).items
    == expected
}

fn Game.revision(self, order: Name) -> Int {
  @sent.count(sent => sent is :move(request, _) and request.order == order)
}

// Checks a visit's requote, and then moves it to that date, to one of its order's, to any day or
// without a `to`.
pub fn Game.move(edit self) {
  if @model.stops.is_empty() { return }
  stop = sim.one_of(@model.stops)
  (order, from): (Name, Int) = (stop.order, stop.day)
  earliest = @model.first_day(stop.depot, day => {
    (day >= from or not @model.collects_too_early(order, from, day))
      and @model.after_move(order, from, day) is not none
  })

  expect moves.requote(@desk.network, @desk.state, order, date_at(from), @desk.now)
    == earliest.map(day => date_at(day))

  asked: Int? = match Sim.below(5) {
    0 => earliest else from
    1 => sim.one_of(@model.stops_of(order)).day
    2 => @model.today(stop.depot.clock) - 1 + Sim.below(horizon + 3)
    else => none
  }

  request = Move {
    order,
    revision: @revision(order),
    from: date_at(from),
    to: asked.map(day => date_at(day)),
  }

  target = asked else @model.first_day(stop.depot, day => {
    day >= from and @model.after_move(order, from, day) is not none
  })

  if target is some(to) and @model.collects_too_early(order, from, to) {
    expect @desk.send_move(request) fails :collection_too_early
  } else if target is some(to) and @model.after_move(order, from, to) is some(after) {
    date = date_at(to)
    expect @desk.send_move(request) == MoveReport { revision: request.revision + 1, date }
    expect after.leaves_nobody_shorter(@model)

    // I'm never confirmed a date that my goods can't make. A visit that this one joins keeps its
    // own picks, and so their risks.
    for cause in [Risk.stock, :truck] {
      expect not @visits_at_risk_for(cause).has((order, to))
        or to != from and @model.at_risk().any(visit => {
          visit.order == order and visit.date == date and visit.causes.has(cause)
        })
    }

    @sent.push(:move(request, date))
    @model = after
  } else {
    expect @desk.send_move(request) fails :date_gone
  }

  @compare_picks(order)
  report = orders.report(@desk.state, order)
  expect report.revision == @revision(order)
  expect report.visits == @model.stops_of(order).sorted_by(each => each.day).map(each => {
    Visit { date: date_at(each.day), basket: each.basket, collect: each.collect }
  })
}

// This goes by the server's own list, and not by the model's rule for a move.
pub fn Game.check_safe_visits_can_stay(self) {
  at_risk = Risk.all.flat_map(cause => @visits_at_risk_for(cause))
  for stop in @model.stops {
    if stop.day < @model.today(stop.depot.clock) or at_risk.has((stop.order, stop.day)) { continue }
    var trial = copy @desk
    request = Move { order: stop.order, revision: @revision(stop.order), from: date_at(stop.day) }
    expect trial.send_move(request).date == request.from
  }
}

// Each one's order and day, as the server lists them.
fn Game.visits_at_risk_for(self, cause: Risk) -> List<(Name, Int)> {
  risks.list(@desk.network, @desk.state, "", @desk.now).visits
    .filter(visit => visit.causes.has(cause))
    .map(visit => (visit.order, day_of(visit.date)))
}

pub fn Game.compare_risks(self) {
  var found = List<VisitAtRisk>(), cursor = ""
  loop {
    page = risks.list(@desk.network, @desk.state, cursor, @desk.now, limit: 2)
    found.extend(page.visits)
    cursor = page.next else break
  }

  expect found == @model.at_risk()
}

// Each shelf's report has the model's units, and the first day on which its orders are short.
pub fn Game.audit(self) {
  for site in Site.all {
    for item in items {
      report = inventory.report(@desk.network, @desk.state, site.name, item, @desk.now)
      expect report.on_hand == @model.on_hand[(site, item)]
      expect report.promised == units_in(@model.picks.filter(pick => pick.site == site), item)
      short_on = List
        .filled_by(@model.last_day() - @model.today(site) + 1, at => @model.today(site) + at)
        .first_where(day => @model.balance(site, item, day) < 0)
      expect report.short_on.map(date => day_of(date)) == short_on
    }
  }
}

pub fn Game.pass_time(edit self) {
  hours = Sim.below(72)
  @model.hour += hours
  @desk.now += 1h * hours
}

pub fn Game.new() -> Game {
  var game = Game { desk: Desk() }
  game.desk.network = network_with([])
  for site in Site.all {
    for item in items { game.restock(site, item) }
  }

  game
}

pub fn Game.take_step(edit self) {
  match Sim.below(11) {
    0 | 1 => @restock(sim.one_of(Site.all), sim.one_of(items))
    2 | 3 => @pass_time()
    4 => @cancel()
    5 => @ship()
    6 => @repeat()
    else => @shop(sim.one_of(Depot.all))
  }
}
