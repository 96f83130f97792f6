// A helper for tests: the example network and a State, with no sockets or disk.
import json
import time
import server/saved_state
import ./catalog { Basket }
import ./inventory
import ./moves
import ./names { Name, Quantity, Units }
import ./network { Horizon, Network, NetworkFile }
import ./orders
import ./overbooked
import ./protocol { Move, MoveReport, Question, Reply, Shipment, Supply }
import ./quotes
import ./shelves { Batch, Shelf }
import ./state { State, Visit }
import ./stranded

const example_network: Str = embed "../example/network.json"

pub data Desk {
  network: Network,
  state: State,
  now: Moment,
  network_text: Text = example_network,  // with the edits so far
}

// It starts on Monday, March 1, at 9 in the morning in California, with empty shelves.
pub fn Desk.new() -> Desk {
  Desk {
    network: read_network(example_network),
    state: State(),
    now: march(1).start_of_day() + 17h,
  }
}

// This and the helpers that call it add to the earlier edits.
pub fn Desk.edit_network(edit self, from: Str, to: Str) {
  expect @network_text.contains(from)
  @network_text = @network_text.replace(from, to)
  @network = read_network(@network_text)
}

pub fn Desk.restore_network(edit self) {
  @network_text = example_network
  @network = read_network(example_network)
}

pub fn Desk.look_ahead(edit self, days: Horizon) {
  @edit_network(`"items"`, "\"horizon_days\": {days}, \"items\"")
}

pub fn Desk.move_reno_to(edit self, time_zone: Str, cutoff: Str) {
  @edit_network(`America/Los_Angeles", "cutoff": "14:00`, "{time_zone}\", \"cutoff\": \"{cutoff}")
}

pub fn Desk.close_reno(edit self, days: [Int]) {
  @edit_network(`"2027-07-05"`, days.map(day => "\"{march(day)}\"").join(", "))
}

pub fn Desk.slow_reno(edit self, transit_days: Int) {
  @edit_network(`"transit_days": 1`, "\"transit_days\": {transit_days}")
}

pub fn Desk.drop_the_dallas_route(edit self) {
  @edit_network(
    `1},`
      + "\n        "
      + `{"from": "dallas", "days": ["wed"], "transit_days": 5, "canceled": ["2027-11-24"]}`,
    "1}",
  )
}

fn read_network(text: Str) -> Network {
  file = json.decode_strict<NetworkFile>(text) catch e { panic("{e}") }
  Network(file) catch e { panic("{e.message}") }
}

pub fn march(day: Int) -> time.Date { time.Date.of(2027, 3, day) else panic("not in March") }

// Each batch is a day in March and its units.
pub fn Desk.stock(
  edit self,
  warehouse: Name,
  item: Name,
  on_hand: Units,
  batches: [(Int, Units)] = [],
) {
  shelf = Shelf {
    on_hand,
    batches: batches.map(((day, units)) => Batch { ready: march(day), units }),
  }

  @state.put_shelf(warehouse, item, shelf)
}

// Reads a basket such as "queen-set pillow*2".
pub fn basket(text: Str) -> Basket {
  var products = Map<Name, Quantity>()
  for word in text.words() {
    (product, quantity) = word.cut('*')
    products[product] = (quantity else "1").to_int() else panic("not a quantity")
  }

  products
}

pub fn Desk.quote(self, products: Str, collect: Bool = false, postal_code: Str = "94110") -> Reply {
  quotes.quote(@network, @state, Question { postal_code, basket: basket(products), collect }, @now)
}

// The day of the month that's offered for everything together.
pub fn Desk.earliest(
  self,
  products: Str,
  collect: Bool = false,
  postal_code: Str = "94110",
) -> Int? {
  if @quote(products, collect, postal_code) is :quote(offer) { offer.date.day } else { none }
}

// Each pick's warehouse, truck and units, as in "reno 4 queen*1".
pub fn Desk.picks(self, order: Name) -> Text {
  @state.picks_of(order)
    .map(pick => "{pick.warehouse} {pick.truck.day} {pick.item}*{pick.units}")
    .join(", ")
}

// Changes a draft as the store would, and fails the test if that breaks one of the store's rules.
fn Desk.change<E>(edit self, make_edit: fn(edit State) fails E) fails E {
  var draft = copy @state, tx = saved_state.fake_tx("", @now)
  make_edit(edit draft)
  saved_state.run_rules(@state, draft, edit tx)
  expect tx.broken_rule is none
  @state = draft
}

pub fn visit(day: Int, products: Str, collect: Bool = false) -> Visit {
  Visit { date: march(day), basket: basket(products), collect }
}

pub fn Desk.book(edit self, order: Name, visits: [Visit], postal_code: Str = "94110") {
  network = copy @network
  now = @now
  @change(state => orders.book(edit state, network, order, postal_code, visits, now))
}

pub fn Desk.cancel(edit self, order: Name) { @change(state => orders.cancel(edit state, order)) }

pub fn Desk.send_move(edit self, request: Move) -> MoveReport {
  network = copy @network
  now = @now
  var report: MoveReport? = none
  @change(state => { report = moves.move(edit state, network, request, now) })
  report else panic("the move was made")
}

// Moves between two days in March, at the order's current revision, and returns the new one.
pub fn Desk.move(edit self, order: Name, from: Int, to: Int) -> Size {
  report =
    @send_move(Move { order, revision: @state.revision(order), from: march(from), to: march(to) })
  expect report.date == march(to)
  report.revision
}

// Moves the visit on a day in March without a `to`, and returns the day of the month that it gets.
pub fn Desk.move_on(edit self, order: Name, from: Int) -> Int {
  @send_move(Move { order, revision: @state.revision(order), from: march(from) }).date.day
}

// The day of the month that's offered for the visit on a day in March.
pub fn Desk.requote(self, order: Name, from: Int) -> Int? {
  moves.requote(@network, @state, order, march(from), @now).map(date => Int(date.day))
}

pub fn Desk.ship(edit self, order: Name, truck: time.Date, warehouse: Name = "reno") {
  network = copy @network
  now = @now
  @change(state => inventory.ship(edit state, network, Shipment { order, warehouse, truck }, now))
}

pub fn Desk.supply(edit self, count: Supply) {
  network = copy @network
  now = @now
  @change(state => { _ = inventory.set_supply(edit state, network, count, now) })
}

// Does to the orders what the server does as it starts, and returns the lines that name any.
pub fn Desk.restart(edit self) -> List<Text> {
  network = copy @network
  now = @now
  var lines = List<Text>()
  for order in stranded.orders(network, @state, now) {
    @change(state => stranded.pick_again(edit state, network, order, now)) catch _ {
      lines.push("stranded: {order}")
    }
  }

  lines + overbooked.days(network, @state, now).map(day => "overbooked: {day}")
}
