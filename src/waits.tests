// quotes.tests describes the example network.
import ./desk { Desk, visit }

fn Desk.why(self, products: Str, collect: Bool = false, postal_code: Str = "94110") -> Text {
  reply = @quote(products, collect, postal_code)
  if reply is :unavailable(blocker) {
    return "never: {blocker.cause} {blocker.item else ""}".trim()
  }

  :quote(offer) = reply else panic("not a quote")
  offer.waits
    .map(wait => "{wait.days} {wait.cause} {wait.item else ""}")
    .join(", ")
    .replace(" ,", ",")
    .trim()
}

test "a cutoff is blamed only if today's truck would have taken the goods" {
  var desk = Desk()
  desk.stock("reno", "queen", 1)
  desk.stock("reno", "twin", 0, [(2, 1)])
  expect desk.why("queen") == "1 transit"
  desk.now += 5h
  expect desk.why("queen") == "3 cutoff, 1 transit, 1 crew_off"
  expect desk.why("twin") == "1 stock twin, 2 truck, 1 transit, 1 crew_off"
  desk.now += 24h
  expect desk.why("queen") == "2 truck, 1 transit, 1 crew_off"
}

test "a wait for stock names the item that's ready last" {
  var desk = Desk()
  desk.stock("reno", "queen", 0, [(9, 1)])
  desk.stock("reno", "base", 0, [(10, 1)])
  desk.stock("reno", "pillow", 2)
  expect desk.why("queen-set") == "9 stock base, 1 truck, 1 transit, 1 crew_off"
}

test "a batch isn't blamed when a slower truck is the holdup" {
  var desk = Desk()
  desk.stock("reno", "queen", 0, [(4, 1)])
  desk.stock("dallas", "pillow", 1)
  expect desk.why("queen pillow") == "2 truck, 5 transit, 1 crew_off"
}

test "a batch isn't blamed if the units that came before it are enough" {
  var desk = Desk()
  desk.stock("reno", "queen", 0, [(9, 1), (11, 4)])
  desk.stock("dallas", "queen", 4)
  expect desk.why("queen*5") == "8 stock queen, 2 truck, 1 transit, 1 crew_off"
}

test "a batch isn't blamed if another warehouse's shelf gives the same date" {
  var desk = Desk()
  desk.edit_network(`"transit_days": 5`, `"transit_days": 6`)
  desk.stock("reno", "queen", 0, [(6, 1)])
  desk.stock("dallas", "queen", 1)
  expect desk.why("queen") == "2 truck, 6 transit"
}

// Reno's truck of the 4th arrives on the 5th and Dallas's on the 8th, but both are for the 9th.
fn desk_with_no_crew_on_saturdays() -> Desk {
  var desk = Desk()
  desk.edit_network(`"stops": 8`, `"stops": 0`)
  desk.stock("reno", "queen", 0, [(4, 1)])
  desk
}

test "stock is blamed until a slower warehouse's batch, if that keeps the date" {
  var desk = desk_with_no_crew_on_saturdays()
  expect desk.why("queen") == "3 stock queen, 1 transit, 4 crew_off"
  desk.stock("dallas", "queen", 0, [(2, 1)])
  expect desk.why("queen") == "1 stock queen, 1 truck, 5 transit, 1 crew_off"
}

test "an item that's in stock isn't named for a wait that it shares with one that isn't" {
  var desk = desk_with_no_crew_on_saturdays()
  desk.stock("dallas", "queen", 1)
  desk.stock("reno", "base", 0, [(4, 1)])
  expect desk.why(each("queen base", "base queen")) == "3 stock base, 1 transit, 4 crew_off"
}

test "a busy crew is told apart from one that can't collect" {
  var desk = Desk()
  desk.stock("reno", "queen", 9)
  for order in ["a", "b"] { desk.book(order, [visit(2, "queen")]) }
  expect desk.why("queen") == "1 transit, 1 crew_full"
  expect desk.why("queen", collect: true)
    == "1 transit, 1 crew_full, 1 collections_full, 2 crew_off"
}

test "a basket with no date is told what's in the way" {
  var desk = Desk()
  desk.stock("reno", "queen", 9)
  expect desk.why("queen twin") == "never: stock twin"
  expect desk.why("queen", collect: true, postal_code: "94558") == "never: collections_full"

  desk.look_ahead(1)
  expect desk.why("queen", postal_code: "94558") == "never: truck queen"
  for order in ["a", "b"] { desk.book(order, [visit(2, "queen")]) }
  expect desk.why("queen") == "never: crew_full"
  desk.now += 72h
  expect desk.why("queen") == "never: crew_off"
}
