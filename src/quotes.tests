// Oakland's trucks leave Reno on Mondays and Thursdays, and Dallas on Wednesdays. Its crew works on
// Tuesdays, Wednesdays and Saturdays. March 1 is a Monday.
import ./desk { Desk }

test "stock on the shelf goes on today's truck until the cutoff" {
  var desk = Desk()
  desk.stock("reno", "queen", 1)
  expect desk.earliest("queen") == 2
  expect desk.earliest("queen", postal_code: "94558") == 5
  desk.now += 5h
  expect desk.earliest("queen") == 6
}

test "a basket waits for its last item's batch" {
  var desk = Desk()
  desk.stock("reno", "queen", 1)
  desk.stock("reno", "base", 0, [(9, 10)])
  desk.stock("reno", "pillow", 2)
  expect desk.earliest("queen-set") == 13
}

test "bundles that share an item wait until there's enough for both" {
  var desk = Desk()
  for item in ["queen", "twin", "base"] { desk.stock("reno", item, 5) }
  desk.stock("reno", "pillow", 2, [(15, 1)])
  expect desk.earliest("queen-set") == 2 and desk.earliest("twin-set") == 2
  expect desk.earliest("queen-set twin-set") == 16
  expect desk.earliest("queen-set twin-set pillow") is none
}

test "warehouses' stock is combined, but only where they send trucks" {
  var desk = Desk()
  desk.stock("reno", "queen", 1)
  desk.stock("dallas", "queen", 1)
  expect desk.earliest("queen*2") == 9
  expect desk.earliest("queen*2", postal_code: "94558") is none
}

test "a batch that's overdue isn't counted on" {
  var desk = Desk()
  desk.stock("reno", "queen", 0, [(1, 5)])
  expect desk.earliest("queen") == 2
  desk.now += 24h
  expect desk.earliest("queen") is none
}

test "a question that has no answer is refused" {
  desk = Desk()
  expect desk.quote("") fails :empty_basket
  expect desk.quote("king") fails :unknown_product
  expect desk.quote("queen", postal_code: "10001") fails :not_served
}

test "around midnight, each warehouse goes by its own date" {
  var desk = Desk()
  desk.move_reno_to("Pacific/Honolulu", cutoff: "23:30")
  desk.stock("reno", "queen", 0, [(1, 1)])
  desk.stock("dallas", "twin", 0, [(1, 1)])

  // It's still Monday in Honolulu, where the batch isn't overdue and the truck hasn't left.
  desk.now += 16h
  expect desk.quote("queen") is :quote(offer) and offer.date.day == 2 and offer.waits.is_empty()
  expect desk.earliest("twin") is none
}
