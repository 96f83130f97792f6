// quotes.tests describes the example network.
import ./desk { Desk, march, visit }

// The first page, as in "a 6 stock+truck".
fn Desk.at_risk(self) -> Text {
  list(@network, @state, "", @now).visits
    .map(each => "{each.order} {each.date.day} {each.causes.map(cause => cause.name).join("+")}")
    .join(", ")
}

test "a visit's causes come in order, once for both of an order's visits on that date" {
  var desk = Desk()
  desk.stock("reno", "queen", 2)
  desk.book("a", [visit(6, "queen"), visit(6, "queen")])
  desk.stock("reno", "queen", 1)
  desk.edit_network("2027-12-25", "2027-03-06")
  desk.now += 24h * 5 + 14h
  expect desk.at_risk() == "a 6 stock+truck+crew"
  desk.now += 1h
  expect desk.at_risk() == "a 6 stock+truck"
  desk.cancel("a")
  expect desk.at_risk() == ""
}

test "a shortage is a risk just for the trucks that leave while it lasts" {
  var desk = Desk()
  desk.stock("reno", "queen", 3)
  desk.book("a", [visit(6, "queen"), visit(9, "queen")])
  desk.book("b", [visit(13, "queen")])
  desk.stock("reno", "queen", 1, [(11, 2)])
  expect desk.at_risk() == "a 9 stock"
}

test "a shared pick is stranded only for the visit that it's late for" {
  var desk = Desk()
  desk.stock("reno", "queen", 0, [(8, 2)])
  desk.book("a", [visit(9, "queen"), visit(10, "queen")])
  desk.slow_reno(2)
  expect desk.restart() == ["stranded: a"] and desk.at_risk() == "a 9 truck"
}

test "a shipped load is a risk for just the visit that it's late for, until that day is over" {
  var desk = Desk()
  desk.stock("reno", "queen", 2)
  desk.book("a", [visit(9, "queen"), visit(10, "queen")])
  desk.ship("a", march(8))
  desk.slow_reno(2)
  desk.now += 24h * 8 + 14h
  expect desk.at_risk() == "a 9 truck"
  match each(0..3) {
    0 => desk.now += 1h
    1 => desk.cancel("a")
    else => desk.edit_network("oakland", "renamed")
  }

  expect desk.at_risk() == ""
}

test "a collection is at risk for goods on an earlier date, and not for its own or later ones" {
  (visits, expected) = each(
    ([visit(6, "queen"), visit(9, "pillow", collect: true)], "a 6 stock, a 9 goods"),
    ([visit(9, "queen", collect: true), visit(6, "queen")], "a 6 stock, a 9 stock+goods"),
    ([visit(6, "queen"), visit(9, "pillow")], "a 6 stock"),
    ([visit(6, "queen"), visit(6, "", collect: true)], "a 6 stock"),
    ([visit(6, "pillow", collect: true), visit(9, "queen")], "a 9 stock"),
  )
  var desk = Desk()
  for item in ["queen", "pillow"] { desk.stock("reno", item, 2) }
  desk.book("a", visits)
  desk.stock("reno", "queen", 0)
  expect desk.at_risk() == expected
}

test "a late load puts a later collection at risk, after its other causes, and a full crew doesn't" {
  var desk = Desk()
  desk.stock("reno", "queen", 1)
  desk.book("a", [visit(6, "queen"), visit(13, "", collect: true)])
  desk.ship("a", march(4))
  desk.edit_network(`"stops": 8`, `"stops": 0`)
  expect desk.at_risk() == "a 6 crew, a 13 crew"
  desk.close_reno([4])
  expect desk.at_risk() == "a 6 truck+crew, a 13 crew+goods"
}

test "moving the orders on one page skips no others" {
  (count, is_moving) = (each(100, 101), each(false, true))
  var desk = Desk()
  desk.edit_network(`"stops": 8`, `"stops": 999`)
  desk.stock("reno", "queen", count)
  booked: List<(Date, Text)> =
    List.filled_by(count, i => (march(if i % 3 == 0 { 20 } else { 13 }), "{i}"))
  for (date, order) in booked { desk.book(order, [visit(date.day, "queen")]) }
  desk.stock("reno", "queen", 0)
  desk.stock("dallas", "queen", count)

  var cursor = "not a cursor", seen = List<(Date, Text)>()
  loop {
    page = list(desk.network, desk.state, cursor, desk.now, limit: 50)
    expect 1 <= page.visits.size <= 50
    for each in page.visits {
      seen.push((each.date, each.order))
      if is_moving { _ = desk.move(each.order, each.date.day, each.date.day + 7) }
    }

    cursor = page.next else break
  }

  expect seen == booked.sorted()
}
