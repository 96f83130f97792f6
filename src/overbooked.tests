// quotes.tests describes the example network.
import ./desk { Desk, march, visit }

test "a day with too many collections lists each of its orders once, until the depot's midnight" {
  var desk = Desk()
  desk.stock("reno", "queen", 9)
  desk.book("twice", [visit(6, "queen"), visit(6, "queen", collect: true)])
  for order in ["shipped", "canceled"] { desk.book(order, [visit(6, "queen")]) }
  desk.book("later", [visit(9, "queen")])
  desk.ship("shipped", march(4))
  desk.cancel("canceled")
  desk.edit_network(`"2027-12-25": {"stops": 0`, `"2027-03-06": {"stops": 3`)

  desk.now += 24h * 5 + 14h
  expect desk.restart() == ["overbooked: oakland 2027-03-06 shipped twice"]
  desk.now += 1h
  expect desk.restart() == []
}
