// quotes.tests describes the example network.
import ./desk { Desk, march, visit }

test "a truck that the order has shipped a load for is passed over" {
  var desk = Desk()
  desk.stock("reno", "queen", 2)
  desk.book("a", [visit(6, "queen"), visit(9, "queen")])
  desk.ship("a", march(4))
  desk.close_reno([8])
  expect desk.restart() == [] and desk.picks("a") == "reno 1 queen*1"
}

test "the order on the earlier truck gets the last unit, whatever its name" {
  var desk = Desk()
  desk.stock("reno", "queen", 1, [(4, 1)])
  desk.book("a", [visit(9, "queen")])
  desk.book("b", [visit(6, "queen")])
  desk.close_reno([4, 8])
  expect desk.restart() == ["stranded: a"] and desk.picks("b") == "reno 1 queen*1"
}

test "an order that can only partly be placed takes nothing from the next one" {
  var desk = Desk()
  desk.stock("reno", "base", 1, [(4, 1)])
  desk.stock("reno", "queen", 0, [(4, 1)])
  desk.book("a", [visit(6, "base queen")])
  desk.book("b", [visit(6, "base")])
  desk.close_reno([4])
  expect desk.restart() == ["stranded: a"]
  expect desk.picks("a") == "reno 4 base*1, reno 4 queen*1" and desk.picks("b") == "reno 1 base*1"
}

test "only the late visit's units leave a shared pick, even once its bundle has gone" {
  var desk = Desk()
  for item in ["twin", "pillow"] { desk.stock("reno", item, 3) }
  desk.book("a", [visit(9, "twin-set"), visit(10, "pillow*2")])
  desk.edit_network("twin-set", "renamed")
  desk.slow_reno(2)
  expect desk.restart() == []
  expect desk.picks("a") == "reno 4 pillow*1, reno 4 twin*1, reno 8 pillow*2"
}

test "today's truck is stranded only if it doesn't run, and yesterday's never is" {
  // It's an hour before or after midnight in Reno, and so past the cutoff.
  (hours, is_closed) = (each(14, 16), each(false, true))
  var desk = Desk()
  desk.stock("reno", "queen", 1)
  desk.book("a", [visit(3, "queen")])
  desk.now += 1h * hours
  if is_closed { desk.close_reno([1]) }
  expected: List<Text> = if is_closed and hours == 14 { ["stranded: a"] } else { [] }
  expect desk.restart() == expected and desk.picks("a") == "reno 1 queen*1"
}

test "a visit is picked again though its crew is full and it's now beyond the horizon" {
  var desk = Desk()
  desk.stock("reno", "queen", 2)
  for order in ["a", "b"] { desk.book(order, [visit(30, "queen")]) }
  desk.close_reno([29])
  desk.look_ahead(1)
  expect desk.restart() == [] and desk.picks("a") == "reno 25 queen*1"
}
