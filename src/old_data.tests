// quotes.tests describes the example network.
import ./desk { Desk, march, visit }
import ./portions

// Leaves the order's picks as an older build saved them.
fn Desk.forget_portions(edit self, order: Name) {
  for pick in @state.picks_of(order) { @state.set_portions(order, pick, []) }
}

// The second visit's truck leaves Dallas on the 3rd, before the first's leaves Reno on the 4th.
fn desk_with_crossed_trucks() -> Desk {
  var desk = Desk()
  for warehouse in ["reno", "dallas"] { desk.stock(warehouse, "queen", 1) }
  desk.book("a", [visit(9, "queen"), visit(6, "queen")])
  desk.forget_portions("a")
  desk
}

test "an old pick on a canceled truck is picked again for the visit that has goods" {
  var desk = Desk()
  desk.stock("reno", "queen", 1)
  desk.book("a", [visit(6, "queen"), visit(13, "", collect: true)].first_items(each(1, 2)))
  desk.forget_portions("a")
  desk.close_reno([4])
  expect desk.restart() == [] and desk.picks("a") == "reno 1 queen*1"
}

test "an old split stays as it is while the schedules do, whichever load has shipped" {
  var desk = desk_with_crossed_trucks()
  if each(false, true) { desk.ship("a", march(4)) }
  if each(false, true) { desk.ship("a", march(3), "dallas") }
  before = desk.picks("a")
  expect desk.restart() == [] and desk.picks("a") == before
}

test "an old split's first load is stranded even if it's in time for the second visit" {
  var desk = desk_with_crossed_trucks()
  if each(false, true) { desk.ship("a", march(3), "dallas") }
  desk.slow_reno(3)
  expect desk.restart() == [] and desk.picks("a").ends_with("reno 1 queen*1")
}

test "an old pick that two visits share is divided by their baskets" {
  var desk = Desk()
  desk.stock("reno", "queen", 3)
  desk.book("a", [visit(9, "queen*2"), visit(10, "queen")])
  desk.forget_portions("a")
  desk.slow_reno(2)
  for _ in 0..2 {
    expect desk.restart() == [] and desk.picks("a") == "reno 4 queen*2, reno 8 queen*1"
  }
}

test "an old pick of a bundle that has gone is for the first visit after its truck" {
  var desk = Desk()
  for item in ["twin", "pillow"] { desk.stock("reno", item, 2) }
  desk.book("a", [visit(6, "twin-set"), visit(13, "twin-set")])
  desk.forget_portions("a")
  desk.edit_network(`"twin-set"`, `"renamed"`)
  expect portions.picks_of(desk.network, desk.state, "a").flat_map(pick => {
    pick.portions.map(portion => (pick.truck.day, portion.visit.day))
  }) is [(4, 6), (4, 6), (11, 13), (11, 13)]
}

test "an old split's visit moves without the other's units" {
  var desk = desk_with_crossed_trucks()
  expect desk.move("a", 6, 20) == 1 and desk.picks("a") == "dallas 3 queen*1, reno 18 queen*1"
  expect desk.move("a", 9, 16) == 2 and desk.picks("a") == "dallas 10 queen*1, reno 18 queen*1"
}

test "a visit keeps its part of a shared pick for its new date, even of an old one" {
  var desk = Desk()
  desk.stock("reno", "queen", 4)
  desk.book("a", [visit(2, "queen*2"), visit(3, "queen")])
  desk.book("b", [visit(27, "queen")])
  if each(false, true) { desk.forget_portions("a") }
  desk.stock("reno", "queen", 3)
  expect desk.move("a", 2, 13) == 1 and desk.picks("a") == "reno 1 queen*3"
  expect desk.state.picks_of("a")[0].portions
    == [Portion { visit: march(13), units: 2 }, Portion { visit: march(3), units: 1 }]
}
