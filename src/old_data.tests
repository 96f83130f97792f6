// quotes.tests describes the example network.
import ./arrivals { arrival_days, desk_with_base_on_the_9th }
import ./desk { Desk, march, visit }
import ./inventory
import ./portions
import ./protocol { Shipment }
import ./state { Load }

// Leaves the order's picks as an older build saved them.
fn Desk.forget_portions(edit self, order: Name) {
  for pick in @state.picks_of(order) { @state.set_portions(order, pick, []) }
}

// The second visit's truck leaves Dallas on the 3rd, before the first's leaves Reno on the 4th.
fn desk_with_crossed_trucks() -> Desk {
  var desk = Desk()
  for warehouse in ["reno", "dallas"] { desk.stock(warehouse, "queen", 1) }
  desk.book("a", [visit(9, "queen"), visit(6, "queen")])
  desk.forget_portions("a")
  desk
}

test "an old pick on a canceled truck is picked again for the visit that has goods" {
  var desk = Desk()
  desk.stock("reno", "queen", 1)
  desk.book("a", [visit(6, "queen"), visit(13, "", collect: true)].first_items(each(1, 2)))
  desk.forget_portions("a")
  desk.close_reno([4])
  expect desk.restart() == [] and desk.picks("a") == "reno 1 queen*1"
}

test "an old split stays as it is while the schedules do, whichever load has shipped" {
  var desk = desk_with_crossed_trucks()
  if each(false, true) { desk.ship("a", march(4)) }
  if each(false, true) { desk.ship("a", march(3), "dallas") }
  before = desk.picks("a")
  expect desk.restart() == [] and desk.picks("a") == before
}

test "an old split's first load is stranded even if it's in time for the second visit" {
  var desk = desk_with_crossed_trucks()
  if each(false, true) { desk.ship("a", march(3), "dallas") }
  desk.slow_reno(3)
  expect desk.restart() == [] and desk.picks("a").ends_with("reno 1 queen*1")
}

test "an old pick that two visits share is divided by their baskets" {
  var desk = Desk()
  desk.stock("reno", "queen", 3)
  desk.book("a", [visit(9, "queen*2"), visit(10, "queen")])
  desk.forget_portions("a")
  desk.slow_reno(2)
  for _ in 0..2 {
    expect desk.restart() == [] and desk.picks("a") == "reno 4 queen*2, reno 8 queen*1"
  }
}

test "an old pick of a bundle that has gone is for the first visit after its truck" {
  var desk = Desk()
  for item in ["twin", "pillow"] { desk.stock("reno", item, 2) }
  desk.book("a", [visit(6, "twin-set"), visit(13, "twin-set")])
  desk.forget_portions("a")
  desk.edit_network(`"twin-set"`, `"renamed"`)
  expect portions.picks_of(desk.network, desk.state, "a").flat_map(pick => {
    pick.portions.map(portion => (pick.truck.day, portion.visit.day))
  }) is [(4, 6), (4, 6), (11, 13), (11, 13)]
}

test "an old split's visit moves without the other's units" {
  var desk = desk_with_crossed_trucks()
  expect desk.move("a", 6, 20) == 1 and desk.picks("a") == "dallas 3 queen*1, reno 18 queen*1"
  expect desk.move("a", 9, 16) == 2 and desk.picks("a") == "dallas 10 queen*1, reno 18 queen*1"
}

test "a visit keeps its part of a shared pick for its new date, even of an old one" {
  var desk = Desk()
  desk.stock("reno", "queen", 4)
  desk.book("a", [visit(2, "queen*2"), visit(3, "queen")])
  desk.book("b", [visit(27, "queen")])
  if each(false, true) { desk.forget_portions("a") }
  desk.stock("reno", "queen", 3)
  expect desk.move("a", 2, 13) == 1 and desk.picks("a") == "reno 1 queen*3"
  expect desk.state.picks_of("a")[0].portions
    == [Portion { visit: march(13), units: 2 }, Portion { visit: march(3), units: 1 }]
}

// Ships as an older build did, which saved nothing about the load.
fn Desk.ship_the_old_way(edit self, warehouse: Name) {
  for pick in @state.picks_of("a").filter(pick => pick.warehouse == warehouse) {
    @state.remove_pick("a", pick)
    @state.mark_shipped("a", warehouse, pick.truck, @now)
  }
}

test "a load that an older build shipped after its route had gone arrives on its visit's date" {
  var desk = desk_with_base_on_the_9th(visit(13, "queen"))
  desk.drop_the_dallas_route()
  expect desk.ship("a", march(3), "dallas") fails :truck_gone

  desk.ship_the_old_way("dallas")
  load = Load { items: Map.of_pairs([("base", 1)]), arrivals: Map.of_pairs([(0, march(9))]) }
  desk.state.add_load("a", "dallas", march(3), load)
  desk.now += 72h
  expect arrival_days(desk) == [9, 0]
}

test "an old load counts for each visit that brings goods after its truck's day" {
  (other, by_route, with_no_route) = each(
    (visit(13, "twin-set"), 8, 13),
    (visit(6, "twin-set"), 8, 6),
    (visit(3, "twin-set"), 0, 0),
    (visit(13, "", collect: true), 0, 0),
  )
  var desk = desk_with_base_on_the_9th(other)
  desk.ship_the_old_way("dallas")
  expect arrival_days(desk) == [8, by_route]
  desk.drop_the_dallas_route()
  desk.now += 72h
  expect arrival_days(desk) == [9, with_no_route]
}

test "an old load whose truck is canceled goes on the next one too" {
  var desk = desk_with_base_on_the_9th(visit(13, "queen"))
  desk.ship_the_old_way("dallas")
  desk.edit_network("2027-11-24", "2027-03-03")
  expect arrival_days(desk) == [15, 0]
}

test "an old load doesn't hold back a visit whose items are all still to ship" {
  var desk = desk_with_base_on_the_9th(visit(6, "queen"))
  desk.ship_the_old_way("dallas")
  expect desk.requote("a", 6) == 2 and desk.move("a", 6, 6) == 1
  expect desk.move("a", 9, 6) fails :date_gone
  expect desk.move("a", 9, 20) == 2 and desk.requote("a", 20) == 9
}

test "an old load holds back two visits on one date, though the picks would fill either" {
  var desk = Desk()
  for warehouse in ["reno", "dallas"] { desk.stock(warehouse, "queen", 1) }
  desk.book("a", [visit(9, "queen"), visit(9, "queen")])
  desk.ship_the_old_way("dallas")
  expect arrival_days(desk) == [8, 8]
}

test "a shipment that an older build saved is confirmed without its items" {
  var desk = Desk()
  desk.state.mark_shipped("a", "reno", march(1), desk.now)
  desk.ship("a", march(1))
  found = inventory.receipt(desk.state, Shipment { order: "a", warehouse: "reno", truck: march(1) })
  expect protocol.write_reply("1", :shipped(found)) == `{"result":"shipped","id":"1"}`
}
