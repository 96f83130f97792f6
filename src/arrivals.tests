// quotes.tests describes the example network.
import ./desk { Desk, march, visit }
import ./state { Load }

const no_truck = -1

// The day by which each visit's shipped goods are there, or 0 if it has none.
fn Desk.arrivals(self) -> List<Int> {
  some(:booked(booking)) = @state.order("a") else panic("not booked")
  booking.visits.map(each => {
    day = latest(@network, @state, "a", booking, each.date, @now) else return no_truck
    if day == first_possible_day { 0 } else { Int(date_of(day).day) }
  })
}

fn Desk.drop_the_dallas_route(edit self) {
  @edit_network(
    `1},`
      + "\n        "
      + `{"from": "dallas", "days": ["wed"], "transit_days": 5, "canceled": ["2027-11-24"]}`,
    "1}",
  )
}

// The base leaves Dallas on the 3rd and arrives on the 8th.
fn desk_with_base_on_the_9th(other: Visit) -> Desk {
  var desk = Desk()
  for item in ["queen", "twin", "pillow"] { desk.stock("reno", item, 1) }
  desk.stock("dallas", "base", 1)
  desk.book("a", [visit(9, "base"), other])
  desk
}

test "a load counts for its own visit, and no new schedule brings it sooner" {
  var desk = desk_with_base_on_the_9th(visit(13, "queen"))
  expect desk.arrivals() == [0, 0]
  desk.ship("a", march(3), "dallas")
  expect desk.arrivals() == [8, 0]
  desk.edit_network(`"transit_days": 5`, `"transit_days": 2`)
  expect desk.arrivals() == [8, 0]
  desk.edit_network(`"transit_days": 2`, `"transit_days": 7`)
  expect desk.arrivals() == [10, 0]
  desk.restore_network()
  desk.drop_the_dallas_route()
  desk.now += 72h
  expect desk.arrivals() == [8, 0]
}

test "a load whose truck doesn't run goes on the next that does, even once its day has passed" {
  (from, to, arrival) = each(
    (`"2027-11-24"`, `"2027-03-03"`, 15),
    (`"2027-11-24"`, `"2027-03-03", "2027-03-10"`, 22),
    (`"12:00"`, `"12:00", "closed": ["2027-03-03"]`, 15),
    (`["wed"]`, `["tue"]`, 14),
    (`["wed"], "transit_days": 5`, `["thu"], "transit_days": 1`, 8),
    (`["wed"]`, "[]", no_truck),
  )
  var desk = desk_with_base_on_the_9th(visit(13, "queen"))
  desk.ship("a", march(3), "dallas")
  desk.edit_network(from, to)
  desk.now += each(0h, 72h)
  expect desk.arrivals() == [arrival, 0]
}

test "a load whose route has gone never arrives, until its truck's day has passed at its warehouse" {
  var desk = desk_with_base_on_the_9th(visit(13, "queen"))
  desk.ship("a", march(3), "dallas")
  desk.drop_the_dallas_route()
  desk.now += 24h * 2 + 13h - 1m
  expect desk.arrivals() == [no_truck, 0] and desk.requote("a", 9) is none
  expect desk.move("a", 9, 30) fails :date_gone
  desk.now += 1m
  expect desk.arrivals() == [8, 0] and desk.requote("a", 9) == 9
}

test "a load whose warehouse has gone goes by its depot's clock" {
  var desk = desk_with_base_on_the_9th(visit(13, "queen"))
  desk.ship("a", march(3), "dallas")
  desk.edit_network("dallas", "renamed")
  desk.now += 24h * 2 + 15h - 1m
  expect desk.arrivals() == [no_truck, 0]
  desk.now += 1m
  expect desk.arrivals() == [8, 0]
}

test "a load that two visits share counts for both" {
  var desk = Desk()
  desk.stock("reno", "queen", 2)
  desk.book("a", [visit(9, "queen"), visit(10, "queen")])
  desk.ship("a", march(8))
  expect desk.arrivals() == [9, 9]
}

// Ships as an older build did, which saved nothing about the load.
fn Desk.ship_the_old_way(edit self, warehouse: Name) {
  for pick in @state.picks_of("a").filter(pick => pick.warehouse == warehouse) {
    @state.remove_pick("a", pick)
    @state.mark_shipped("a", warehouse, pick.truck, @now)
  }
}

test "a load that an older build shipped after its route had gone arrives on its visit's date" {
  var desk = desk_with_base_on_the_9th(visit(13, "queen"))
  desk.drop_the_dallas_route()
  expect desk.ship("a", march(3), "dallas") fails :truck_gone

  desk.ship_the_old_way("dallas")
  load = Load { items: Map.of_pairs([("base", 1)]), arrivals: Map.of_pairs([(0, march(9))]) }
  desk.state.add_load("a", "dallas", march(3), load)
  desk.now += 72h
  expect desk.arrivals() == [9, 0]
}

test "an old load counts for each visit that brings goods after its truck's day" {
  (other, by_route, with_no_route) = each(
    (visit(13, "twin-set"), 8, 13),
    (visit(6, "twin-set"), 8, 6),
    (visit(3, "twin-set"), 0, 0),
    (visit(13, "", collect: true), 0, 0),
  )
  var desk = desk_with_base_on_the_9th(other)
  desk.ship_the_old_way("dallas")
  expect desk.arrivals() == [8, by_route]
  desk.drop_the_dallas_route()
  desk.now += 72h
  expect desk.arrivals() == [9, with_no_route]
}

test "an old load whose truck is canceled goes on the next one too" {
  var desk = desk_with_base_on_the_9th(visit(13, "queen"))
  desk.ship_the_old_way("dallas")
  desk.edit_network("2027-11-24", "2027-03-03")
  expect desk.arrivals() == [15, 0]
}

test "an old load doesn't hold back a visit whose items are all still to ship" {
  var desk = desk_with_base_on_the_9th(visit(6, "queen"))
  desk.ship_the_old_way("dallas")
  expect desk.requote("a", 6) == 2 and desk.move("a", 6, 6) == 1
  expect desk.move("a", 9, 6) fails :date_gone
  expect desk.move("a", 9, 20) == 2 and desk.requote("a", 20) == 9
}

test "an old load holds back two visits on one date, though the picks would fill either" {
  var desk = Desk()
  for warehouse in ["reno", "dallas"] { desk.stock(warehouse, "queen", 1) }
  desk.book("a", [visit(9, "queen"), visit(9, "queen")])
  desk.ship_the_old_way("dallas")
  expect desk.arrivals() == [8, 8]
}
