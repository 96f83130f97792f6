// quotes.tests describes the example network.
import ./desk { Desk, march, visit }

// The day by which each visit's shipped goods are there, or 0 if it has none.
fn Desk.arrivals(self) -> List<Int> {
  some(:booked(booking)) = @state.order("a") else panic("not booked")
  booking.visits.map(each => Int(latest(@network, @state, "a", booking, each.date)?.day else 0))
}

fn Desk.drop_the_dallas_route(edit self) {
  @edit_network(
    `1},`
      + "\n        "
      + `{"from": "dallas", "days": ["wed"], "transit_days": 5, "canceled": ["2027-11-24"]}`,
    "1}",
  )
}

// The base leaves Dallas on the 3rd and arrives on the 8th.
fn desk_with_base_on_the_9th(other: Visit) -> Desk {
  var desk = Desk()
  desk.stock("reno", "queen", 1)
  desk.stock("dallas", "base", 1)
  desk.book("a", [visit(9, "base"), other])
  desk
}

test "a load counts for its own visit, and no new schedule brings it sooner" {
  var desk = desk_with_base_on_the_9th(visit(13, "queen"))
  expect desk.arrivals() == [0, 0]
  desk.ship("a", march(3), "dallas")
  expect desk.arrivals() == [8, 0]
  desk.edit_network(`"transit_days": 5`, `"transit_days": 2`)
  expect desk.arrivals() == [8, 0]
  desk.drop_the_dallas_route()
  expect desk.arrivals() == [8, 0]
  desk.edit_network(`"transit_days": 5`, `"transit_days": 7`)
  expect desk.arrivals() == [10, 0]
}

test "a load that two visits share counts for both" {
  var desk = Desk()
  desk.stock("reno", "queen", 2)
  desk.book("a", [visit(9, "queen"), visit(10, "queen")])
  desk.ship("a", march(8))
  expect desk.arrivals() == [9, 9]
}

test "a load that ships after its route has gone arrives on its visit's date" {
  var desk = desk_with_base_on_the_9th(visit(13, "queen"))
  desk.drop_the_dallas_route()
  desk.ship("a", march(3), "dallas")
  expect desk.arrivals() == [9, 0]
}

test "an old load counts for each visit that brings goods after its truck's day" {
  (other, by_route, with_no_route) = each(
    (visit(13, "queen"), 8, 13),
    (visit(6, "queen"), 8, 6),
    (visit(3, "queen"), 0, 0),
    (visit(13, "", collect: true), 0, 0),
  )
  var desk = desk_with_base_on_the_9th(other)
  desk.state.mark_shipped("a", "dallas", march(3), desk.now)
  expect desk.arrivals() == [8, by_route]
  desk.drop_the_dallas_route()
  expect desk.arrivals() == [9, with_no_route]
}
