// quotes.tests describes the example network.
import ./desk { Desk, march, visit }

const no_truck = -1

// The day by which each visit's shipped goods are there, or 0 if it has none.
pub fn arrival_days(desk: Desk) -> List<Int> {
  some(:booked(booking)) = desk.state.order("a") else panic("not booked")
  booking.visits.map(each => {
    day = latest(desk.network, desk.state, "a", booking, each.date, desk.now) else return no_truck
    if day == first_possible_day { 0 } else { Int(date_of(day).day) }
  })
}

// The base leaves Dallas on the 3rd and arrives on the 8th.
pub fn desk_with_base_on_the_9th(other: Visit) -> Desk {
  var desk = Desk()
  for item in ["queen", "twin", "pillow"] { desk.stock("reno", item, 1) }
  desk.stock("dallas", "base", 1)
  desk.book("a", [visit(9, "base"), other])
  desk
}

test "a load counts for its own visit, and no new schedule brings it sooner" {
  var desk = desk_with_base_on_the_9th(visit(13, "queen"))
  expect arrival_days(desk) == [0, 0]
  desk.ship("a", march(3), "dallas")
  expect arrival_days(desk) == [8, 0]
  desk.edit_network(`"transit_days": 5`, `"transit_days": 2`)
  expect arrival_days(desk) == [8, 0]
  desk.edit_network(`"transit_days": 2`, `"transit_days": 7`)
  expect arrival_days(desk) == [10, 0]
  desk.restore_network()
  desk.drop_the_dallas_route()
  desk.now += 72h
  expect arrival_days(desk) == [8, 0]
}

test "a load whose truck doesn't run goes on the next that does, even once its day has passed" {
  (from, to, arrival) = each(
    (`"2027-11-24"`, `"2027-03-03"`, 15),
    (`"2027-11-24"`, `"2027-03-03", "2027-03-10"`, 22),
    (`"12:00"`, `"12:00", "closed": ["2027-03-03"]`, 15),
    (`["wed"]`, `["tue"]`, 14),
    (`["wed"], "transit_days": 5`, `["thu"], "transit_days": 1`, 8),
    (`["wed"]`, "[]", no_truck),
  )
  var desk = desk_with_base_on_the_9th(visit(13, "queen"))
  desk.ship("a", march(3), "dallas")
  desk.edit_network(from, to)
  desk.now += each(0h, 72h)
  expect arrival_days(desk) == [arrival, 0]
}

test "a load whose route has gone never arrives, until its truck's day has passed at its warehouse" {
  var desk = desk_with_base_on_the_9th(visit(13, "queen"))
  desk.ship("a", march(3), "dallas")
  desk.drop_the_dallas_route()
  desk.now += 24h * 2 + 13h - 1m
  expect arrival_days(desk) == [no_truck, 0] and desk.requote("a", 9) is none
  expect desk.move("a", 9, 30) fails :date_gone
  desk.now += 1m
  expect arrival_days(desk) == [8, 0] and desk.requote("a", 9) == 9
}

test "a load whose warehouse has gone goes by its depot's clock" {
  var desk = desk_with_base_on_the_9th(visit(13, "queen"))
  desk.ship("a", march(3), "dallas")
  desk.edit_network("dallas", "renamed")
  desk.now += 24h * 2 + 15h - 1m
  expect arrival_days(desk) == [no_truck, 0]
  desk.now += 1m
  expect arrival_days(desk) == [8, 0]
}

test "a load that two visits share counts for both" {
  var desk = Desk()
  desk.stock("reno", "queen", 2)
  desk.book("a", [visit(9, "queen"), visit(10, "queen")])
  desk.ship("a", march(8))
  expect arrival_days(desk) == [9, 9]
}
