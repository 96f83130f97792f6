import json

fn day(date: Str) -> Day {
  (time.Date.parse(date) else panic("not a date")).day_number()
}

// The days on which trucks leave Reno, from `now` to March 19. March 1 is a Monday.
fn departures(now: Str, closed: Str = "[]", canceled: Str = "[]") -> List<Int> {
  timetable(now, closed, canceled).departures.map(truck => date_of(truck).day)
}

fn timetable(now: Str, closed: Str = "[]", canceled: Str = "[]") -> Timetable {
  warehouse = Warehouse {
    time_zone: TimeZone.read("America/Los_Angeles") else panic("not a zone"),
    cutoff: time.TimeOfDay { hour: 14, minute: 0, second: 0, ms: 0 },
    closed: json.try_decode<Set<time.Date>>(closed) else panic("not dates"),
  }

  route = Route {
    from: "reno",
    days: Set.of<Weekday>([:tue, :fri]),
    transit_days: 2,
    canceled: json.try_decode<Set<time.Date>>(canceled) else panic("not dates"),
  }

  Timetable(route, warehouse, time.parse(now) else panic("not a time"), day("2027-03-19"))
}

test "today's truck can be caught until the cutoff, on the warehouse's clock" {
  expect departures("2027-03-09T21:59:59Z") == [9, 12, 16, 19]
  expect departures("2027-03-09T22:00:00Z") == [12, 16, 19]
  expect departures("2027-03-10T01:00:00Z") == [12, 16, 19]
}

test "the cutoff follows daylight saving time" {
  expect departures("2027-03-16T20:59:59Z") == [16, 19]
  expect departures("2027-03-16T21:00:00Z") == [19]
}

test "no truck leaves when the warehouse is closed or the run is canceled" {
  expect departures("2027-03-08T00:00:00Z", `["2027-03-12"]`, `["2027-03-16"]`) == [9, 19]
}

test "a delivery uses the last truck that arrives in time" {
  trucks = timetable("2027-03-08T00:00:00Z")
  expect trucks.last_truck_for(day("2027-03-10")) is none
  expect trucks.last_truck_for(day("2027-03-11")) == day("2027-03-09")
  expect trucks.last_truck_for(day("2027-03-13")) == day("2027-03-09")
  expect trucks.last_truck_for(day("2027-03-14")) == day("2027-03-12")
}
