// When goods can leave a warehouse for a depot, and when they get there.
import time
import ./calendar { date_of, Day, last_possible_day, TimeZone, Weekday, weekday_of }
import ./names { Name }

// An order has to be in before `cutoff`, on the warehouse's clock, to go on that day's trucks.
pub data Warehouse { time_zone: TimeZone, cutoff: time.TimeOfDay, closed: Set<time.Date> = Set() }

// From the day that a truck leaves to the first day on which the crew can deliver its load.
pub type TransitDays = Int where 1 <= it <= 365

// The trucks from one warehouse to one depot.
pub data Route {
  from: Name,
  days: Set<Weekday>,
  transit_days: TransitDays,
  canceled: Set<time.Date> = Set(),
}

pub spec fn Route.is_part_of(self, whole: Route) -> Bool {
  identical(self, Route { ..whole, canceled: @canceled }) and @canceled.has_all(whole.canceled)
}

pub fn Route.without(self, trucks: [time.Date]) -> Route {
  claim result.is_part_of(self)

  Route { ..self, canceled: @canceled.union(Set.of(trucks)) }
}

// The first day whose cutoff hasn't passed.
pub fn Warehouse.first_open_day(self, now: Moment) -> Day {
  today = @time_zone.today(now)
  if @time_zone.time_of_day(now) < @cutoff { today } else { today + 1 }
}

pub fn Route.runs_on(self, warehouse: Warehouse, day: Day) -> Bool {
  date = date_of(day)
  @days.has(weekday_of(date)) and not @canceled.has(date) and not warehouse.closed.has(date)
}

// The first truck that runs on `day` or later, however far off that is.
pub fn Route.next_truck(self, warehouse: Warehouse, day: Day) -> Day? {
  claim if result is some(truck) { truck >= day and @runs_on(warehouse, truck) }
  claim every other: Day {
    if other >= day and @runs_on(warehouse, other) { result is some(truck) and truck <= other }
  }

  if @days.is_empty() { return none }
  for truck in day..last_possible_day + 1 {
    if @runs_on(warehouse, truck) { return truck }
  }

  none
}

// The trucks on one route that a new order can still catch.
pub type Timetable {
  pub readonly departures: List<Day>,
  pub readonly transit_days: TransitDays,
  pub readonly missed: Day?,  // Today's truck, if there's one and its cutoff has passed.
}
  claim @departures.is_sorted()

pub fn Timetable.new(route: Route, warehouse: Warehouse, now: Moment, last_day: Day) -> Timetable {
  claim result.transit_days == route.transit_days
  claim every day: Day {
    result.departures.has(day)
      == (warehouse.first_open_day(now) <= day <= last_day and route.runs_on(warehouse, day))
  }

  var departures = List<Day>()
  first_day = warehouse.first_open_day(now)
  for day in first_day..last_day + 1 {
    if route.runs_on(warehouse, day) { departures.push(day) }
  }

  today = warehouse.time_zone.today(now)
  missed: Day? = if today < first_day and route.runs_on(warehouse, today) { today } else { none }
  Timetable { departures, transit_days: route.transit_days, missed }
}

// When the last truck leaves that's in time for a delivery on `day`.
pub fn Timetable.last_truck_for(self, day: Day) -> Day? {
  claim if result is some(truck) { @departures.has(truck) and truck + @transit_days <= day }
  claim every other in @departures {
    if other + @transit_days <= day { result is some(truck) and truck >= other }
  }

  in_time = @departures.partition_point(truck => truck + @transit_days <= day)
  if in_time == 0 { none } else { @departures[in_time - 1] }
}
