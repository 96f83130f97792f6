// How much a depot's crew can do each day, and whether there's room for one more visit.
import time
import ./calendar { date_of, Day, Weekday, weekday_of }

// A visit takes one stop. If it takes an old mattress away, it takes one collection too.
pub data Capacity { stops: Size, collections: Size }
pub data Workload { stops: Size, collections: Size }

const day_off: Capacity = Capacity { stops: 0, collections: 0 }
pub const no_work: Workload = Workload { stops: 0, collections: 0 }

// An entry in `dates` replaces the usual week's. The crew is off on a day that's in neither.
pub data Crew { week: Map<Weekday, Capacity>, dates: Map<time.Date, Capacity> = Map() }

pub fn Crew.capacity(self, day: Day) -> Capacity {
  date = date_of(day)
  @dates.get(date) else @week.get(weekday_of(date)) else day_off
}

// A crew's schedule, with the visits that are already on it.
pub data Diary { crew: Crew, booked: Map<Day, Workload> = Map() }

pub type Obstacle = crew_off | crew_full | collections_full

pub spec fn has_room(diary: Diary, day: Day, collect: Bool) -> Bool {
  capacity = diary.crew.capacity(day)
  booked = diary.booked.get(day) else no_work
  booked.stops + 1 <= capacity.stops
    and (not collect or booked.collections + 1 <= capacity.collections)
}

// Why the crew can't make one more visit on this day, or none if it can.
pub fn Diary.obstacle(self, day: Day, collect: Bool) -> Obstacle? {
  claim (result is none) == has_room(self, day, collect)

  capacity = @crew.capacity(day)
  booked = @booked.get(day) else no_work
  if capacity.stops == 0 { return :crew_off }
  if booked.stops >= capacity.stops { return :crew_full }
  if collect and booked.collections >= capacity.collections { return :collections_full }
  none
}

// As for one visit, the day's collections matter only if there's one to add.
pub fn Diary.has_room_for(self, day: Day, stops: Size, collections: Size) -> Bool {
  capacity = @crew.capacity(day)
  booked = @booked.get(day) else no_work
  booked.stops + stops <= capacity.stops
    and (collections == 0 or booked.collections + collections <= capacity.collections)
}
