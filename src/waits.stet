// Explains a date, by saying what the order is waiting for on each day before it.
import ./calendar { Day }
import ./catalog { Needs }
import ./crews { Obstacle }
import ./names { Name }
import ./promise { Outlook, Source }
import ./stock { Projection }

pub type Cause =
  | stock             // The units aren't made yet, or other orders need those that are.
  | cutoff            // Today's truck would have taken them, but its cutoff has passed.
  | truck             // They're waiting for a day when a truck leaves.
  | transit           // They're on the road.
  | crew_off          // The crew doesn't work that day.
  | crew_full         // The crew has no stops left.
  | collections_full  // The crew has a stop, but can't take an old mattress.

// Only a wait for stock has an `item`.
pub data Wait { cause: Cause, days: Int, item: Name? = none }

// Why there's no date within the horizon. `item` is one that can't reach the crew.
pub data Blocker { cause: Cause, item: Name? = none }

// What an order needs of one item. Only the units that are free by `free_by` count toward it.
data Part { item: Name, units: Int, free_by: Day }

// The part of an order that reaches the crew last.
data Holdup { part: Part, ready: Day, truck: Day, arrival: Day, missed_cutoff: Bool }

// `day` is the earliest delivery day. The waits' days add up to the days from today until then.
pub fn explain(outlook: Outlook, needs: Needs, collect: Bool, day: Day) -> List<Wait> {
  // Follow the units that come first, unless they wait for stock that the date doesn't need.
  parts = parts_of(outlook, needs)
  var found = find_holdup(outlook, parts, day)
  if found is some(holdup) and not holdup.is_needed(outlook, day) {
    found = find_holdup(outlook, parts.map(each => each.first_in_stock(outlook, day)), day)
  }

  var waits = List<Wait>()
  if found is some(holdup) {
    for waiting in outlook.today..holdup.arrival {
      cause = holdup.cause_on(waiting)
      add_day(edit waits, cause, if cause is :stock { holdup.part.item } else { none })
    }
  }

  for waiting in (found?.arrival else outlook.today)..day {
    obstacle = outlook.diary.obstacle(waiting, collect) else panic("no earlier day has room")
    add_day(edit waits, cause_of(obstacle), none)
  }

  waits
}

// For a basket that has no delivery day.
pub fn find_blocker(outlook: Outlook, needs: Needs, collect: Bool) -> Blocker {
  last_day = outlook.goods.last_day
  for item, units in needs {
    if outlook.goods.sources.sum(source => source.stock[item].free_on(last_day)) < units {
      return Blocker { cause: :stock, item }
    }
  }

  for item, units in needs {
    if outlook.goods.units_for(item, last_day) < units { return Blocker { cause: :truck, item } }
  }

  // Name what's in the way on the day that comes closest to having room.
  arrival = arrival_day(outlook, parts_of(outlook, needs))
    else panic("every item has arrived by the last day")
  var cause = Cause.crew_off
  for day in arrival..=last_day {
    obstacle = outlook.diary.obstacle(day, collect)
    if obstacle == :collections_full { return Blocker { cause: :collections_full } }
    if obstacle == :crew_full { cause = :crew_full }
  }

  Blocker { cause }
}

fn parts_of(outlook: Outlook, needs: Needs) -> List<Part> {
  needs.map((item, units) => Part { item, units, free_by: outlook.goods.last_day })
}

fn Part.units_from(self, source: Source, day: Day) -> Int {
  min(source.units_for(@item, day), source.stock[@item].free_on(@free_by))
}

// How many more units the crew would need on `day`.
fn Part.missing_on(self, outlook: Outlook, day: Day) -> Int {
  @units - outlook.goods.sources.sum(source => @units_from(source, day))
}

// Counts just what's free on the first day when that's enough for a delivery on `day`.
fn Part.first_in_stock(self, outlook: Outlook, day: Day) -> Part {
  days_out = (day - outlook.today).partition_point(days => {
    Part { ..self, free_by: outlook.today + days }.missing_on(outlook, day) > 0
  })

  Part { ..self, free_by: outlook.today + days_out }
}

// The first day on which the crew could have all the goods.
fn arrival_day(outlook: Outlook, parts: [Part]) -> Day? {
  for day in outlook.today..=outlook.goods.last_day {
    if parts.all(each => each.missing_on(outlook, day) <= 0) { return day }
  }

  none
}

// Of the parts that couldn't have arrived a day sooner, this is the one whose stock is ready last.
// There's none if the goods are there today.
fn find_holdup(outlook: Outlook, parts: [Part], day: Day) -> Holdup? {
  arrival = arrival_day(outlook, parts) else panic("goods that can be delivered have arrived")
  if arrival == outlook.today { return none }

  var holdups = List<Holdup>()
  for part in parts {
    var missing = part.missing_on(outlook, arrival - 1)
    if missing <= 0 { continue }

    // A batch isn't the cause if the goods could arrive without it, so use what's free soonest.
    supplies = outlook.goods.sources.map(source => Supply(source, part, arrival))
    ready: Day = outlook.today + (arrival - outlook.today).partition_point(days => {
      supplies.sum(supply => supply.ready_on(outlook.today + days)) < part.units
    })

    for at, supply in supplies {
      late = min(missing, supply.ready_on(ready) - supply.sooner)
      if late > 0 {
        holdups.push(Holdup(outlook.goods.sources[at], part, supply.sooner + late, arrival))
      }

      missing -= late
    }
  }

  holdups.max_by(holdup => (holdup.ready, holdup.is_needed(outlook, day)))
    else panic("something was missing the day before")
}

// What one warehouse can get to the crew by the day before the goods arrive, and by that day.
type Supply { stock: read Projection, sooner: Int, in_time: Int }

fn Supply.new(source: Source, part: Part, arrival: Day) -> Supply {
  Supply {
    stock: source.stock[part.item],
    sooner: part.units_from(source, arrival - 1),
    in_time: part.units_from(source, arrival),
  }
}

// Units that could come sooner always count, and the rest count once they're free.
fn Supply.ready_on(self, day: Day) -> Int { max(@sooner, min(@stock.free_on(day), @in_time)) }

fn Holdup.new(source: Source, part: Part, units: Int, arrival: Day) -> Holdup {
  truck = source.trucks.last_truck_for(arrival) else panic("units that arrive have a truck")
  stock = source.stock[part.item]
  var ready = stock.first_day
  while stock.free_on(ready) < units { ready += 1 }
  missed_cutoff = source.trucks.missed is some(missed) and ready <= missed
  Holdup { part, ready, truck, arrival, missed_cutoff }
}

// No units that are free sooner would do for a delivery on `day`.
fn Holdup.is_needed(self, outlook: Outlook, day: Day) -> Bool {
  @ready <= @part.first_in_stock(outlook, day).free_by
}

fn Holdup.cause_on(self, day: Day) -> Cause {
  if day < @ready { return :stock }
  if day >= @truck { return :transit }
  if @missed_cutoff { :cutoff } else { :truck }
}

fn cause_of(obstacle: Obstacle) -> Cause {
  match obstacle {
    :crew_off => :crew_off
    :crew_full => :crew_full
    :collections_full => :collections_full
  }
}

// Each cause is listed once, where it first comes up.
fn add_day(edit waits: List<Wait>, cause: Cause, item: Name?) {
  match waits.find_where(wait => wait.cause == cause) {
    some(at) => waits[at].days += 1
    none => waits.push(Wait { cause, days: 1, item })
  }
}
