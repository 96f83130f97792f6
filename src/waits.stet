// Explains a date, by saying what the order is waiting for on each day before it.
import ./calendar { Day }
import ./catalog { Needs }
import ./crews { Obstacle }
import ./names { Name }
import ./promise { Outlook, Source }
import ./stock { Projection }

pub type Cause =
  | stock             // The units aren't made yet, or other orders need those that are.
  | cutoff            // Today's truck would have taken them, but its cutoff has passed.
  | truck             // They're waiting for a day when a truck leaves.
  | transit           // They're on the road.
  | crew_off          // The crew doesn't work that day.
  | crew_full         // The crew has no stops left.
  | collections_full  // The crew has a stop, but can't take an old mattress.

// Only a wait for stock has an `item`.
pub data Wait { cause: Cause, days: Int, item: Name? = none }

// Why there's no date within the horizon. `item` is one that can't reach the crew.
pub data Blocker { cause: Cause, item: Name? = none }

// The part of an order that reaches the crew last.
data Holdup { item: Name, ready: Day, truck: Day, missed_cutoff: Bool }

// `day` is the earliest delivery day. The waits' days add up to the days from today until then.
pub fn explain(outlook: Outlook, needs: Needs, collect: Bool, day: Day) -> List<Wait> {
  arrival = arrival_day(outlook, needs) else panic("goods that can be delivered have arrived")
  var waits = List<Wait>()
  if arrival > outlook.today {
    holdup = find_holdup(outlook, needs, arrival)
    for waiting in outlook.today..arrival {
      cause = holdup.cause_on(waiting)
      add_day(edit waits, cause, if cause is :stock { holdup.item } else { none })
    }
  }

  for waiting in arrival..day {
    obstacle = outlook.diary.obstacle(waiting, collect) else panic("no earlier day has room")
    add_day(edit waits, cause_of(obstacle), none)
  }

  waits
}

// For a basket that has no delivery day.
pub fn find_blocker(outlook: Outlook, needs: Needs, collect: Bool) -> Blocker {
  last_day = outlook.last_day
  for item, units in needs {
    if outlook.sources.sum(source => source.stock[item].free_on(last_day)) < units {
      return Blocker { cause: :stock, item }
    }
  }

  for item, units in needs {
    if outlook.units_for(item, last_day) < units { return Blocker { cause: :truck, item } }
  }

  // Name what's in the way on the day that comes closest to having room.
  arrival = arrival_day(outlook, needs) else panic("every item has arrived by the last day")
  var cause = Cause.crew_off
  for day in arrival..=last_day {
    obstacle = outlook.diary.obstacle(day, collect)
    if obstacle == :collections_full { return Blocker { cause: :collections_full } }
    if obstacle == :crew_full { cause = :crew_full }
  }

  Blocker { cause }
}

// The first day on which the crew could have all the goods.
fn arrival_day(outlook: Outlook, needs: Needs) -> Day? {
  for day in outlook.today..=outlook.last_day {
    if outlook.has_goods(needs, day) { return day }
  }

  none
}

// Of the parts that couldn't have arrived a day sooner, this is the one whose stock is ready last.
fn find_holdup(outlook: Outlook, needs: Needs, arrival: Day) -> Holdup {
  var holdups = List<Holdup>()
  for item, units in needs {
    var missing = units - outlook.units_for(item, arrival - 1)
    if missing <= 0 { continue }

    // A batch isn't the cause if the date could be kept without it, so use what's free soonest.
    supplies = outlook.sources.map(source => Supply(source, item, arrival))
    ready: Day = outlook.today + (arrival - outlook.today).partition_point(days => {
      supplies.sum(supply => supply.ready_on(outlook.today + days)) < units
    })

    for at, supply in supplies {
      late = min(missing, supply.ready_on(ready) - supply.sooner)
      if late > 0 {
        holdups.push(Holdup(outlook.sources[at], item, supply.sooner + late, arrival))
      }

      missing -= late
    }
  }

  holdups.max_by(holdup => holdup.ready) else panic("something was missing the day before")
}

// What one warehouse can get to the crew by the day before the goods arrive, and by that day.
type Supply { stock: read Projection, sooner: Int, in_time: Int }

fn Supply.new(source: Source, item: Name, arrival: Day) -> Supply {
  Supply {
    stock: source.stock[item],
    sooner: source.units_for(item, arrival - 1),
    in_time: source.units_for(item, arrival),
  }
}

// Units that could come sooner always count, and the rest count once they're free.
fn Supply.ready_on(self, day: Day) -> Int { max(@sooner, min(@stock.free_on(day), @in_time)) }

fn Holdup.new(source: Source, item: Name, units: Int, arrival: Day) -> Holdup {
  truck = source.trucks.last_truck_for(arrival) else panic("units that arrive have a truck")
  stock = source.stock[item]
  var ready = stock.first_day
  while stock.free_on(ready) < units { ready += 1 }
  missed_cutoff = source.trucks.missed is some(missed) and ready <= missed
  Holdup { item, ready, truck, missed_cutoff }
}

fn Holdup.cause_on(self, day: Day) -> Cause {
  if day < @ready { return :stock }
  if day >= @truck { return :transit }
  if @missed_cutoff { :cutoff } else { :truck }
}

fn cause_of(obstacle: Obstacle) -> Cause {
  match obstacle {
    :crew_off => :crew_off
    :crew_full => :crew_full
    :collections_full => :collections_full
  }
}

// Each cause is listed once, where it first comes up.
fn add_day(edit waits: List<Wait>, cause: Cause, item: Name?) {
  match waits.find_where(wait => wait.cause == cause) {
    some(at) => waits[at].days += 1
    none => waits.push(Wait { cause, days: 1, item })
  }
}
