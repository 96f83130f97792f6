// Finds the earliest day on which a basket can be delivered. Nothing here reads a clock or the
// store, or changes anything.
import ./calendar { Day }
import ./catalog { Needs }
import ./crews { Diary, has_room }
import ./names { Name }
import ./stock { can_spare, Projection }
import ./trucks { Timetable }

// A warehouse that sends trucks to the depot. `stock` has each item that the basket needs.
pub data Source { warehouse: Name, trucks: Timetable, stock: Map<Name, Projection> }

// The units that can reach one depot, on each day through `last_day`.
pub type Goods { pub readonly last_day: Day, pub readonly sources: List<Source> }
  // `units_for` adds up the sources, so a warehouse that came twice would be counted twice.
  claim @sources.all_distinct(source => source.warehouse)

pub fn Goods.new(last_day: Day, take sources: List<Source>) -> Goods {
  proved require sources.all_distinct(source => source.warehouse)

  Goods { last_day, sources }
}

pub spec fn Source.most(self, item: Name, day: Day) -> Int {
  claim result >= 0

  truck = @trucks.last_truck_for(day) else return 0
  stock = @stock.get(item) else return 0
  stock.free(truck)
}

pub spec fn Goods.most(self, item: Name, day: Day) -> Int {
  claim result >= 0

  @sources.sum(source => source.most(item, day))
}

// The most units of an item that this warehouse can get to the crew for a delivery on `day`.
pub fn Source.units_for(self, item: Name, day: Day) -> Int {
  claim result >= 0 and result == @most(item, day)

  // They can go on a truck that's in time, and no existing order needs them.
  claim if result > 0 {
    @trucks.last_truck_for(day) is some(truck) and can_spare(@stock[item].ledger, truck, result)
  }

  // No truck that's in time could take more.
  claim every truck in @trucks.departures {
    if truck + @trucks.transit_days <= day { not can_spare(@stock[item].ledger, truck, result + 1) }
  }

  truck = @trucks.last_truck_for(day) else return 0
  @stock[item].free_on(truck)
}

pub fn Goods.units_for(self, item: Name, day: Day) -> Int {
  claim result == @most(item, day)

  @sources.sum(source => source.units_for(item, day))
}

pub fn Goods.cover(self, needs: Needs, day: Day) -> Bool {
  claim result == every item, units in needs { units <= @most(item, day) }

  needs.all((item, units) => units <= @units_for(item, day))
}

// How many of `units` to take from each source, in the order of `sources`.
pub fn Goods.shares(self, item: Name, units: Int, day: Day) -> List<Int> {
  require 0 <= units <= @units_for(item, day)
  claim result.size == @sources.size and result.sum() == units
  claim every at, share in result { 0 <= share <= @sources[at].most(item, day) }

  var shares = List<Int>(), missing = units
  for at, source in @sources {
    invariant shares.size == at and shares.sum() + missing == units
    invariant missing == max(units - @sources[..at].sum(done => done.most(item, day)), 0)

    share = min(missing, source.units_for(item, day))
    shares.push(share)
    missing -= share
  }

  shares
}

// All that decides when one depot can deliver one basket, from `today` through the goods' last day.
pub data Outlook { today: Day, diary: Diary, goods: Goods }

pub spec fn Outlook.allows(self, needs: Needs, collect: Bool, day: Day) -> Bool {
  @today <= day <= @goods.last_day
    and has_room(@diary, day, collect)
    and every item, units in needs { units <= @goods.most(item, day) }
}

pub fn Outlook.can_deliver(self, needs: Needs, collect: Bool, day: Day) -> Bool {
  claim result == @allows(needs, collect, day)

  @today <= day <= @goods.last_day
    and @diary.obstacle(day, collect) is none
    and @goods.cover(needs, day)
}

pub fn Outlook.earliest(self, needs: Needs, collect: Bool) -> Day? {
  claim if result is some(day) { @allows(needs, collect, day) }
  claim every other: Day {
    if @allows(needs, collect, other) { result is some(day) and day <= other }
  }

  for day in @today..@goods.last_day + 1 {
    if @can_deliver(needs, collect, day) { return day }
  }

  none
}
