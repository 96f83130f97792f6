// Projects one item's stock at one warehouse through its batches and its orders, to find how many
// units a new order may take on each day.
import ./calendar { Day }

pub data Lot { day: Day, units: Size }

// `promised` has the units that existing orders need, by the day of their truck. The lists may be
// in any order.
pub data Ledger { on_hand: Size = 0, batches: List<Lot> = [], promised: List<Lot> = [] }

pub spec fn total_by(lots: [Lot], day: Int) -> Int {
  lots.sum(lot => if lot.day <= day { lot.units } else { 0 })
}

// What's left at the end of a day. If it's negative, an order has gone without.
pub spec fn balance(ledger: Ledger, day: Int) -> Int {
  ledger.on_hand + total_by(ledger.batches, day) - total_by(ledger.promised, day)
}

// Taking `units` on `day` leaves enough for every order that's due then or later.
pub spec fn can_spare(ledger: Ledger, day: Int, units: Int) -> Bool {
  every later: Int {
    if later >= day { units <= balance(ledger, later) }
  }
}

pub type Projection {
  pub readonly ledger: Ledger,
  pub readonly first_day: Day,
  pub readonly last_day: Day,
  lowest: List<Int>,  // For each day from the first, the lowest balance on it or on any later day.
}
  claim @last_day - @first_day < @lowest.size
  claim every at, units in @lowest {
    can_spare(@ledger, @first_day + at, units)
      and not can_spare(@ledger, @first_day + at, units + 1)
  }

pub fn Projection.new(take ledger: Ledger, first_day: Day, last_day: Day) -> Projection {
  require first_day <= last_day
  claim result.ledger == old ledger
    and result.first_day == first_day
    and result.last_day == last_day

  var lowest = ledger.balances(first_day, last_day)
  spec size = lowest.size
  for at in reverse 0..lowest.size - 1 {
    invariant every ahead in 0..at { lowest[ahead] == balance(ledger, first_day + ahead) }
    invariant every done in at..size {
      can_spare(ledger, first_day + done, lowest[done])
        and not can_spare(ledger, first_day + done, lowest[done] + 1)
    }

    lowest[at] = min(lowest[at], lowest[at + 1])
  }

  Projection { ledger, first_day, last_day, lowest }
}

pub spec fn Projection.free(self, day: Int) -> Int {
  claim result >= 0

  if @first_day <= day <= @last_day { max(@lowest[day - @first_day], 0) } else { 0 }
}

// The most units that a new order may take on this day.
pub fn Projection.free_on(self, day: Day) -> Int {
  require @first_day <= day <= @last_day
  claim result >= 0 and result == @free(day)
  claim if result > 0 { can_spare(@ledger, day, result) }
  claim not can_spare(@ledger, day, result + 1)

  max(@lowest[day - @first_day], 0)
}

// The first day, from `day` on, when there isn't enough for the orders that are due by then.
pub fn Ledger.first_shortage(self, day: Day) -> Day? {
  claim (result is none) == can_spare(self, day, 0)
  claim if result is some(short) { short >= day and balance(self, short) < 0 }

  day + try @balances(day, day).find_where(units => units < 0)
}

// The days of the trucks by which more has been promised than there is, even those that have gone.
pub fn Ledger.short_trucks(self) -> Set<Day> {
  claim every lot in @promised { result.has(lot.day) == (balance(self, lot.day) < 0) }

  trucks = @promised.map(lot => lot.day)
  first = trucks.min() else return Set()
  balances = @balances(first, trucks.max() else first)
  Set.of(trucks.filter(truck => balances[truck - first] < 0))
}

// Each day's balance from `first_day` on. The list goes past `last_day` if an order is due later,
// since after the last order the balance can only rise.
fn Ledger.balances(self, first_day: Day, last_day: Day) -> List<Int> {
  require first_day <= last_day
  claim result.size > last_day - first_day
  claim every at, units in result { units == balance(self, first_day + at) }
  claim can_spare(self, first_day + result.size - 1, result[result.size - 1])

  var end = last_day
  for at, lot in @promised {
    invariant end >= last_day and every earlier in @promised[..at] { earlier.day <= end }

    end = max(end, lot.day)
  }

  arrived = running_totals(@batches, first_day, end)
  taken = running_totals(@promised, first_day, end)
  List.filled_by(arrived.size, at => @on_hand + arrived[at] - taken[at])
}

// For each day from the first to the last, the units in the lots of that day or earlier.
fn running_totals(lots: [Lot], first_day: Day, last_day: Day) -> List<Int> {
  require first_day <= last_day
  claim result.size == last_day - first_day + 1
  claim every at, total in result { total == total_by(lots, first_day + at) }

  var totals = List.filled(last_day - first_day + 1, 0)
  for at, lot in lots {
    invariant totals[0] == total_by(lots[..at], first_day)

    // After the first, each entry has just its own day's units, for the next loop to add up.
    invariant every i in 1..totals.size {
      totals[i] == total_by(lots[..at], first_day + i) - total_by(lots[..at], first_day + i - 1)
    }

    if lot.day <= last_day { totals[max(lot.day - first_day, 0)] += lot.units }
  }

  for at in 1..totals.size {
    invariant every i in 0..at { totals[i] == total_by(lots, first_day + i) }
    invariant every i in at..totals.size {
      totals[i] == total_by(lots, first_day + i) - total_by(lots, first_day + i - 1)
    }

    totals[at] += totals[at - 1]
  }

  totals
}
