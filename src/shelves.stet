// What one warehouse has of one item, and what the factory will send it.
import time
import ./calendar { Day }
import ./names { Units }
import ./rejection { Rejection }
import ./stock { Lot, total_by }

// `ready` is the first day on which the batch's units can go on a truck.
pub data Batch { ready: time.Date, units: Units }

// Every change raises `version`, so that a write that arrives late can't undo a newer one.
pub data Shelf {
  version: Size = 0,
  on_hand: Units = 0,
  batches: List<Batch> = [],
  is_fresh_count: Bool = false,  // This version came from a count, and not from a shipment.
}

// Replaces what the shelf has, if it's still at the version that the sender saw. A repeat of the
// count that made the current version succeeds and changes nothing.
pub fn Shelf.replace(edit self, seen_version: Size, on_hand: Units, batches: [Batch]) {
  claim if succeeds {
    @version == seen_version + 1 and @on_hand == on_hand and @batches == batches
  }

  claim if old @version != seen_version { self == old self }
  claim if old @version == seen_version { succeeds }

  replacement = Shelf {
    version: seen_version + 1,
    on_hand,
    batches: copy batches,
    is_fresh_count: true,
  }

  if @version != seen_version and self != replacement { fail Rejection.stale_version }
  self = replacement
}

pub fn Shelf.take_out(edit self, units: Size) {
  claim succeeds == (units <= old @on_hand)
  claim if succeeds { @on_hand == old @on_hand - units and @version > old @version }

  if units > @on_hand { fail Rejection.not_on_hand }
  @on_hand -= units
  @version += 1
  @is_fresh_count = false
}

// A count from before a shipment may include the units that left. If it were confirmed, nobody
// would count again.
pub proof fn shipments_outdate_counts(shelf: Shelf, units: Size, seen: Size, count: Shelf) {
  require seen <= shelf.version < 1 << 53  // No request can name a higher version.
  claim not confirms_after_shipping(shelf, units, seen, count)
}

fn confirms_after_shipping(shelf: Shelf, units: Size, seen: Size, count: Shelf) -> Bool {
  var after = copy shelf
  after.take_out(units) catch _ { return false }
  after.replace(seen, count.on_hand, count.batches) catch _ { return false }
  true
}

// A batch that's still listed after its day is overdue. Nobody knows when it will come, so it isn't
// counted until it's received or given a new date.
pub fn Shelf.expected_lots(self, today: Day) -> List<Lot> {
  claim every day: Int {
    total_by(result, day) == @batches.sum(batch => if today <= batch.ready.day_number() <= day {
      batch.units
    } else {
      0
    })
  }

  @batches
    .map(batch => Lot { day: batch.ready.day_number(), units: batch.units })
    .filter(lot => lot.day >= today)
}
