// What the saved rows say about stock, one day at a time. Only claims use this, so it's written to
// be obvious, and shares no arithmetic with stock.stet.
part of state

// The State's tables of the same names.
pub spec type Books {
  shelves: SpecMap<(Name, Name), Shelf>,
  promised: SpecMap<(Name, Name, Date), Total>,
}

// The units that orders need on the trucks of this day, for any depot.
pub spec fn Books.promised_on(self, warehouse: Name, item: Name, day: Int) -> Int {
  if day < first_possible_day or day > last_possible_day { return 0 }
  @promised.get((warehouse, item, date_of(day)))?.units else 0
}

pub spec fn Books.promised_by(self, warehouse: Name, item: Name, day: Int) -> Int {
  decreases day - first_possible_day + 1

  if day < first_possible_day { return 0 }
  @promised_by(warehouse, item, day - 1) + @promised_on(warehouse, item, day)
}

// What's on hand, and the batches that are ready by `day` and aren't overdue.
pub spec fn Books.supplied_by(self, warehouse: Name, item: Name, today: Day, day: Int) -> Int {
  shelf = @shelves.get((warehouse, item)) else return 0
  shelf.on_hand + shelf.batches.sum(batch => if today <= batch.ready.day_number() <= day {
    batch.units
  } else {
    0
  })
}

// If this is negative, an order has gone without.
pub spec fn Books.left_on(self, warehouse: Name, item: Name, today: Day, day: Int) -> Int {
  @supplied_by(warehouse, item, today, day) - @promised_by(warehouse, item, day)
}

// The least that's left on `day` or on any later day.
pub spec fn Books.spare(self, warehouse: Name, item: Name, today: Day, day: Int) -> Int {
  decreases last_possible_day - day

  left = @left_on(warehouse, item, today, day)
  if day >= last_possible_day { left } else { min(left, @spare(warehouse, item, today, day + 1)) }
}

spec fn Books.agree_with(self, ledger: Ledger, warehouse: Name, item: Name, today: Day) -> Bool {
  every day: Int {
    balance(ledger, day) == @left_on(warehouse, item, today, day)
  }
}

pub spec fn Pick.day(self) -> Day { @truck.day_number() }

pub spec fn Pick.units_of(self, item: Name) -> Int {
  if @item == item { @units } else { 0 }
}

pub spec fn Pick.units_from(self, warehouse: Name, item: Name) -> Int {
  if @warehouse == warehouse { @units_of(item) } else { 0 }
}

// Since `before`, what's left has gone down by the pick's units from the day of its truck on, and
// has changed in no other way.
pub spec fn Books.take_just(self, pick: Pick, before: Books) -> Bool {
  every warehouse: Name, item: Name, today: Day, day: Int {
    @left_on(warehouse, item, today, day)
      == before.left_on(warehouse, item, today, day)
        - if pick.day() <= day { pick.units_from(warehouse, item) } else { 0 }
  }
}
