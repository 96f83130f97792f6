// The shelves, and the ledgers that set them against what's promised.
part of state

pub fn State.shelf(self, warehouse: Name, item: Name) -> Shelf {
  @shelves.get((warehouse, item)) else Shelf {}
}

// Each shelf that has changed since `before` has a higher version.
pub spec fn State.versions_rise_from(self, before: State) -> Bool {
  every key: (Name, Name) {
    identical(@shelves.row(key), before.shelves.row(key))
      or (@shelves.row(key)?.version else 0) > (before.shelves.row(key)?.version else 0)
  }
}

pub fn State.put_shelf(edit self, warehouse: Name, item: Name, take shelf: Shelf) {
  @shelves.put((warehouse, item), shelf)
}

pub spec fn State.books(self) -> Books {
  Books { shelves: @shelves.contents(), promised: @promised.contents() }
}

// A pick counts until it's shipped or canceled, even if its truck has gone.
pub fn State.ledger(self, warehouse: Name, item: Name, today: Day) -> Ledger {
  claim @books().agree_with(result, warehouse, item, today)
  claim every day: Day {
    can_spare(result, day, @books().spare(warehouse, item, today, day))
      and not can_spare(result, day, @books().spare(warehouse, item, today, day) + 1)
  } by {
    spare_is_the_most(@books(), result, warehouse, item, today, day)
  }

  shelf = @shelf(warehouse, item)
  batches = shelf.expected_lots(today)
  promised = @promised_lots(warehouse, item)
  prove every day: Int {
    total_by(promised, day) == @books().promised_by(warehouse, item, day)
  } by {
    lots_add_up(@books(), promised, warehouse, item, day)
  }

  prove every day: Int {
    shelf.on_hand + total_by(batches, day) == @books().supplied_by(warehouse, item, today, day)
  }

  Ledger { on_hand: shelf.on_hand, batches, promised }
}

fn State.promised_lots(self, warehouse: Name, item: Name) -> List<Lot> {
  claim @books().are_listed_in(result, warehouse, item)

  rows = @promised.all().under((warehouse, item)).to_list()
  prove every row in rows { row.0.0 == warehouse and row.0.1 == item }
  prove every i in 0..rows.size {
    every j in 0..i { rows[i].0.2 != rows[j].0.2 }
  }

  prove every day: Day {
    @promised.row((warehouse, item, date_of(day))) is none
      or any row in rows { row.0.2 == date_of(day) }
  }

  rows.map(((key, total)) => Lot { day: key.2.day_number(), units: total.units })
}
