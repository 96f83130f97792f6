// Why a Ledger that was read from the rows says what Books does.
part of state

proof fn spare_is_the_most(
  books: Books,
  ledger: Ledger,
  warehouse: Name,
  item: Name,
  today: Day,
  day: Day,
) {
  require books.agree_with(ledger, warehouse, item, today)
  decreases last_possible_day - day
  claim can_spare(ledger, day, books.spare(warehouse, item, today, day))
  claim not can_spare(ledger, day, books.spare(warehouse, item, today, day) + 1)

  if day < last_possible_day {
    spare_is_the_most(books, ledger, warehouse, item, today, day + 1)
  }
}

// A list has what the rows have, if each of its lots is a row and it has each row once.
spec fn Books.are_listed_in(self, lots: [Lot], warehouse: Name, item: Name) -> Bool {
  lots.all_distinct(lot => lot.day)
    and every lot in lots { lot.units == @promised_on(warehouse, item, lot.day) }
    and every day: Day {
      @promised_on(warehouse, item, day) == 0 or any lot in lots { lot.day == day }
    }
}

proof fn lots_add_up(books: Books, lots: [Lot], warehouse: Name, item: Name, day: Int) {
  require books.are_listed_in(lots, warehouse, item)
  decreases day - first_possible_day + 1
  claim total_by(lots, day) == books.promised_by(warehouse, item, day)

  if day >= first_possible_day { lots_add_up(books, lots, warehouse, item, day - 1) }
}

proof fn pick_raises_promised(
  before: Books,
  after: Books,
  pick: Pick,
  warehouse: Name,
  item: Name,
  day: Int,
) {
  require every other: Day {
    after.promised_on(warehouse, item, other)
      == before.promised_on(warehouse, item, other)
        + if pick.day() == other { pick.units_from(warehouse, item) } else { 0 }
  }

  decreases day - first_possible_day + 1
  claim after.promised_by(warehouse, item, day)
    == before.promised_by(warehouse, item, day)
      + if pick.day() <= day { pick.units_from(warehouse, item) } else { 0 }

  if day >= first_possible_day {
    pick_raises_promised(before, after, pick, warehouse, item, day - 1)
  }
}
