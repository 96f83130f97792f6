// The orders' picks, and the totals of promised units that follow them.
part of state

pub fn State.picks_of(self, order: Name) -> List<Pick> { @picks.all().under(order).values() }

// Gives each order that has any picks, with all of them.
pub fn State.each_order_with_picks(self, look_at: fn(Name, take List<Pick>)) {
  var walk = OrderWalk<Pick> {}
  for row in @picks.all() { walk.add(row.key().0, row.value(), look_at) }
  walk.end_order(look_at)
}

pub type PickRow = (PickKey, Pick)

// The row under `key` is new or has been raised, by `units`, and the others are as they were.
pub spec fn raises_row(before: [PickRow], after: [PickRow], key: PickKey, units: Int) -> Bool {
  any at, row in after {
    row.0 == key
      and (identical(before, after.without(at)) and row.1.units == units
        or before.size == after.size
          and identical(before, after.with_item_at(at, before[at]))
          and before[at].0 == key
          and row.1.units == before[at].1.units + units)
  }
}

pub spec fn State.pick_rows(self) -> List<PickRow> { @picks.entries() }

// Since `before`, this order may have been given picks, and no other pick has changed.
pub spec fn State.only_adds_picks_to(self, order: Name, before: State) -> Bool {
  every key: PickKey {
    identical(@picks.row(key), before.picks.row(key))
      or key.0 == order and @picks.row(key) is not none
  }
}

pub spec fn State.only_drops_picks_of(self, order: Name, before: State) -> Bool {
  every key: PickKey {
    identical(@picks.row(key), before.picks.row(key)) or key.0 == order and @picks.row(key) is none
  }
}

pub spec fn State.only_drops_load(
  self,
  order: Name,
  warehouse: Name,
  truck: Date,
  before: State,
) -> Bool {
  every key: PickKey {
    identical(@picks.row(key), before.picks.row(key))
      or (key.0, key.1, key.2) == (order, warehouse, truck) and @picks.row(key) is none
  }
}

// Both visits of a split may use the same truck, and then they share a pick.
pub fn State.add_pick(edit self, order: Name, pick: Pick) {
  claim @books().take_just(pick, (old self).books())
  claim raises_row((old self).pick_rows(), @pick_rows(), pick.key(order), pick.units)

  spec before = @books()
  key = pick.key(order)
  earlier = @picks.get(key) else Pick { ..pick, units: 0, portions: [] }
  portions = earlier.portions + pick.portions
  @picks.put(key, Pick { ..pick, units: earlier.units + pick.units, portions })
  @add_to_promised(pick, pick.units)
  prove every warehouse: Name, item: Name, day: Int {
    @books().promised_by(warehouse, item, day)
      == before.promised_by(warehouse, item, day)
        + if pick.day() <= day { pick.units_from(warehouse, item) } else { 0 }
  } by {
    pick_raises_promised(before, @books(), pick, warehouse, item, day)
  }
}

pub fn State.remove_pick(edit self, order: Name, pick: Pick) {
  @picks.remove(pick.key(order))
  @add_to_promised(pick, -pick.units)
}

// Lets this change move the order's picks.
pub fn State.begin_repick(edit self, order: Name) {
  @repicks.put(order, (@repicks.get(order) else 0) + 1)
}

pub fn State.is_repicked(self, order: Name, before: State) -> Bool {
  @repicks.get(order) != before.repicks.get(order)
}

// Since `before`, nothing has changed but this order's picks and their totals.
pub spec fn State.only_repicks(self, order: Name, before: State) -> Bool {
  identical(self, State { ..before, picks: @picks, promised: @promised, repicks: @repicks })
    and @keeps_other_picks(order, before)
}

// As `only_repicks`, but the crews' workloads may have changed too.
pub spec fn State.only_replans(self, order: Name, before: State) -> Bool {
  State { ..self, workloads: before.workloads }.only_repicks(order, before)
}

pub spec fn State.keeps_other_picks(self, order: Name, before: State) -> Bool {
  every key: PickKey {
    key.0 == order or identical(@picks.row(key), before.picks.row(key))
  }
}

// Takes `units` out of one of the order's picks, and leaves it with `portions`.
pub fn State.reduce_pick(
  edit self,
  order: Name,
  pick: Pick,
  units: Size,
  take portions: List<Portion>,
) {
  spec freed = Pick { ..pick, units }
  claim (old self).books().take_just(freed, @books())
  claim raises_row(@pick_rows(), (old self).pick_rows(), pick.key(order), units)

  spec before = @books()
  key = pick.key(order)
  left = (@picks.get(key)?.units else panic("the order has this pick")) - units
  if left == 0 {
    @picks.remove(key)
  } else {
    @picks.put(key, Pick { ..pick, units: left, portions })
  }

  @add_to_promised(pick, -units)
  prove every warehouse: Name, item: Name, day: Int {
    before.promised_by(warehouse, item, day)
      == @books().promised_by(warehouse, item, day)
        + if freed.day() <= day { freed.units_from(warehouse, item) } else { 0 }
  } by {
    pick_raises_promised(@books(), before, freed, warehouse, item, day)
  }
}

// Changes which visits a pick's units are for, and nothing else.
pub fn State.set_portions(edit self, order: Name, pick: Pick, take portions: List<Portion>) {
  claim raises_row(@pick_rows(), (old self).pick_rows(), pick.key(order), 0)

  saved = @picks.get(pick.key(order)) else panic("the order has this pick")
  @picks.put(pick.key(order), Pick { ..saved, portions })
}

fn State.add_to_promised(edit self, pick: Pick, change: Int) {
  key = (pick.warehouse, pick.item, pick.truck)
  units = (@promised.get(key)?.units else 0) + change
  if units == 0 { @promised.remove(key) } else { @promised.put(key, Total { units }) }
}

// One page of a warehouse's picks with their orders' names, earliest truck first.
pub fn State.picks_through(
  self,
  warehouse: Name,
  last_truck: Date,
  cursor: Str,
  limit: Int,
) -> store.Page<(Name, Pick)> {
  @picks
    .all_by(it => it.truck)
    .under(warehouse)
    .through((warehouse, last_truck)).page<(Name, Pick)>(
      cursor,
      limit,
      (key, pick) => (key.0, pick),
    )
}
