// The loads that have shipped.
part of state

pub fn State.has_shipped(self, order: Name, warehouse: Name, truck: Date) -> Bool {
  @shipped_at.has((order, warehouse, truck))
}

// Each one's warehouse and truck.
pub fn State.shipped_loads(self, order: Name) -> List<(Name, Date)> {
  @shipped_at.all().under(order).keys().map(((_, warehouse, truck)) => (warehouse, truck))
}

// Gives each order that has shipped anything, with its `shipped_loads`.
pub fn State.each_order_with_loads(self, look_at: fn(Name, take List<(Name, Date)>)) {
  var walk = OrderWalk<(Name, Date)> {}
  for row in @shipped_at.all() {
    (order, warehouse, truck) = row.key()
    walk.add(order, (warehouse, truck), look_at)
  }

  walk.end_order(look_at)
}

pub fn State.shipped_trucks(self, order: Name, warehouse: Name) -> List<Date> {
  @shipped_loads(order).filter(((from, _)) => from == warehouse).map(((_, truck)) => truck)
}

pub fn State.mark_shipped(edit self, order: Name, warehouse: Name, truck: Date, now: Moment) {
  @shipped_at.insert((order, warehouse, truck), now)
}

pub fn State.load(self, order: Name, warehouse: Name, truck: Date) -> Load? {
  @loads.get((order, warehouse, truck))
}

pub fn State.add_load(edit self, order: Name, warehouse: Name, truck: Date, take load: Load) {
  @loads.insert((order, warehouse, truck), load)
}

pub spec fn State.keeps_shelves_and_shipments(self, before: State) -> Bool {
  identical(@shelves, before.shelves)
    and identical(@shipped_at, before.shipped_at)
    and identical(@loads, before.loads)
}
