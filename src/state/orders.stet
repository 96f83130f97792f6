// The orders, and a way to walk through other tables an order at a time.
part of state

pub fn State.order(self, order: Name) -> Order? { @orders.get(order) }
pub fn State.put_order(edit self, order: Name, take value: Order) { @orders.put(order, value) }

pub fn State.revision(self, order: Name) -> Size {
  if @order(order) is some(:booked(booking)) { booking.revision() } else { 0 }
}

pub fn State.each_booking(self, look_at: fn(Name, Booking)) {
  for row in @orders.all() {
    if row.value() is :booked(booking) { look_at(row.key(), booking) }
  }
}

pub spec fn State.keeps_other_orders(self, order: Name, before: State) -> Bool {
  every other: Name {
    other == order or identical(@orders.row(other), before.orders.row(other))
  }
}

// Gathers each order's rows from a table whose keys begin with the order.
data OrderWalk<T> { order: Name? = none, rows: List<T> = [] }

fn OrderWalk.add(edit self, take order: Name, take row: T, look_at: fn(Name, take List<T>)) {
  if @order != order {
    @end_order(look_at)
    @order = order
  }

  @rows.push(row)
}

fn OrderWalk.end_order(edit self, look_at: fn(Name, take List<T>)) {
  if @order is some(order) { look_at(order, replace(edit @rows, [])) }
}
