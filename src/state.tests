import ./desk { Desk, march, visit }

// The first tests break each rule in `State.rules` on purpose, which the requests never do.

fn pick(day: Day, units: Size) -> Pick {
  Pick { warehouse: "reno", depot: "oakland", item: "queen", truck: date_of(day), units }
}

fn booked(visits: [Visit], depot: Name = "oakland") -> Order {
  :booked(Booking { postal_code: "94110", depot, visits: copy visits })
}

// Whether the rules allow this edit, when there are two units and day 9's truck needs one.
fn is_allowed(make_edit: fn(edit State)) -> Bool {
  var before = State()
  before.put_shelf("reno", "queen", Shelf { version: 1, on_hand: 2 })
  before.add_pick("later", pick(9, 1))
  before.put_order("later", booked([visit(30, "queen")]))
  before.add_stop("oakland", visit(30, "queen"))
  before.put_order("gone", :canceled)
  before.mark_shipped("gone", "reno", date_of(9), Moment.epoch())
  before.add_load("gone", "reno", date_of(9), Load { items: Map(), arrivals: Map() })

  var after = copy before, tx = saved_state.fake_tx("", Moment.epoch())
  make_edit(edit after)
  saved_state.run_rules(before, after, edit tx)
  tx.broken_rule is none
}

test "an order can't take a unit that a later order needs" {
  units = each(1, 2)
  expect (units == 1) == is_allowed(state => {
    state.put_order("sooner", booked([]))
    state.add_pick("sooner", pick(1, units))
  })
}

test "a pick can't go without its total" {
  has_total = each(true, false)
  expect has_total == is_allowed(state => {
    state.mark_shipped("later", "reno", date_of(9), Moment.epoch())
    if has_total { state.remove_pick("later", pick(9, 1)) } else { state.picks.clear() }
  })
}

test "a canceled order can't be forgotten or booked, and a booked one can't be edited" {
  expect not is_allowed(state => state.orders.remove("gone"))
  expect not is_allowed(state => state.put_order("gone", booked([])))
  expect not is_allowed(state => state.put_order("later", booked([visit(30, "twin")])))
}

test "only a new order is given picks, and an open one doesn't lose any" {
  for order in ["later", "gone", "unknown"] {
    expect not is_allowed(state => state.add_pick(order, pick(9, 1)))
  }

  expect not is_allowed(state => state.remove_pick("later", pick(9, 1)))
}

test "a pick moves only when its own order is picked again" {
  order = each("later", "gone")
  expect (order == "later") == is_allowed(state => {
    state.begin_repick(order)
    state.remove_pick("later", pick(9, 1))
    state.add_pick("later", pick(8, 1))
  })
}

test "a move may change an order's dates and picks, but nothing else, and raises its revision by one" {
  first = Booking { postal_code: "94110", depot: "oakland", visits: [visit(30, "queen")] }
  right = first.after_move(march(30), march(27))
  moved = right.moved else panic("it has moved")
  for booking in [
    right,
    Booking { ..right, postal_code: "94111" },
    Booking { ..right, visits: [visit(27, "twin")] },
    Booking { ..right, visits: [visit(27, "queen", collect: true)] },
    Booking { ..right, visits: [] },
    Booking { ..right, moved: none },
    Booking { ..right, moved: Moved { ..moved, revision: 2 } },
    Booking { ..right, moved: Moved { ..moved, first_visits: right.visits } },
  ] {
    expect (booking == right) == is_allowed(state => {
      state.put_order("later", :booked(booking))
      state.remove_stop("oakland", visit(30, "queen"))
      for stop in booking.visits { state.add_stop("oakland", stop) }
      state.remove_pick("later", pick(9, 1))
      state.add_pick("later", pick(8, 1))
    })
  }
}

test "a pick can't join a load that has shipped" {
  day = each(7, 8)
  expect (day == 7) == is_allowed(state => {
    state.mark_shipped("later", "reno", date_of(8), Moment.epoch())
    state.begin_repick("later")
    state.remove_pick("later", pick(9, 1))
    state.add_pick("later", pick(day, 1))
  })
}

test "a shipment can't be forgotten" {
  expect not is_allowed(state => state.shipped_at.clear())
  expect not is_allowed(state => state.loads.clear())
}

test "a shelf can't change without a higher version" {
  version = each(0, 1, 2)
  expect (version == 2) == is_allowed(state => state.put_shelf("reno", "queen", Shelf { version }))
}

test "a workload has a stop for each booked visit, and a collection for each that collects" {
  plain = visit(2, "queen")
  collecting = visit(2, "queen", collect: true)
  cases: List<(List<Visit>, List<Visit>, Bool)> = [
    ([plain, collecting], [collecting, plain], true),
    ([plain], [], false),
    ([], [plain], false),
    ([plain, plain], [plain], false),
    ([collecting], [plain], false),
    ([plain], [collecting], false),
    ([plain], [visit(3, "queen")], false),
  ]

  for (visits, stops, is_right) in cases {
    expect is_right == is_allowed(state => {
      state.put_order("new", booked(visits))
      for stop in stops { state.add_stop("oakland", stop) }
    })
  }

  expect not is_allowed(state => {
    state.put_order("new", booked([plain], "napa"))
    state.add_stop("oakland", plain)
  })
}

test "a cancel has to free its stop" {
  is_freed = each(true, false)
  expect is_freed == is_allowed(state => {
    state.put_order("later", :canceled)
    state.remove_pick("later", pick(9, 1))
    if is_freed { state.remove_stop("oakland", visit(30, "queen")) }
  })
}

fn Desk.missing_after_renaming(self, name: Str) -> Name? {
  var renamed = copy self
  renamed.edit_network("\"{name}\"", `"renamed"`)
  @state.name_missing_from(renamed.network, @now)
}

test "a name can leave the network only once no open order uses it" {
  name = each("reno", "queen", "oakland")
  (is_shipped, is_canceled, is_past) = (each(false, true), each(false, true), each(false, true))
  var desk = Desk()
  desk.stock("reno", "queen", 1)
  desk.book("a", [visit(2, "queen")])
  if is_shipped { desk.ship("a", march(1)) }
  if is_canceled { desk.cancel("a") }
  if is_past { desk.now += 72h }

  // Goods that haven't shipped use all three names, and a visit that's still to come uses its
  // depot.
  is_used = not is_canceled and (not is_shipped or name == "oakland" and not is_past)
  expected: Name? = if is_used { name } else { none }
  expect desk.missing_after_renaming(name) == expected
}

test "a depot can't leave the network while an overdue order's goods still have to go there" {
  var desk = Desk()
  desk.stock("reno", "queen", 1)
  desk.book("a", [visit(2, "queen")])
  desk.now += 72h
  expect desk.missing_after_renaming("oakland") == "oakland"
}
