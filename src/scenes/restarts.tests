// What a start on new schedules does to the orders.
import server/scenarios { checkpoint, send_sigterm, set_disk_fault, start, write_file }
import ../main {
  example_network, example_with, restart_on, with_server, with_transit_days, without_truck,
}
import ./client {
  at_risk, book, booked, is_error, move, moved, picks_at, quote, ship, shipped, stock_up, supply,
  visit,
}

with scenarios

test "an order on a canceled truck gets the shelf's unit before another shopper can" {
  with_server(() => {
    stock_up("queen", 1, [("01-20", 1)])
    expect book("A", [visit("01-23", "queen")]) == booked
    expect restart_on(without_truck("01-21")) == []
    expect picks_at("reno") == "A queen*1 on 18"
    expect quote("queen").starts_with(`"result":"quote","date":"2027-01-26"`)
    expect is_error(ship("A", "01-21"), "no_such_pick")

    expect restart_on(example_network) == []
    expect picks_at("reno") == "A queen*1 on 18"
  })
}

test "an order that can't be picked again is named, and is tried again at the next start" {
  with_server(() => {
    stock_up("queen", 1, [("01-20", 1)])
    for order in ["B", "A"] { expect book(order, [visit("01-23", "queen")]) == booked }
    closed = example_with("2027-07-05", "2027-01-21")
    expect restart_on(closed) == ["stranded: B"]
    expect picks_at("reno") == "A queen*1 on 18, B queen*1 on 21"

    stock_up("queen", 1, site: "dallas")
    expect restart_on(closed) == []
    expect picks_at("reno") == "A queen*1 on 18" and picks_at("dallas") == "B queen*1 on 13"
  })
}

test "a new order can take the unit that would have saved a stranded one" {
  with_server(() => {
    stock_up("queen", 0, [("01-20", 1)])
    expect book("A", [visit("01-23", "queen")]) == booked
    expect restart_on(without_truck("01-21")) == ["stranded: A"]
    _ = supply("queen", 1, 1, [("01-20", 1)])
    expect book("B", [visit("01-12", "queen")]) == booked
    expect restart_on(without_truck("01-21")) == ["stranded: A"]
    expect move("A", 0, "01-23") == moved(1, "01-26")
    expect picks_at("reno") == "B queen*1 on 11, A queen*1 on 25"
  })
}

test "a load that's no longer in time is picked again, and one that has shipped isn't" {
  with_server(() => {
    stock_up("queen", 1)
    stock_up("base", 1, site: "dallas")
    both = visit("01-23", "queen base")
    expect book("A", [both]) == booked
    expect ship("A", "01-13", "dallas") == shipped("base")

    expect restart_on(with_transit_days(3)) == []
    expect picks_at("reno") == "A queen*1 on 18" and picks_at("dallas") == ""
  })
}

test "a crew day that has been cut below its bookings is named with its orders" {
  with_server(() => {
    stock_up("queen", 5)
    for order in ["B", "A"] { expect book(order, [visit("01-23", "queen")]) == booked }
    one_stop = example_with(`"2027-12-25": {"stops": 0`, `"2027-01-23": {"stops": 1`)
    expect restart_on(one_stop) == ["overbooked: oakland 2027-01-23 A B"]
    expect picks_at("reno") == "A queen*1 on 21, B queen*1 on 21"
  })
}

test "an order stays with its depot when that stops serving its postal code" {
  with_server(() => {
    stock_up("queen", 1)
    expect book("A", [visit("01-12", "queen")]) == booked
    expect restart_on(example_with(`"941", `, "")) == [] and at_risk() == ""
    expect is_error(quote("queen"), "not_served")
    expect book("A", [visit("01-12", "queen")]) == booked
    expect move("A", 0, "01-12", "01-30") == moved(1, "01-30")
    expect picks_at("reno") == "A queen*1 on 28"
  })
}

test "an order whose new picks can't be saved is named" {
  with_server(() => {
    stock_up("queen", 1)
    expect book("A", [visit("01-23", "queen")]) == booked
    write_file("network.json", without_truck("01-21"))
    set_disk_fault(:full)
    since = checkpoint()
    start([])
    expect since.log_lines().has("stranded: A") and picks_at("reno") == "A queen*1 on 21"
  })
}

test "whatever fails during a start, each order is picked again once, as a whole" {
  with_server(() => {
    for item in ["queen", "base"] { stock_up(item, 2) }
    both = visit("01-23", "queen base")
    for order in ["A", "B"] { expect book(order, [both]) == booked }
    write_file("network.json", without_truck("01-21"))
    send_sigterm()
    since = checkpoint()
    simulate(() => start([]))

    picks = picks_at("reno")
    for order in ["A", "B"] {
      expect picks.contains("{order} base*1 on 18, {order} queen*1 on 18")
        or picks.contains("{order} base*1 on 21, {order} queen*1 on 21")
          and since.log_lines().has("stranded: {order}")
    }

    expect restart_on(without_truck("01-21")) == []
    expect picks_at("reno") == "A base*1 on 18, A queen*1 on 18, B base*1 on 18, B queen*1 on 18"
  })
}
