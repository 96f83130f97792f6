// What `at_risk` lists, and the moves that take a visit off the list.
import server/scenarios
import ../main {
  example_network, example_with, restart_on, set_clock, with_server, with_transit_days,
  without_truck,
}
import ./client {
  at_risk, book, booked, is_error, move, moved, offer_of, picks_at, requote, ship, shipped, stock,
  stock_up, supply, visit,
}

with scenarios

test "a visit whose load never shipped is at risk, and can move though its date has passed" {
  with_server(() => {
    stock_up("queen", 1)
    expect book("A", [visit("01-12", "queen")]) == booked
    set_clock("01-11", "20:00")
    expect at_risk() == ""
    set_clock("01-13", "09:00")
    expect restart_on(example_network) == []
    expect at_risk() == "A 01-12 truck"
    expect requote("A", "01-12") == offer_of("01-16")
    expect move("A", 0, "01-12", "01-16") == moved(1, "01-16")
    expect picks_at("reno") == "A queen*1 on 14" and at_risk() == ""
  })
}

test "a shipped load whose truck is canceled is at risk, and a move waits for the next truck" {
  with_server(() => {
    stock_up("queen", 1)
    expect book("A", [visit("01-12", "queen")]) == booked
    expect ship("A", "01-11") == shipped("queen")
    expect restart_on(without_truck("01-11")) == []
    expect at_risk() == "A 01-12 truck"
    expect requote("A", "01-12") == offer_of("01-16")
    expect is_error(move("A", 0, "01-12", "01-13"), "date_gone")
    expect move("A", 0, "01-12") == moved(1, "01-16")
    expect picks_at("reno") == "" and at_risk() == ""
  })
}

test "a load whose route has become too slow is still at risk once it has shipped" {
  with_server(() => {
    stock_up("queen", 1)
    expect book("A", [visit("01-12", "queen")]) == booked
    expect restart_on(with_transit_days(3)) == ["stranded: A"]
    expect ship("A", "01-11") == shipped("queen") and at_risk() == "A 01-12 truck"
    expect move("A", 0, "01-12") == moved(1, "01-16") and at_risk() == ""
  })
}

test "a visit's own stop is free for it, unless its day is overbooked" {
  with_server(() => {
    stock_up("queen", 5)
    for order in ["B", "A"] { expect book(order, [visit("01-12", "queen")]) == booked }

    expect requote("A", "01-12") == offer_of("01-12")
    _ = restart_on(example_with(`"2027-12-25": {"stops": 0`, `"2027-01-12": {"stops": 1`))
    expect at_risk() == "A 01-12 crew, B 01-12 crew"
    expect requote("A", "01-12") == offer_of("01-13")
    expect move("A", 0, "01-12", "01-13") == moved(1, "01-13") and at_risk() == ""
  })
}

test "a collection is at risk while the goods that are due before it are, until its day is over" {
  with_server(() => {
    stock_up("queen", 1)
    collection = visit("01-16", "", collect: true)
    expect book("A", [visit("01-12", "queen"), collection]) == booked
    _ = supply("queen", 1, 0)
    expect at_risk() == "A 01-12 stock, A 01-16 goods"
    _ = supply("queen", 2, 1)
    expect at_risk() == ""

    _ = supply("queen", 3, 0)
    set_clock("01-15", "09:00")
    expect at_risk() == "A 01-12 stock+truck, A 01-16 goods"
    set_clock("01-17", "09:00")
    expect at_risk() == "A 01-12 stock+truck"
  })
}

test "a late shipped load puts its visit and a later collection at risk only through its day" {
  with_server(() => {
    stock_up("queen", 1)
    expect book("A", [visit("01-12", "queen"), visit("01-16", "", collect: true)]) == booked
    expect ship("A", "01-11") == shipped("queen")
    expect restart_on(with_transit_days(8)) == []
    expect at_risk() == "A 01-12 truck, A 01-16 goods"
    set_clock("01-12", "23:59")
    expect at_risk() == "A 01-12 truck, A 01-16 goods"
    set_clock("01-13", "00:00")
    expect at_risk() == "" and requote("A", "01-12") == offer_of("01-19")
  })
}

test "a visit isn't listed for sharing a load with one that's short, though that load can't ship" {
  with_server(() => {
    stock_up("pillow", 1)
    stock_up("queen", 0, [("01-11", 1)])
    expect book("A", [visit("01-12", "pillow"), visit("01-13", "queen")]) == booked
    _ = supply("queen", 1, 0)
    expect at_risk() == "A 01-13 stock"
    expect is_error(ship("A", "01-11"), "not_on_hand")
    expect stock("pillow").ends_with(`"on_hand":1,"batches":[],"promised":1`)
    expect is_error(move("A", 0, "01-13"), "date_gone")
  })
}
