// Which dates and picks a move or a requote gets.
import server/scenarios { set_disk_fault }
import ../main { example_with, restart_on, set_clock, with_server }
import ./client {
  at_risk, book, booked, is_error, look_up, move, moved, offer_of, picks_at, requote, ship, shipped,
  stock_up, supply, visit,
}

with scenarios

test "a requote writes nothing, and leaves out the date if there's none" {
  with_server(() => {
    stock_up("queen", 1)
    expect book("A", [visit("01-23", "queen")]) == booked
    expect requote("A", "01-23") == offer_of("01-12") and picks_at("reno") == "A queen*1 on 21"
    _ = supply("queen", 1, 0)
    set_disk_fault(:full, optional: true)
    expect requote("A", "01-23") == `"result":"requote"`
  })
}

test "a move waits for the units that have shipped, and doesn't pick them again" {
  with_server(() => {
    stock_up("queen", 1)
    stock_up("base", 1, site: "dallas")
    both = visit("01-23", "queen base")
    expect book("A", [both]) == booked
    expect ship("A", "01-13", "dallas") == shipped("base")
    expect requote("A", "01-23") == offer_of("01-19")
    expect is_error(move("A", 0, "01-23", "01-16"), "date_gone")

    expect move("A", 0, "01-23", "01-26") == moved(1, "01-26")
    expect picks_at("reno") == "A queen*1 on 25" and picks_at("dallas") == ""
    expect is_error(ship("A", "01-21"), "no_such_pick")
    expect ship("A", "01-13", "dallas") == shipped("base")
  })
}

test "a move passes over a truck that the order has shipped a load for, and may join one that it hasn't" {
  with_server(() => {
    stock_up("queen", 5)
    expect book("A", [visit("01-19", "queen"), visit("01-23", "queen")]) == booked
    _ = ship("A", "01-18")
    expect move("A", 0, "01-23", "01-20") == moved(1, "01-20")
      and picks_at("reno") == "A queen*1 on 14"
    expect restart_on(example_with("2027-07-05", "2027-01-14")) == []
    expect picks_at("reno") == "A queen*1 on 11" and look_up("A").contains(`"revision":1,`)

    expect book("B", [visit("01-16", "queen"), visit("01-20", "queen")]) == booked
    expect move("B", 0, "01-16", "01-19") == moved(1, "01-19")
    expect ship("B", "01-18") == shipped("queen*2")
  })
}

test "a collection has to move before the goods that are due by it" {
  with_server(() => {
    for item in ["queen", "base"] { stock_up(item, 5) }
    expect book("A", [visit("01-16", "queen"), visit("01-23", "base", collect: true)]) == booked
    expect is_error(move("A", 0, "01-16", "01-26"), "collection_too_early")
    expect is_error(move("A", 0, "01-23", "01-12"), "collection_too_early")
    expect requote("A", "01-23") == offer_of("01-16")
    expect move("A", 0, "01-23", "01-30") == moved(1, "01-30")
      and move("A", 1, "01-16", "01-26") == moved(2, "01-26")
    expect picks_at("reno") == "A queen*1 on 25, A base*1 on 28"

    _ = supply("queen", 1, 0, [("02-08", 5)])
    expect requote("A", "01-26") == offer_of("02-09")
  })
}

test "a collection that's over still has to move before the goods that were due by it" {
  with_server(() => {
    for item in ["pillow", "queen"] { stock_up(item, 1) }
    expect book("A", [visit("01-12", "pillow"), visit("01-16", "queen", collect: true)]) == booked
    expect ship("A", "01-14") == shipped("queen")
    set_clock("01-18", "09:00")
    expect at_risk() == "A 01-12 truck" and requote("A", "01-12") == offer_of("01-19")
    expect is_error(move("A", 0, "01-12"), "collection_too_early")
    expect move("A", 0, "01-16") == moved(1, "01-19")
    expect move("A", 1, "01-12") == moved(2, "01-19")
    expect picks_at("reno") == "A pillow*1 on 18" and at_risk() == ""
  })
}

test "a move keeps the pillow that it had, though a later order is short of one" {
  with_server(() => {
    stock_up("queen", 0, [("01-20", 1)])
    stock_up("pillow", 1, [("04-18", 5)])
    both = visit("01-23", "queen pillow")
    expect book("A", [both]) == booked and book("Z", [visit("06-05", "pillow")]) == booked
    _ = supply("queen", 1, 0, [("01-25", 1)])
    _ = supply("pillow", 1, 1, [("07-01", 5)])
    expect requote("A", "01-23") == offer_of("01-26")
    expect move("A", 0, "01-23") == moved(1, "01-26")
    expect picks_at("reno") == "A pillow*1 on 21, A queen*1 on 25"
    expect at_risk() == "Z 06-05 stock"
  })
}

test "after the cutoff, a move keeps a sound pick's place on that day's truck" {
  with_server(() => {
    stock_up("queen", 2)
    for order in ["A", "B"] { expect book(order, [visit("01-12", "queen")]) == booked }

    set_clock("01-11", "15:00")
    _ = supply("queen", 1, 1, [("01-14", 5)])
    expect at_risk() == "A 01-12 stock, B 01-12 stock"
    expect move("A", 0, "01-12") == moved(1, "01-16")
    expect move("B", 0, "01-12") == moved(1, "01-12")
    expect picks_at("reno") == "B queen*1 on 11, A queen*1 on 14" and at_risk() == ""
  })
}

test "a move without a date waits for a stop, and for room for its collection" {
  with_server(() => {
    stock_up("queen", 5)
    expect book("A", [visit("01-19", "queen", collect: true)]) == booked
    expect book("B", [visit("01-19", "queen")]) == booked
    _ = restart_on(example_with("2027-12-25", "2027-01-19"))
    expect requote("A", "01-19") == offer_of("01-12")
    expect move("A", 0, "01-19") == moved(1, "01-23")
    expect move("B", 0, "01-19") == moved(1, "01-20")
  })
}

test "a visit whose date has passed moves to its first possible day from today" {
  with_server(() => {
    stock_up("queen", 1)
    expect book("A", [visit("01-12", "queen")]) == booked
    set_clock("01-13", "09:00")
    expect move("A", 0, "01-12") == moved(1, "01-16") and picks_at("reno") == "A queen*1 on 14"
  })
}

test "a visit whose goods are at the depot can move to today until midnight" {
  with_server(() => {
    stock_up("queen", 1)
    expect book("A", [visit("01-12", "queen")]) == booked
    expect ship("A", "01-11") == shipped("queen")
    set_clock("01-13", "23:30")
    expect requote("A", "01-12") == offer_of("01-13") and move("A", 0, "01-12") == moved(1, "01-13")
    set_clock("01-14", "00:30")
    expect requote("A", "01-13") == offer_of("01-16")
  })
}

test "a move without a date may pass the other visit, and gives its own visit's date" {
  with_server(() => {
    stock_up("base", 1)
    stock_up("queen", 0, [("01-14", 5)])
    base = visit("01-23", "base")
    expect book("A", [visit("01-16", "queen"), base]) == booked
    _ = supply("queen", 1, 0, [("01-25", 5)])
    for _ in 0..2 { expect move("A", 0, "01-16") == moved(1, "01-26") }
    expect look_up("A").ends_with("\"visits\":[{base},{visit("01-26", "queen")}]")
    expect picks_at("reno") == "A base*1 on 21, A queen*1 on 25"
  })
}
