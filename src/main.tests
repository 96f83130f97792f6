// These tests run the real main on a simulated network, disk and clock.
import time
import server/scenarios {
  checkpoint, move_clock, power_loss, send_sigterm, set_disk_fault, start, start_command, wait,
  write_file,
}
import ./scenes/client {
  at_risk, book, booked, cancel, is_error, look_up, move, moved, offer_of, picks_at, requote, send,
  ship, shipped, stock, stock_up, storefront, supply, visit, warehouse,
}

with scenarios

pub const example_network: Str = embed "../example/network.json"

// Every scene starts on Friday, January 8, 2027, at 9 in the morning in California.
pub fn with_server(scene: fn()) {
  scenarios.run(
    main,
    settings: [
      "--listen",
      "127.0.0.1:8090",
      "--network",
      "network.json",
      "STOREFRONT_TOKEN={storefront}",
      "WAREHOUSE_TOKEN={warehouse}",
    ],
    files: [("network.json", example_network)],
    () => {
      set_clock("01-08", "09:00")
      scene()
    },
  )
}

// To a date in the winter of 2027, and a time in California.
pub fn set_clock(date: Str, time_of_day: Str) {
  moment = time.parse("2027-{date}T{time_of_day}:00-08:00") else panic("not a time")
  move_clock(moment - Clock.now() + 1ms)  // A move is in whole milliseconds, and could fall short.
}

test "the server won't start with one token for both roles" {
  scenarios.run(
    main,
    autostart: false,
    settings: ["STOREFRONT_TOKEN=storefront-secret", "WAREHOUSE_TOKEN=storefront-secret"],
    files: [("network.json", example_network)],
    () => {
      server = start_command("--listen 127.0.0.1:8090 --network network.json")
      expect server.wait_for_exit(10s) == 2
      expect server.stderr().contains("must differ")
      expect not (server.stdout() + server.stderr()).contains("storefront-secret")
    },
  )
}

test "a shutdown waits for a write that has begun" {
  with_server(() => {
    set_disk_fault(:slow(1s))
    since = checkpoint()
    (reply, _) = tasks.all(
      () => supply("queen", 0, 5),
      () => {
        wait(100ms)
        send_sigterm()
      },
    )
    expect reply.contains(`"version":1`)
    expect since.exit_codes() == [0]
  })
}

// Returns the lines in which the server names orders as it starts.
pub fn restart_on(network: Str) -> List<Text> {
  since = checkpoint()
  write_file("network.json", network)
  start([])
  since.log_lines().filter(line => line.contains("stranded") or line.contains("overbooked"))
}

pub fn example_with(from: Str, to: Str) -> Text {
  expect example_network.contains(from)
  example_network.replace(from, to)
}

// These two change Reno's trucks to Oakland.
pub fn without_truck(date: Str) -> Text {
  example_with(`["mon", "thu"],`, "[\"mon\", \"thu\"], \"canceled\": [\"2027-{date}\"],")
}

pub fn with_transit_days(days: Int) -> Text {
  example_with(`"thu"], "transit_days": 1},`, "\"thu\"], \"transit_days\": {days}},")
}

test "a repeated or late datagram never moves an order twice, or undoes a later move" {
  with_server(() => {
    stock_up("queen", 5)
    expect book("A", [visit("01-23", "queen")]) == booked
    expect move("A", 0, "01-23", "01-26") == moved(1, "01-26")
    expect restart_on(example_network) == []
    expect move("A", 0, "01-23", "01-26") == moved(1, "01-26")
    expect move("A", 1, "01-26", "01-23") == moved(2, "01-23")
    expect is_error(move("A", 0, "01-23", "01-26"), "stale_revision")
    expect is_error(move("A", 2, "01-26", "01-30"), "no_such_visit")
    expect move("A", 2, "01-23", "01-30") == moved(3, "01-30")

    on_the_30th = visit("01-30", "queen")
    expect book("A", [visit("01-23", "queen")]) == booked
    expect is_error(book("A", [on_the_30th]), "order_exists")
    expect look_up("A")
      .ends_with("\"revision\":3,\"postal_code\":\"94110\",\"visits\":[{on_the_30th}]")
    expect stock("queen").ends_with(`"promised":1`)

    _ = cancel("A")
    expect stock("queen").ends_with(`"promised":0`)
    expect is_error(move("A", 2, "01-23", "01-30"), "order_canceled")
    expect is_error(look_up("Z"), "unknown_order")
  })
}

test "a requote writes nothing, and leaves out the date if there's none" {
  with_server(() => {
    stock_up("queen", 1)
    expect book("A", [visit("01-23", "queen")]) == booked
    expect requote("A", "01-23") == offer_of("01-12") and picks_at("reno") == "A queen*1 on 21"
    _ = supply("queen", 1, 0)
    set_disk_fault(:full, optional: true)
    expect requote("A", "01-23") == `"result":"requote"`
  })
}

test "a move waits for the units that have shipped, and doesn't pick them again" {
  with_server(() => {
    stock_up("queen", 1)
    stock_up("base", 1, site: "dallas")
    both = visit("01-23", "queen base")
    expect book("A", [both]) == booked
    expect ship("A", "01-13", "dallas") == shipped("base")
    expect requote("A", "01-23") == offer_of("01-19")
    expect is_error(move("A", 0, "01-23", "01-16"), "date_gone")

    expect move("A", 0, "01-23", "01-26") == moved(1, "01-26")
    expect picks_at("reno") == "A queen*1 on 25" and picks_at("dallas") == ""
    expect is_error(ship("A", "01-21"), "no_such_pick")
    expect ship("A", "01-13", "dallas") == shipped("base")
  })
}

test "a collection has to move before the goods that are due by it" {
  with_server(() => {
    for item in ["queen", "base"] { stock_up(item, 5) }
    expect book("A", [visit("01-16", "queen"), visit("01-23", "base", collect: true)]) == booked
    expect is_error(move("A", 0, "01-16", "01-26"), "collection_too_early")
    expect is_error(move("A", 0, "01-23", "01-12"), "collection_too_early")
    expect requote("A", "01-23") == offer_of("01-16")
    expect move("A", 0, "01-23", "01-30") == moved(1, "01-30")
      and move("A", 1, "01-16", "01-26") == moved(2, "01-26")
    expect picks_at("reno") == "A queen*1 on 25, A base*1 on 28"

    _ = supply("queen", 1, 0, [("02-08", 5)])
    expect requote("A", "01-26") == offer_of("02-09")
  })
}

test "a move passes over a truck that the order has shipped a load for, and may join one that it hasn't" {
  with_server(() => {
    stock_up("queen", 5)
    expect book("A", [visit("01-19", "queen"), visit("01-23", "queen")]) == booked
    _ = ship("A", "01-18")
    expect move("A", 0, "01-23", "01-20") == moved(1, "01-20")
      and picks_at("reno") == "A queen*1 on 14"
    expect restart_on(example_with("2027-07-05", "2027-01-14")) == []
    expect picks_at("reno") == "A queen*1 on 11" and look_up("A").contains(`"revision":1,`)

    expect book("B", [visit("01-16", "queen"), visit("01-20", "queen")]) == booked
    expect move("B", 0, "01-16", "01-19") == moved(1, "01-19")
    expect ship("B", "01-18") == shipped("queen*2")
  })
}

fn let_a_batch_slip(batches: [(Str, Int)] = [("02-08", 5)]) {
  stock_up("queen", 1, [("01-20", 5)])
  for order in ["B", "A"] { expect book(order, [visit("01-23", "queen")]) == booked }
  expect send(storefront, `"op":"at_risk"`) == `"result":"at_risk","visits":[]`
  _ = supply("queen", 1, 1, batches)
  expect send(storefront, `"op":"at_risk"`)
    == `"result":"at_risk","visits":[{"order":"A","date":"2027-01-23","causes":["stock"]},`
      + `{"order":"B","date":"2027-01-23","causes":["stock"]}]`
}

test "when a batch slips, moving one order saves the other" {
  with_server(() => {
    let_a_batch_slip()
    expect requote("A", "01-23") == offer_of("02-09")
    expect is_error(move("A", 0, "01-23", "01-26"), "date_gone")
    expect picks_at("reno") == "A queen*1 on 21, B queen*1 on 21"
    expect move("A", 0, "01-23", "02-09") == moved(1, "02-09")
    expect picks_at("reno") == "B queen*1 on 21, A queen*1 on 8" and at_risk() == ""
  })
}

test "when a batch slips, another warehouse can save the date" {
  with_server(() => {
    let_a_batch_slip()
    stock_up("queen", 1, site: "dallas")
    expect requote("A", "01-23") == offer_of("01-19")
    expect move("A", 0, "01-23", "01-23") == moved(1, "01-23") and at_risk() == ""
    expect picks_at("dallas") == "A queen*1 on 13" and picks_at("reno") == "B queen*1 on 21"
  })
}

test "moves and a booking at once can't share the last stop, and a loser keeps its place" {
  with_server(() => {
    stock_up("queen", 9)
    expect book("X", [visit("01-26", "queen")]) == booked
    for order in ["0", "1"] { expect book(order, [visit("01-23", "queen")]) == booked }
    replies = simulate(only: [], () => tasks.map_index(3, i => {
      if i == 2 { return book("2", [visit("01-26", "queen")]) }
      move("{i}", 0, "01-23", "01-26", "client-{i}")
    }))

    expect replies.count(reply => is_error(reply, "date_gone")) == 2
    for i in 0..2 {
      expect picks_at("reno")
        .contains("{i} queen*1 on {if replies[i] == moved(1, "01-26") { 25 } else { 21 }}")
    }
  })
}

test "of two moves at one revision, one wins, along with its copy" {
  with_server(() => {
    stock_up("queen", 9)
    expect book("A", [visit("01-23", "queen")]) == booked
    dates = ["01-26", "01-30", "01-26"]
    replies = simulate(
      only: [],
      () => tasks.map_index(3, i => move("A", 0, "01-23", dates[i], "client-{i}")),
    )
    winner = if replies[0] == moved(1, dates[0]) { 0 } else { 1 }
    expect replies[winner] == moved(1, dates[winner])
    expect replies[0] == replies[2] and is_error(replies[1 - winner], "stale_revision")
    expect look_up("A").contains(dates[winner]) and stock("queen").ends_with(`"promised":1`)
  })
}

test "a shipment that races a move takes just the items that it gives" {
  with_server(() => {
    stock_up("queen", 2)
    expect book("A", [visit("01-19", "queen"), visit("01-23", "queen")]) == booked
    replies = simulate(only: [], () => tasks.map_index(2, i => {
      if i == 0 {
        move("A", 0, "01-23", "01-20", "shop")
      } else {
        ship("A", "01-18", sender: "dock")
      }
    }))

    left = if picks_at("reno") == "" { 0 } else { 1 }
    expect replies == [moved(1, "01-20"), shipped("queen*{2 - left}")]
    expect stock("queen").ends_with("\"on_hand\":{left},\"batches\":[],\"promised\":{left}")
  })
}

test "whatever fails, a move happens whole or not at all, and sending it again moves once" {
  with_server(() => {
    stock_up("queen", 1)
    expect book("A", [visit("01-23", "queen")]) == booked
    reply = simulate(() => move("A", 0, "01-23", "01-26", "first-try"))
    power_loss()
    start([])
    (order, picks) = (look_up("A"), picks_at("reno"))
    expect order.contains("01-26") and picks == "A queen*1 on 25"
      or reply != moved(1, "01-26") and order.contains("01-23") and picks == "A queen*1 on 21"

    expect move("A", 0, "01-23", "01-26") == moved(1, "01-26")
      and picks_at("reno") == "A queen*1 on 25"
  })
}

test "when a batch slips, a move without a date waits for it, and saves the other order" {
  with_server(() => {
    let_a_batch_slip()
    to = each("", `,"to":null`)
    expect send(storefront, `"op":"move","order":"A","revision":0,"from":"2027-01-23"` + to)
      == `"result":"moved","revision":1,"date":"2027-02-09"`
    expect picks_at("reno") == "B queen*1 on 21, A queen*1 on 8" and at_risk() == ""
  })
}

test "a repeated move without a date gets the same reply, though the stock has changed" {
  with_server(() => {
    let_a_batch_slip()
    expect move("A", 0, "01-23") == moved(1, "02-09")
    expect supply("queen", 2, 10).contains(`"on_hand":10`)
    expect restart_on(example_network) == []
    expect move("A", 0, "01-23") == moved(1, "02-09")
    expect move("A", 1, "02-09", "01-26") == moved(2, "01-26")
    expect is_error(move("A", 0, "01-23"), "stale_revision")
    expect is_error(move("A", 2, "01-23"), "no_such_visit")
  })
}

test "a move without a date keeps the date if it can, and doesn't take a sooner one" {
  with_server(() => {
    let_a_batch_slip()
    stock_up("queen", 1, site: "dallas")
    expect requote("A", "01-23") == offer_of("01-19")
    expect move("A", 0, "01-23") == moved(1, "01-23") and at_risk() == ""
    expect picks_at("dallas") == "A queen*1 on 13" and picks_at("reno") == "B queen*1 on 21"
  })
}

test "when a batch is withdrawn, a move without a date is refused and changes nothing" {
  with_server(() => {
    let_a_batch_slip(batches: [])
    risks = at_risk()
    expect is_error(move("A", 0, "01-23"), "date_gone")
    expect look_up("A").contains(`"revision":0,`)
    expect picks_at("reno") == "A queen*1 on 21, B queen*1 on 21" and at_risk() == risks
  })
}

test "a move without a date waits for a stop, and for room for its collection" {
  with_server(() => {
    stock_up("queen", 5)
    expect book("A", [visit("01-19", "queen", collect: true)]) == booked
    expect book("B", [visit("01-19", "queen")]) == booked
    _ = restart_on(example_with("2027-12-25", "2027-01-19"))
    expect requote("A", "01-19") == offer_of("01-12")
    expect move("A", 0, "01-19") == moved(1, "01-23")
    expect move("B", 0, "01-19") == moved(1, "01-20")
  })
}

test "a visit whose date has passed moves to its first possible day from today" {
  with_server(() => {
    stock_up("queen", 1)
    expect book("A", [visit("01-12", "queen")]) == booked
    set_clock("01-13", "09:00")
    expect move("A", 0, "01-12") == moved(1, "01-16") and picks_at("reno") == "A queen*1 on 14"
  })
}

test "a move without a date may pass the other visit, and gives its own visit's date" {
  with_server(() => {
    stock_up("base", 1)
    stock_up("queen", 0, [("01-14", 5)])
    base = visit("01-23", "base")
    expect book("A", [visit("01-16", "queen"), base]) == booked
    _ = supply("queen", 1, 0, [("01-25", 5)])
    for _ in 0..2 { expect move("A", 0, "01-16") == moved(1, "01-26") }
    expect look_up("A").ends_with("\"visits\":[{base},{visit("01-26", "queen")}]")
    expect picks_at("reno") == "A base*1 on 21, A queen*1 on 25"
  })
}

test "moves without a date that race for a day's last stop each get the first that's left" {
  with_server(() => {
    stock_up("queen", 9)
    expect book("X", [visit("01-20", "queen")]) == booked
    for order in ["0", "1"] { expect book(order, [visit("01-19", "queen")]) == booked }

    _ = restart_on(example_with("2027-12-25", "2027-01-19"))

    // The third is a copy of the first.
    replies = simulate(
      only: [],
      () => tasks.map_index(3, i => move("{i % 2}", 0, "01-19", sender: "client-{i}")),
    )
    dates = if replies[0] == moved(1, "01-20") { ["01-20", "01-23"] } else { ["01-23", "01-20"] }
    for i, reply in replies { expect reply == moved(1, dates[i % 2]) }
    for i, date in dates { expect look_up("{i}").contains(date) }
    expect at_risk() == ""
  })
}

test "whatever fails, a move without a date keeps the date that it confirmed, and moves once" {
  with_server(() => {
    let_a_batch_slip()
    reply = simulate(() => move("A", 0, "01-23", sender: "first-try"))
    power_loss()
    start([])
    is_saved = look_up("A").contains("02-09")
    expect is_saved or not reply.contains("moved")

    // A move that's made only now can keep the old date.
    expect supply("queen", 2, 10).contains(`"on_hand":10`)
    expect move("A", 0, "01-23") == moved(1, if is_saved { "02-09" } else { "01-23" })
  })
}

test "a move keeps the pillow that it had, though a later order is short of one" {
  with_server(() => {
    stock_up("queen", 0, [("01-20", 1)])
    stock_up("pillow", 1, [("04-18", 5)])
    both = visit("01-23", "queen pillow")
    expect book("A", [both]) == booked and book("Z", [visit("06-05", "pillow")]) == booked
    _ = supply("queen", 1, 0, [("01-25", 1)])
    _ = supply("pillow", 1, 1, [("07-01", 5)])
    expect requote("A", "01-23") == offer_of("01-26")
    expect move("A", 0, "01-23") == moved(1, "01-26")
    expect picks_at("reno") == "A pillow*1 on 21, A queen*1 on 25"
    expect at_risk() == "Z 06-05 stock"
  })
}

test "after the cutoff, a move keeps a sound pick's place on that day's truck" {
  with_server(() => {
    stock_up("queen", 2)
    for order in ["A", "B"] { expect book(order, [visit("01-12", "queen")]) == booked }

    set_clock("01-11", "15:00")
    _ = supply("queen", 1, 1, [("01-14", 5)])
    expect at_risk() == "A 01-12 stock, B 01-12 stock"
    expect move("A", 0, "01-12") == moved(1, "01-16")
    expect move("B", 0, "01-12") == moved(1, "01-12")
    expect picks_at("reno") == "B queen*1 on 11, A queen*1 on 14" and at_risk() == ""
  })
}
