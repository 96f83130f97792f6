// Moves that are repeated, race other requests or are cut short by a crash.
import tasks
import server/scenarios { power_loss, start }
import ../main { example_network, example_with, restart_on, with_server }
import ./client {
  at_risk, book, booked, cancel, is_error, look_up, move, moved, picks_at, ship, shipped, stock,
  stock_up, visit,
}

with scenarios

test "a repeated or late datagram never moves an order twice, or undoes a later move" {
  with_server(() => {
    stock_up("queen", 5)
    expect book("A", [visit("01-23", "queen")]) == booked
    expect move("A", 0, "01-23", "01-26") == moved(1, "01-26")
    expect restart_on(example_network) == []
    expect move("A", 0, "01-23", "01-26") == moved(1, "01-26")
    expect move("A", 1, "01-26", "01-23") == moved(2, "01-23")
    expect is_error(move("A", 0, "01-23", "01-26"), "stale_revision")
    expect is_error(move("A", 2, "01-26", "01-30"), "no_such_visit")
    expect move("A", 2, "01-23", "01-30") == moved(3, "01-30")

    on_the_30th = visit("01-30", "queen")
    expect book("A", [visit("01-23", "queen")]) == booked
    expect is_error(book("A", [on_the_30th]), "order_exists")
    expect look_up("A")
      .ends_with("\"revision\":3,\"postal_code\":\"94110\",\"visits\":[{on_the_30th}]")
    expect stock("queen").ends_with(`"promised":1`)

    _ = cancel("A")
    expect stock("queen").ends_with(`"promised":0`)
    expect is_error(move("A", 2, "01-23", "01-30"), "order_canceled")
    expect is_error(look_up("Z"), "unknown_order")
  })
}

test "of two moves at one revision, one wins, along with its copy" {
  with_server(() => {
    stock_up("queen", 9)
    expect book("A", [visit("01-23", "queen")]) == booked
    dates = ["01-26", "01-30", "01-26"]
    replies = simulate(
      only: [],
      () => tasks.map_index(3, i => move("A", 0, "01-23", dates[i], "client-{i}")),
    )
    winner = if replies[0] == moved(1, dates[0]) { 0 } else { 1 }
    expect replies[winner] == moved(1, dates[winner])
    expect replies[0] == replies[2] and is_error(replies[1 - winner], "stale_revision")
    expect look_up("A").contains(dates[winner]) and stock("queen").ends_with(`"promised":1`)
  })
}

test "moves and a booking at once can't share the last stop, and a loser keeps its place" {
  with_server(() => {
    stock_up("queen", 9)
    expect book("X", [visit("01-26", "queen")]) == booked
    for order in ["0", "1"] { expect book(order, [visit("01-23", "queen")]) == booked }
    replies = simulate(only: [], () => tasks.map_index(3, i => {
      if i == 2 { return book("2", [visit("01-26", "queen")]) }
      move("{i}", 0, "01-23", "01-26", "client-{i}")
    }))

    expect replies.count(reply => is_error(reply, "date_gone")) == 2
    for i in 0..2 {
      expect picks_at("reno")
        .contains("{i} queen*1 on {if replies[i] == moved(1, "01-26") { 25 } else { 21 }}")
    }
  })
}

test "moves without a date that race for a day's last stop each get the first that's left" {
  with_server(() => {
    stock_up("queen", 9)
    expect book("X", [visit("01-20", "queen")]) == booked
    for order in ["0", "1"] { expect book(order, [visit("01-19", "queen")]) == booked }

    _ = restart_on(example_with("2027-12-25", "2027-01-19"))

    // The third is a copy of the first.
    replies = simulate(
      only: [],
      () => tasks.map_index(3, i => move("{i % 2}", 0, "01-19", sender: "client-{i}")),
    )
    dates = if replies[0] == moved(1, "01-20") { ["01-20", "01-23"] } else { ["01-23", "01-20"] }
    for i, reply in replies { expect reply == moved(1, dates[i % 2]) }
    for i, date in dates { expect look_up("{i}").contains(date) }
    expect at_risk() == ""
  })
}

test "a shipment that races a move takes just the items that it gives" {
  with_server(() => {
    stock_up("queen", 2)
    expect book("A", [visit("01-19", "queen"), visit("01-23", "queen")]) == booked
    replies = simulate(only: [], () => tasks.map_index(2, i => {
      if i == 0 {
        move("A", 0, "01-23", "01-20", "shop")
      } else {
        ship("A", "01-18", sender: "dock")
      }
    }))

    left = if picks_at("reno") == "" { 0 } else { 1 }
    expect replies == [moved(1, "01-20"), shipped("queen*{2 - left}")]
    expect stock("queen").ends_with("\"on_hand\":{left},\"batches\":[],\"promised\":{left}")
  })
}

test "whatever fails, a move happens whole or not at all, and sending it again moves once" {
  with_server(() => {
    stock_up("queen", 1)
    expect book("A", [visit("01-23", "queen")]) == booked
    reply = simulate(() => move("A", 0, "01-23", "01-26", "first-try"))
    power_loss()
    start([])
    (order, picks) = (look_up("A"), picks_at("reno"))
    expect order.contains("01-26") and picks == "A queen*1 on 25"
      or reply != moved(1, "01-26") and order.contains("01-23") and picks == "A queen*1 on 21"

    expect move("A", 0, "01-23", "01-26") == moved(1, "01-26")
      and picks_at("reno") == "A queen*1 on 25"
  })
}
