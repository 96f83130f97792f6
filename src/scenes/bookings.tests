// Booking, canceling and looking up orders, through repeats, races and crashes.
import tasks
import server/scenarios { power_loss, start }
import ../main { example_with, restart_on, with_server }
import ./client { book, booked, cancel, is_error, look_up, quote, stock, stock_up, visit }

with scenarios

test "an order is given with its visits by date, until it's canceled" {
  with_server(() => {
    stock_up("queen", 1)
    expect is_error(look_up("A"), "unknown_order")
    collection = visit("01-26", "", collect: true)
    expect book("A", [collection, visit("01-23", "queen")]) == booked
    expect look_up("A")
      == `"result":"order","revision":0,"postal_code":"94110",`
        + "\"visits\":[{visit("01-23", "queen")},{collection}]"

    _ = cancel("A")
    expect is_error(look_up("A"), "order_canceled")
  })
}

test "the old mattress can't be collected before the first goods come" {
  with_server(() => {
    stock_up("pillow", 20)
    stock_up("queen", 0, [("01-13", 5)])
    stock_up("base", 0, [("03-12", 5)])
    collection = visit("01-12", "", collect: true)
    expect is_error(book("A", [collection, visit("01-23", "queen")]), "collection_too_early")

    queen = visit("01-16", "queen", collect: true)
    base = visit("03-16", "base")
    expect book("A", [queen, base]) == booked
  })
}

test "a booking that's repeated with its postal code spelled differently is the same order" {
  with_server(() => {
    _ = restart_on(example_with(`"946"`, `"946", "E1 "`))
    stock_up("queen", 5)
    expect book("A", [visit("01-23", "queen")], "E1 6AN") == booked
    expect book("A", [visit("01-23", "queen")], " e1 6an ") == booked
    expect stock("queen").ends_with(`"promised":1`)
    expect is_error(book("A", [visit("01-23", "queen")], "E1 6AB"), "order_exists")
  })
}

test "checkouts that book at once can't share the last unit or the last stop" {
  // The crew has two stops that day.
  (on_hand, winners) = each((1, 1), (9, 2))
  with_server(() => {
    stock_up("queen", on_hand)
    visits = [visit("01-12", "queen")]
    replies = simulate(only: [], () => tasks.map_index(3, i => {
      book("order-{i}", visits, sender: "client-{i}")
    }))

    expect replies.count(reply => reply == booked) == winners
    expect replies.count(reply => is_error(reply, "date_gone")) == 3 - winners
  })
}

test "a cancel wins whether it arrives before, between or after copies of its booking" {
  with_server(() => {
    stock_up("queen", 1)
    visits = [visit("01-12", "queen")]
    _ = simulate(only: [], () => tasks.map_index(3, i => {
      if i == 1 { cancel("a", "client-{i}") } else { book("a", visits, sender: "client-{i}") }
    }))

    expect is_error(book("a", visits), "order_canceled")
    expect book("b", visits) == booked
  })
}

test "a crew's full day and a canceled order are remembered after a power failure" {
  with_server(() => {
    stock_up("queen", 9)
    visits = [visit("01-12", "queen")]
    expect book("a", visits) == booked and book("b", visits) == booked
    expect cancel("c") == `"result":"canceled"`
    power_loss()
    start([])
    expect is_error(book("c", visits), "order_canceled")
      and is_error(book("d", visits), "date_gone")
    _ = cancel("a")
    expect book("d", visits) == booked
  })
}

// This runs many times, with a crash, a power loss or a disk fault at each step in turn.
test "whatever fails, a confirmed order is kept, and sending it again books it once" {
  with_server(() => {
    stock_up("queen", 2)
    visits = [visit("01-12", "queen")]
    reply = simulate(() => book("a", visits, sender: "first-try"))
    if reply == booked {
      expect quote("queen*2", collect: true).contains("unavailable")
    }

    expect book("a", visits) == booked
    power_loss()
    start([])
    expect quote("queen*2", collect: true).contains("unavailable")
    expect book("b", visits) == booked
  })
}

test "whatever fails, a copy of a booking isn't confirmed before the first is saved" {
  with_server(() => {
    stock_up("queen", 2)
    visits = [visit("01-12", "queen")]
    replies = simulate(() => tasks.map_index(2, i => book("a", visits, sender: "client-{i}")))
    power_loss()
    start([])
    if replies.any(reply => reply == booked) { expect stock("queen").ends_with(`"promised":1`) }
  })
}
