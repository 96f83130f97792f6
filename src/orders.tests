// quotes.tests describes the example network.
import time
import ./desk { Desk, visit }
import ./names

fn desk_with_queens(on_hand: names.Units) -> Desk {
  var desk = Desk()
  desk.stock("reno", "queen", on_hand)
  desk
}

test "the last unit isn't offered again, though its order is weeks away" {
  var desk = desk_with_queens(1)
  desk.book("a", [visit(30, "queen")])
  expect desk.earliest("queen") is none
  expect desk.book("b", [visit(2, "queen")]) fails :date_gone
}

test "a batch that covers a later order frees the unit on the shelf" {
  var desk = desk_with_queens(1)
  desk.book("a", [visit(16, "queen")])  // This goes on the truck of the 15th.
  desk.stock("reno", "queen", 1, [(16, 1)])
  expect desk.earliest("queen") == 20
  desk.stock("reno", "queen", 1, [(15, 1)])
  expect desk.earliest("queen") == 2
}

test "orders fill the crew's days, and a cancel frees them" {
  var desk = desk_with_queens(9)
  desk.book("a", [visit(2, "queen", collect: true)])
  expect desk.earliest("queen") == 2 and desk.earliest("queen", collect: true) == 6
  expect desk.book("b", [visit(2, "queen", collect: true)]) fails :date_gone
  desk.book("b", [visit(2, "queen")])
  expect desk.earliest("queen") == 3
  desk.cancel("a")
  expect desk.earliest("queen*8", collect: true) == 2 and desk.earliest("queen*9") is none
}

test "an order's two visits can't use the same unit" {
  var desk = desk_with_queens(1)
  expect desk.book("a", [visit(2, "queen"), visit(3, "queen")]) fails :date_gone
  desk.stock("dallas", "queen", 1)
  desk.book("a", [visit(9, "queen"), visit(2, "queen")])
  expect desk.earliest("queen") is none
}

test "a pick that two visits share says how many units are for each" {
  var desk = desk_with_queens(3)
  desk.book("a", [visit(3, "queen"), visit(2, "queen*2")])
  expect desk.state.picks_of("a") is [pick]
    and pick.portions.map(portion => (portion.visit.day, portion.units)) is [(2, 2), (3, 1)]
}

test "a repeated booking takes nothing more, and a different one is refused" {
  var desk = desk_with_queens(2)
  for _ in 0..2 { desk.book("a", [visit(2, "queen")]) }
  expect desk.book("a", [visit(3, "queen")]) fails :order_exists
  expect desk.earliest("queen") == 2
}

test "a late copy of a refused booking can't add to the one that replaced it" {
  var desk = desk_with_queens(9)
  for order in ["a", "b"] { desk.book(order, [visit(2, "queen")]) }
  expect desk.book("c", [visit(2, "queen")]) fails :date_gone
  desk.book("c", [visit(3, "queen")])
  desk.cancel("a")
  expect desk.book("c", [visit(2, "queen")]) fails :order_exists
}

test "a booking that arrives after its cancel is refused" {
  var desk = desk_with_queens(2)
  desk.book("a", [visit(2, "queen")])
  for order in ["a", "a", "b"] { desk.cancel(order) }
  for order in ["a", "b"] {
    expect desk.book(order, [visit(2, "queen")]) fails :order_canceled
  }

  expect desk.earliest("queen*2") == 2 and desk.earliest("queen*3") is none
}

test "a day that has passed, is beyond the horizon or has nothing to do can't be booked" {
  var desk = desk_with_queens(2)
  for year in [0, 2026, 2029, 9999] {
    date = time.Date { year, month: 3, day: 6 }
    expect desk.book("a", [Visit { ..visit(2, "queen"), date }]) fails :date_gone
  }

  expect desk.book("a", [visit(2, "", collect: true)]) fails :empty_basket
  expect desk.book("a", [visit(2, "queen"), visit(3, "")]) fails :empty_basket
}

test "a collection may be on the day of the first goods or later, whichever is listed first" {
  var desk = desk_with_queens(1)
  day = each(2, 6, 9)
  var visits = [visit(6, "queen"), visit(day, "", collect: true)]
  if each(false, true) { visits.reverse() }
  if day < 6 {
    expect desk.book("a", visits) fails :collection_too_early
  } else {
    desk.book("a", visits)
  }
}

test "an early collection is reported ahead of a date that's gone" {
  var desk = desk_with_queens(0)
  visits = [visit(1, "", collect: true), visit(6, "queen")]
  expect desk.book("a", visits) fails :collection_too_early
}

test "a saved order with an early collection is still confirmed when it's repeated" {
  var desk = Desk()
  visits: List<Visit> = [visit(2, "", collect: true), visit(6, "queen")]
  desk.state.put_order("a", :booked(Booking { postal_code: "94110", depot: "oakland", visits }))
  desk.book("a", visits)
}
