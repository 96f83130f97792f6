// quotes.tests describes the example network.
import ./desk { Desk, march, visit }
import ./names { Units }

// The order is named "a".
fn desk_with(queens: Units, visits: [Visit]) -> Desk {
  var desk = Desk()
  desk.stock("reno", "queen", queens)
  desk.book("a", visits)
  desk
}

test "a refused move keeps the visit's units and collection, and isn't remembered" {
  var desk = desk_with(2, [visit(9, "queen", collect: true)])
  desk.book("b", [visit(16, "queen", collect: true)])
  expect desk.move("a", 9, 16) fails :date_gone
  expect desk.picks("a") == "reno 8 queen*1"
  expect desk.move("b", 16, 9) fails :date_gone
  desk.cancel("b")
  expect desk.move("a", 9, 16) == 1 and desk.picks("a") == "reno 15 queen*1"
}

test "an order that's short gets the unit that a move gives up" {
  var desk = desk_with(2, [visit(6, "queen")])
  desk.book("b", [visit(6, "queen")])
  desk.stock("reno", "queen", 1)
  expect desk.move("a", 6, each(2, 6, 13, 27)) fails :date_gone
  expect desk.requote("a", 6) is none
}

test "a sound pick is kept ahead of a later order that's short, on any day that it's in time for" {
  var desk = desk_with(2, [visit(6, "queen")])
  desk.book("b", [visit(20, "queen")])
  desk.stock("reno", "queen", 1)
  expect desk.move("a", 6, 2) fails :date_gone
  expect desk.requote("a", 6) == 6
  to = each(6, 13, 27)
  expect desk.move("a", 6, to) == 1 and desk.picks("a") == "reno 4 queen*1"

  // The pick is now for the new date.
  desk.ship("a", march(4))
  desk.slow_reno(3)
  expect desk.move("a", to, 6) fails :date_gone
}

test "a visit that moves forward keeps the picks that are in time, and picks the others again" {
  var desk = Desk()
  desk.stock("reno", "queen", 1)
  desk.stock("dallas", "base", 2)
  desk.book("b", [visit(13, "queen base")])
  desk.book("c", [visit(20, "base")])
  desk.stock("dallas", "base", 1)
  expect desk.picks("b") == "dallas 3 base*1, reno 11 queen*1"
  expect desk.move("b", 13, 6) fails :date_gone
  expect desk.requote("b", 13) == 9 and desk.move("b", 13, 9) == 1
  expect desk.picks("b") == "dallas 3 base*1, reno 8 queen*1"
}

test "a visit keeps all of its sound picks or none" {
  var desk = Desk()
  for item in ["queen", "base"] { desk.stock("reno", item, 2) }
  desk.book("a", [visit(6, "queen base")])
  desk.book("b", [visit(20, "queen")])
  is_scarce = each(false, true)
  if is_scarce { desk.stock("reno", "queen", 1) }
  truck = if is_scarce { 4 } else { 11 }
  expect desk.move("a", 6, 13) == 1
  expect desk.picks("a") == "reno {truck} base*1, reno {truck} queen*1"
}

test "a pick that's late for its visit isn't kept, though it's in time for the new date" {
  var desk = desk_with(2, [visit(6, "queen")])
  desk.book("b", [visit(20, "queen")])
  desk.stock("reno", "queen", 1)
  desk.slow_reno(3)
  expect desk.move("a", 6, 13) fails :date_gone
}

test "visits on one date move together, and need a stop and a collection each" {
  collect = each(false, true)
  var desk = desk_with(3, [visit(6, "queen", collect), visit(6, "queen", collect)])
  if not collect { desk.book("b", [visit(9, "queen")]) }
  expect desk.move("a", 6, 9) fails :date_gone
  expect desk.move("a", 6, 13) == 1 and desk.picks("a") == "reno 11 queen*2"
}

test "a move takes the units that were ordered, though the bundle has changed or gone" {
  var desk = Desk()
  for item in ["twin", "pillow"] { desk.stock("reno", item, 9) }
  desk.book("a", [visit(9, "twin-set"), visit(10, "pillow*2")])
  desk.edit_network(`"twin-set": {"twin": 1`, each(`"twin-set": {"twin": 2`, `"other": {"twin": 1`))
  expect desk.move("a", 9, 6) == 1
  expect desk.picks("a") == "reno 4 pillow*1, reno 4 twin*1, reno 8 pillow*2"
}

test "a visit that has shipped can move from its arrival, or from today, through the horizon" {
  var desk = desk_with(1, [visit(9, "queen")])
  desk.ship("a", march(8))
  desk.look_ahead(12)
  for day in [6, 16] { expect desk.move("a", 9, day) fails :date_gone }
  expect desk.move("a", 9, 13) == 1 and desk.picks("a") == ""
  desk.now += 24h * 9
  expect desk.move("a", 13, 9) fails :date_gone
  expect desk.move("a", 13, 10) == 2
}

test "a date that's far away is refused" {
  var desk = desk_with(1, [visit(9, "queen")])
  to = each(Date { year: 0, month: 1, day: 1 }, Date { year: 9999, month: 12, day: 31 })
  expect desk.send_move(Move { order: "a", revision: 0, from: march(9), to }) fails :date_gone
}

test "a delivered order can't move once its depot has gone" {
  var desk = desk_with(1, [visit(2, "queen")])
  desk.ship("a", march(1))
  desk.now += 72h
  desk.edit_network("oakland", "renamed")
  expect desk.move("a", 2, 6) fails :date_gone
  expect desk.move_on("a", 2) fails :date_gone
  expect desk.requote("a", 2) is none
}

test "goods that come after the collection may move either way, until they're due by it" {
  var desk = desk_with(2, [visit(9, "queen", collect: true), visit(13, "queen")])
  expect desk.move("a", 13, 20) == 1 and desk.move("a", 20, 6) == 2
  expect desk.move("a", 6, 13) fails :collection_too_early
  expect desk.move("a", 6, 9) == 3 and desk.move("a", 9, 13) == 4
}

test "a move's errors come in order" {
  // Nothing can be delivered on the 1st.
  var desk = desk_with(1, [visit(6, "queen"), visit(9, "", collect: true)])
  request = Move { order: "a", revision: each(-1, 1), from: march(7), to: each(march(1), none) }
  expect desk.send_move(Move { ..request, order: "b" }) fails :unknown_order
  expect desk.send_move(request) fails :stale_revision
  expect desk.move("a", 7, 1) fails :no_such_visit
  expect desk.move("a", 9, 1) fails :collection_too_early
  desk.cancel("a")
  expect desk.send_move(request) fails :order_canceled
}

test "a requote needs an open order with a visit on that date" {
  var desk = desk_with(1, [visit(6, "queen")])
  expect desk.requote("b", 7) fails :unknown_order
  expect desk.requote("a", 7) fails :no_such_visit
  desk.cancel("a")
  expect desk.requote("a", 7) fails :order_canceled
}

test "a move without a date may take goods up to the other visit's collection, but not past it" {
  var desk = desk_with(1, [visit(6, "queen"), visit(9, "", collect: true)])
  desk.stock("reno", "queen", 0)
  expect desk.move_on("a", 6) fails :date_gone
  desk.stock("reno", "queen", 0, [(11, 1)])
  expect desk.move_on("a", 6) fails :collection_too_early
  expect desk.move("a", 9, 13) == 1 and desk.move_on("a", 6) == 13
}

test "a move without a date goes as far as the horizon, and not back inside it" {
  var desk = desk_with(1, [visit(13, "queen")])
  desk.look_ahead(11)
  expect desk.move_on("a", 13) fails :date_gone
  desk.restore_network()
  desk.look_ahead(12)
  expect desk.move_on("a", 13) == 13
}

test "a move without a date waits for a shipped load whose route has become slower" {
  var desk = desk_with(1, [visit(9, "queen")])
  desk.ship("a", march(8))
  desk.slow_reno(3)
  expect desk.move_on("a", 9) == 13 and desk.picks("a") == ""
}

test "a repeat may leave out the latest move's date or name it, but can't name another" {
  var desk = desk_with(1, [visit(9, "queen")])
  request = Move { order: "a", revision: 0, from: march(9) }
  first = desk.send_move(Move { ..request, to: each(none, march(6), march(13)) })
  expect desk.send_move(request) == first
  expect desk.send_move(Move { ..request, to: first.date }) == first
  expect desk.send_move(Move { ..request, to: march(20) }) fails :stale_revision
  expect desk.send_move(Move { ..request, from: march(20) }) fails :stale_revision
}
